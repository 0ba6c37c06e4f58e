# Notes

## Open questions about the spec
Where the spec can be read two ways, the program takes the reading that never closes a deed too early.

1. **Must one set of representatives acknowledge the whole deed?** We say yes. If the director acknowledges clauses 1 to 3 and two deputies then take over, the deputies hear 1 to 3 as well. The looser reading would let each clause have a set of its own.
2. **Does an amendment reach through a chain of references?** We say yes. If clause 3 refers to 2, and 2 refers to 1, amending 1 voids all three, since the meaning of all three may have changed.
3. **Do the acknowledgments of someone who was replaced still count?** We say no: they end with that person's mandate. A mere dropout keeps them.

## Rules that must always hold
1. Nothing is read, asked or acknowledged while a party isn't represented.
2. A reading doesn't close until every party, through a sufficient set of representatives, has acknowledged the current text of every clause.
3. I'm never counted as acknowledging a text that wasn't read to me.
4. An amendment voids the acknowledgments of that clause and of those that refer to it, and no others.
5. Nobody stands for both sides.
6. Only the notary and the people she has invited get into a reading, and only she conducts it.
7. The attendance record never loses or changes anything that was confirmed, and a reading that has ended stays as it ended.
