# Notes

## Open questions about the spec
None.

## Rules that must always hold
1. Nothing is read, asked or acknowledged while a party isn't represented.
2. A reading doesn't close until every party, through a sufficient set of representatives, has acknowledged the current text of every clause.
3. I'm never counted as acknowledging a text that wasn't read to me.
4. An amendment voids the acknowledgments of that clause and of those that refer to it, and no others.
5. Nobody stands for both sides.
6. Only the notary and the people she has invited get into a reading, and only she conducts it.
7. The attendance record never loses or changes anything that was confirmed, and a reading that has ended stays as it ended.
8. A code is only shown to the notary who hands it out, nobody learns anything of another notary's readings, and a caller doesn't see a clause's text until it's read out.
9. A revoked code never gets in again, and everyone else's still does.
10. Revoking changes nothing in the reading or its record.
11. No clause that I add or amend is accepted with an unclear reference or a hidden character, as README.md defines them.
12. A reading never closes while an objection stands.
13. An objection ends only by its objector's own acknowledgment of that clause, or by the notary's ruling, and either is on record.
14. Nobody is attested on an acknowledgment that they took back and didn't give again, and nobody's objection takes back anyone else's.
15. `DEED` changes nothing, and never counts as hearing a clause.
16. Once a reading has closed, `DEED` gives exactly the versions and texts that the parties acknowledged.
17. While the relay runs, a reading doesn't close over an objection that it has yet to answer, or that it lost and whose sender still has a seat and hasn't been back.
18. Until a reading ends, nobody stays present through silence, whatever they're being sent.
19. Nobody is newly seated against a party of their own name.

## Other rules
- One set of representatives acknowledges the whole deed. If the director acknowledges clauses 1 to 3 and two deputies then take over, the deputies hear 1 to 3 as well.
- An amendment voids along chains. If clause 3 refers to 2, and 2 refers to 1, amending 1 voids all three.
- The acknowledgments of someone who is replaced end with their mandate. A mere dropout keeps them.
- "Together" governs attendance, so two deputies may acknowledge at different times.
- An `ACK` needn't quote its notice.
- Notaries share the relay's memory, and none has a part of her own.
- Closing needs the acknowledgments, but not everyone's presence, so a reading can close during a pause. An unanswered question doesn't hold it up, whatever it says. An objection does.
- An objection belongs to a name, and the quota of 100 to a code. So someone who is dismissed and invited again has a new quota, can withdraw their old objections, and has to be present for a ruling on them.
- An unanswered `OBJECT` holds up the closing from when its whole line has arrived, even if it's going to be refused. One that arrives once the relay has taken up a `CLOSE` is too late.
- An unanswered `OBJECT` is lost however its connection ends, even if its sender hangs up. But a `JOIN` that replaces that connection counts as being back.
- The closing also waits for the return of a caller whose connection ended with too much unanswered to tell, or in a panic or at the memory limit.
- A `JOIN` that gets `ERR down` holds up the closing even if its sender is still present on another connection. A new role doesn't end that wait. A dismissal does, for good.
- A refused `OBJECT` uses none of the quota. A withdrawal or a ruling gives none back.
- `OBJECTIONS` shows how things stood when its reply began, however long that takes to send.
- `OBJECT 0` and `OBJECT 501` get `ERR bad`, as any number that no clause could have does elsewhere. A malformed request gets that before any other refusal.
- The reading also pauses while the notary is away. She can invite, dismiss, add clauses and amend during a pause.
- Any byte breaks a silence, even part of a line. Waiting for a reply doesn't, and the notary is held to the same rule.
- Whoever drops out has to hear again what they had heard but not acknowledged. Those who stayed don't. A restart of the relay is a dropout for everyone.
- A second connection with the same code, or a second `CHAIR`, replaces the first, and that counts as a dropout too. The first has two seconds to take what it's still being sent. After a reading's end it's still replaced, but nothing goes on record.
- A person may sit for several parties on one side, with one role for each. An `ACK` counts for the seats that they have at the time, and a new seat or a new role starts with no acknowledgments.
- A seat against a party of one's own name that an earlier build saved stays, and its `INVITE` may be repeated. Its holder can't be given another seat or role.
- A substitute can't already sit for one of the leaver's parties. To promote a deputy, `INVITE` them in the new role.
- Codes can't be shown again. For a lost or leaked one, dismiss the person and invite them again. Once a reading has ended, `REVOKE` the code. Its holder keeps their seat, and can't be given another code.
- A connection whose code is revoked has two seconds to take what it's still being sent, such as a record that it asked for earlier, and is then cut.
- An amendment voids acknowledgments even if the text is the same. A clause can't be removed, only amended, and nor can a party.
- In an unclear reference, all three no-break spaces count: U+00A0, U+2007 and U+202F.
- Only before `START` may a clause refer to one that doesn't exist yet. A number in brackets that's over 500, such as a year, isn't a reference.
- The plan picks, for each party by itself, the sufficient set with the fewest people to call back, then the fewest hearings, and then the fewest bare acknowledgments. It doesn't list those who are only needed to make up attendance.
- Anyone who holds a code can fetch the whole record, including what was read and asked in their absence. That doesn't count as hearing it.
- For `DEED`, a text has been read out once its clause has been read since it was added or last amended, whoever was there. A clause that only got a new version through a reference keeps its text in the listing.
- Any amendment takes its clause's text out of a caller's `DEED` until it's read, even one that repeats or restores an earlier text. Canceling a reading doesn't reveal what was never read.
- Callers can tell which clauses refer to an amended one before any is read, since the `amended` entry lists what it voids.
- A text can't have control characters, tabs included, or marks that change the direction of text.
- A line of over 16,100 bytes ends its connection with `BYE too_long`.
