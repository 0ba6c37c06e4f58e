# Notes

## Open questions about the spec
None.

## Rules that must always hold
1. Nothing is read, asked or acknowledged while a party isn't represented.
2. A reading doesn't close until every party, through a sufficient set of representatives, has acknowledged the current text of every clause.
3. Nobody is counted as acknowledging a text that wasn't read to them, or attested on an acknowledgment that they took back and didn't give again.
4. An amendment voids the acknowledgments of that clause and of those that refer to it, and no others.
5. Nobody stands for both sides, or is newly seated against a party of their own name.
6. Only the notary and the people she has invited get into a reading, and only she conducts it. A revoked code never gets in again, and everyone else's still does.
7. The attendance record never loses or changes anything that was confirmed. A reading that has ended stays as it ended, and so does its record, even when a code is revoked.
8. A code is only shown to the notary who hands it out, nobody learns anything of another notary's readings, and a caller doesn't see a clause's text until it's read out.
9. No new clause or amendment is accepted with an unclear reference or a hidden character, as README.md defines them.
10. A reading never closes while an objection stands. While the relay runs, it doesn't close over one that the relay has yet to answer either, or that it lost and whose sender still has a seat and hasn't been back.
11. An objection takes back nobody's acknowledgment but its objector's. It ends only by their own acknowledgment of that clause, or by the notary's ruling, and either is on record.
12. `DEED` changes nothing, and never counts as hearing a clause. Once a reading has closed, it gives exactly the versions and texts that the parties acknowledged.
13. Until a reading ends, nobody stays present through silence, whatever they're being sent.

## Other rules

### Seats and codes
- A person may sit for several parties on one side, with one role for each. An `ACK` counts for the seats that they have at the time.
- A substitute can't already sit for one of the leaver's parties. To promote a deputy, `INVITE` them in the new role.
- If an earlier build saved a seat against a party of its holder's name, that `INVITE` may be repeated, but the holder can't be given another seat or role.
- Codes can't be shown again. For a lost or leaked one, dismiss the person and invite them again, or once the reading has ended, `REVOKE` it. The holder of a revoked code keeps their seat.

### Attendance
- The notary can invite, dismiss, add clauses and amend during a pause.
- Whoever drops out has to hear again what they had heard but not acknowledged. A restart of the relay is a dropout for everyone.
- Any byte breaks a silence, even part of a line, and the notary is held to the same rule as a caller.
- A second connection with the same code, or a second `CHAIR`, replaces the first, and that counts as a dropout. After a reading's end it's still replaced, but nothing goes on record.
- A connection that's replaced, or whose code is revoked, has two seconds to take what it's still being sent, and is then cut.

### Clauses and acknowledgments
- One set of representatives acknowledges the whole deed, though they may do so at different times. If the director acknowledges clauses 1 to 3 and two deputies then take over, the deputies hear 1 to 3 as well.
- The plan picks, for each party by itself, the sufficient set with the fewest people to call back, then the fewest hearings, and then the fewest bare acknowledgments. It doesn't list those who are only needed to make up attendance.
- An amendment that repeats or restores a text is like any other. It voids acknowledgments, and takes the text out of a caller's `DEED` until it's read.
- A clause can't be removed, only amended, and a party can't be removed either.
- Only before `START` may a clause refer to one that doesn't exist yet.
- In an unclear reference, all three no-break spaces count: U+00A0, U+2007 and U+202F.
- A text can't have control characters, tabs included, or marks that change the direction of text.
- A number that no clause could have, as in `OBJECT 0` or `OBJECT 501`, gets `ERR bad`. A malformed request gets that before any other refusal.

### Objections
- An objection belongs to a name, and the quota of 100 to a code. So someone who is dismissed and invited again has a new quota, can withdraw their old objections, and has to be present for a ruling on them.
- A refused `OBJECT` uses none of the quota. A withdrawal or a ruling gives none back.
- An unanswered `OBJECT` holds up the closing from when its whole line has arrived, even if it's going to be refused. One that arrives once the relay has taken up a `CLOSE` is too late.
- The closing waits for a caller's return however their connection ended with an `OBJECT` unanswered, even if they hung up, and also if it ended in a panic or at the memory limit. A `JOIN` that replaces that connection counts as being back.
- A `JOIN` that gets `ERR down` holds up the closing even if its sender is still present on another connection. A new role doesn't end that wait. A dismissal does, for good.

### What callers can see
- Anyone who holds a code can fetch the whole record, including what was read and asked in their absence. That doesn't count as hearing it.
- Callers can tell which clauses refer to an amended one before any is read, since the `amended` entry lists what it voids.
- `OBJECTIONS` shows how things stood when its reply began, however long that takes to send.
