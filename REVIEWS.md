# Reviews

## 2027-01-08, an independent review

I read the spec, the code, the claims and the guards, and then tried the built relay over real sockets: silent, stalled, half-closed and flooding clients, a line cut short, odd texts and references, two notaries with like names, requests that race, a stop and a kill, every connection slot taken, memory full, and 100 callers at a deed of 500 clauses. No deed closed without its acknowledgments, and I saw no panic, no lost data and no leak.

### Bugs, worst first

All four have since been fixed.

1. **One code can lock everyone out of the relay.** After `CLOSE` or `CANCEL`, send `JOIN code` on 704 connections (all the slots, with 1,024 file descriptors). Each should replace the one before, as NOTES.md says. All stayed open, and another notary got `BYE full`. The code can't be revoked by then. During a reading, the same works if each connection asks for `RECORD` many times and reads nothing, and `DISMISS` doesn't free the slots.
2. **An acknowledgment counts before its text has been sent.** The notary sends `READ 3`, and a caller sends `ACK 3 2` while that's being saved. By rule 3 of NOTES.md, the answer is `ERR unheard`. In 200 tries of 200, the caller got `OK`, and only then the text.
3. **The record blames callers for the relay's own stop.** Send the relay SIGTERM during a reading. The record should say `left di restart`, as it does after a kill. It said `left di disconnected`, as if Di had hung up.
4. **The record's times run backward.** A caller drops out and joins again at once. The return can't be earlier than the dropout. The record had `01:36:38.960486Z left bea disconnected`, and then `01:36:38.960Z joined bea`.

### For the owner to decide

I saw each of these. The spec doesn't settle them. The owner has since had 1, 4 and 7 changed, and settled the rest as built (NOTES.md).

1. **Should more things count as references?** `[1.2]`, `[1(a)]`, `[1,2]`, `[ 1 ]` and a `[1]` with a zero-width space in it are accepted as plain text. Amending clause 1 then leaves that clause acknowledged, and the deed can close. README.md warns of it, but only `SHOW` would tell the notary. The relay could refuse such near misses, or read them as references.
2. **Should an `ACK` have to show that the text arrived?** A client can guess a version, and acknowledge without looking. To stop that, `ACK` would have to quote something from the notice, which changes the protocol.
3. **Must "two deputies together" acknowledge together?** With the director there to make up attendance, one deputy acknowledged the deed and left, and then the other did. It closed, though the two were never there at once.
4. **Should a code be revocable after the end?** `DISMISS` gets `ERR ended`, so a code that leaks later opens the record, and with it the deed, for good.
5. **Should each notary have a share of the memory?** Each code can add 16 MB of questions, and nothing is ever removed. With a limit of 64 MB, four callers filled it, and another notary's `CLAUSE` got `ERR down`. Only more memory cures that. The record could go on disk, or the quota could be smaller.
6. **Should a line that's far too long only be refused?** A text just over 16,000 bytes gets `ERR bad`. A line over 16,100 gets `BYE too_long`, which is a dropout.
7. **Should a text be allowed invisible characters?** Zero-width spaces and Unicode tag characters are accepted, so a clause can hold what no screen shows. Some scripts need their joiners, so a ban would have to choose.
