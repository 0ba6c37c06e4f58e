# Reviews

## 2027-01-08, an independent review

I read the spec, the code, the claims and the guards, and then tried the built relay over real sockets: silent, stalled, half-closed and flooding clients, a line cut short, odd texts and references, two notaries with like names, requests that race, a stop and a kill, every connection slot taken, memory full, and 100 callers at a deed of 500 clauses. No deed closed without its acknowledgments, and I saw no panic, no lost data and no leak.

### Bugs, worst first

All four have since been fixed.

1. **One code can lock everyone out of the relay.** After `CLOSE` or `CANCEL`, send `JOIN code` on 704 connections (all the slots, with 1,024 file descriptors). Each should replace the one before, as NOTES.md says. All stayed open, and another notary got `BYE full`. The code can't be revoked by then. During a reading, the same works if each connection asks for `RECORD` many times and reads nothing, and `DISMISS` doesn't free the slots.
2. **An acknowledgment counts before its text has been sent.** The notary sends `READ 3`, and a caller sends `ACK 3 2` while that's being saved. By rule 3 of NOTES.md, the answer is `ERR unheard`. In 200 tries of 200, the caller got `OK`, and only then the text.
3. **The record blames callers for the relay's own stop.** Send the relay SIGTERM during a reading. The record should say `left di restart`, as it does after a kill. It said `left di disconnected`, as if Di had hung up.
4. **The record's times run backward.** A caller drops out and joins again at once. The return can't be earlier than the dropout. The record had `01:36:38.960486Z left bea disconnected`, and then `01:36:38.960Z joined bea`.

### For the owner to decide

I saw each of these. The spec doesn't settle them. The owner has since had 1, 4 and 7 changed, and settled the rest as built (NOTES.md).

1. **Should more things count as references?** `[1.2]`, `[1(a)]`, `[1,2]`, `[ 1 ]` and a `[1]` with a zero-width space in it are accepted as plain text. Amending clause 1 then leaves that clause acknowledged, and the deed can close. README.md warns of it, but only `SHOW` would tell the notary. The relay could refuse such near misses, or read them as references.
2. **Should an `ACK` have to show that the text arrived?** A client can guess a version, and acknowledge without looking. To stop that, `ACK` would have to quote something from the notice, which changes the protocol.
3. **Must "two deputies together" acknowledge together?** With the director there to make up attendance, one deputy acknowledged the deed and left, and then the other did. It closed, though the two were never there at once.
4. **Should a code be revocable after the end?** `DISMISS` gets `ERR ended`, so a code that leaks later opens the record, and with it the deed, for good.
5. **Should each notary have a share of the memory?** Each code can add 16 MB of questions, and nothing is ever removed. With a limit of 64 MB, four callers filled it, and another notary's `CLAUSE` got `ERR down`. Only more memory cures that. The record could go on disk, or the quota could be smaller.
6. **Should a line that's far too long only be refused?** A text just over 16,000 bytes gets `ERR bad`. A line over 16,100 gets `BYE too_long`, which is a dropout.
7. **Should a text be allowed invisible characters?** Zero-width spaces and Unicode tag characters are accepted, so a clause can hold what no screen shows. Some scripts need their joiners, so a ban would have to choose.

## 2027-01-08, a second review, after objections and `DEED`

I read the code and the claims, and tried the built relay over real sockets. In 131 random readings, with 25,000 commands and some kills, its refusals, `DEED`, `PLAN`, `OBJECTIONS` and attestations all agreed with a model of my own. I also tried slow, silent, half-closed and flooding clients, odd texts, the quotas, 10,000 readings, memory full, an earlier build's data, damaged data, a second relay on the same data, and a dismissal, a revocation and a stop during the largest `DEED`. I saw no panic and no leak.

### Bugs, worst first

Both have since been fixed. Each begins from a reading in which Di, for the seller, and Bea, the buyer, are present and have acknowledged every clause. `--silence` is the default, 60s.

1. **A reading closes over an objection that was sent long before, and the other side can bring that about.** Bea's client reads steadily at 1 Mbit/s, and sends `PING` every second. Di sends 1,000 `ASK`s of 16,000 bytes, as the quota allows. Bea then sends `OBJECT 1`, and **60 seconds later** the notary sends `PLAN` and `CLOSE`.
   - `CLOSE` should be refused. An objection is meant to be a no that the notary can't overlook, and by rule 14 of NOTES.md, nobody is attested on an acknowledgment that they took back. Without the questions, it's refused.
   - `PLAN` said `done bea`, `STATUS` had her present, and `CLOSE` got `OK`, with `attested bea through bea`. Her `OBJECT` then got `ERR ended`. The record has no trace of it, and the notary had no warning.
   - With 100 questions, a `CLOSE` two seconds after the objection did the same. It also happens with no ill will. In a deed of 200 clauses of 2,000 bytes, Bea sends `DEED`, stops reading at its first clause, and sends `OBJECT 1`. Two seconds later, `CLOSE` got `OK`.
2. **A silent caller still counts as present, long after `--silence`.** Bea objects, and her client then freezes, so it neither sends nor reads. The notary reads a clause of 16,000 bytes every two seconds.
   - README.md says that a client that sends nothing for `--silence` has dropped out, so the reading should pause after 60 seconds, as it does with short clauses.
   - It paused after 112 seconds. At 90 seconds, the record still said `read 1 1 to bea,di`, and `OVERRULE`, which needs her present, got `OK`. A caller who took the largest `DEED` at 50 KB/s, and sent nothing more, stayed present for 209 seconds.

### For the owner to decide

I saw each of these. README.md or NOTES.md already names the gaps behind 2 to 5. The owner has since settled them as built, with warnings in README.md of 1, 4, 5 and 6.

1. **Should a caller who keeps sending `PING` be dropped for reading slowly?** With `--silence 5s`, Bea took the largest `DEED` at a clause a second, with a `PING` after each. She was cut after six seconds, and the record said `left bea disconnected`. README.md only warns of sending nothing.
2. **Should more near misses be refused as unclear?** `See clauses [2] and 1.`, `See section 1.`, `clause 1` with a thin space (U+2009), and `［1］` in full-width brackets are all accepted. After clause 1 was amended, each stayed acknowledged, and the deed closed.
3. **Should variation selectors count as hidden?** I spelled "No warranty" in U+E0100 to U+E01EF, which screens don't show, after `Sold.` It was acknowledged, and is in the closed deed. A clause that's only U+3164 or a soft hyphen, and so looks empty, is accepted too.
4. **Should the notary be told when a quota silences someone?** After 1,000 joins, Bea's `JOIN` gets `ERR full`, so she can't come back to object. After 100 objections, so does her `OBJECT`. Her acknowledgments still count, and in both cases `CLOSE` got `OK`.
5. **Should the notary's `DEED` work when memory is short?** With `STET_MEMORY=64M`, and that filled by questions, her `DEED` of the largest unread deed reset her connection with no reply, though `SHOW` worked. With 256M it worked even when full.
6. **Should the relay start on data that has been cut short?** I cut the end off data/state.1, as an interrupted copy would. The relay started, with one line about it in its log. Bea's confirmed objection was gone, and `CLOSE` got `OK`. The store takes that for a write that a crash cut off. It does refuse a file that's altered, empty or missing.

## 2027-01-08, a third review, of the same code

I looked where the second review hadn't, over real sockets, and didn't retry its two bugs. In 20 readings, the notary and six callers acted at once, with 630,000 requests and 131 stops and kills. Every confirmed acknowledgment, question and answer was on record, every notice matched the record, and its times, pauses and lists of listeners were right. I also tried 2,000 readings at once, a takeover by a new process, failing disk writes, data that's removed, swapped or reached through a link, strangers who hold connections, floods of `PLAN` in a reading of 100 seats, odd settings, rules and references, a hang-up right behind an `OBJECT`, and slow/hundred-callers.sh, which passed. I saw no panic. The store notices a swapped data folder, but not at once: an `OBJECT` right after the swap got `OK` and was lost, while one 70 seconds after it got `ERR down`.

### Bugs, worst first

There's one, which has since been fixed. Unlike the second review's first bug, it needs no slow client.

1. **When memory is full, a caller can't object, but the reading can still close over her. The other side can bring that about.** Run the relay with `STET_MEMORY=64M` and `--silence 1h`. Di, for the seller, and Bea, the buyer, are present, and have acknowledged all of 40 short clauses. The seller's deputies, one after another, send `ASK`s of 16,000 bytes. At each `ERR down`, the deputy joins again and goes on at a quarter of the size, until nothing more is accepted. That took four codes, each within its quota, and three seconds. Thirty seconds later, Bea sends `OBJECT 1`, and then tries to `JOIN` again, once a second for ten seconds. The notary then sends `PLAN` and `CLOSE`.
   - Either the objection should go on record, or `CLOSE` should be refused too. README.md lets a bare `OBJECT` through during a pause just because `CLOSE` works then. It warns that memory can fill, but not that a deed can then be closed by those who want it, while nobody can say no.
   - `OBJECT` got `ERR down`, which ended her connection, and so did every `JOIN`. `PLAN` said `done bea`, and `CLOSE` got `OK`, with `attested bea through bea`. The notary was told only `left bea disconnected`, as if Bea had hung up content.
   - That happened in 8 runs of 8, five of them with one second's wait and three `JOIN`s. It also happened when another notary's callers had filled the memory. With 10 clauses it happened in one run of two, and with 2 clauses in none.
   - With 128M to 1G, her `OBJECT` got through if she had stayed connected. If she hung up and came back to object, she was refused three times and then attested, in 4 runs of 5 at 128M and 256M, though not in my one run at 1G.

### For the owner to decide

I saw each of these. The owner has since had 1 changed, and settled the rest as built, though in 2 `CLOSE` now waits.

1. **Should a party's namesake be allowed to sit for the other side?** After `PARTY bea buyer self or attorney`, `INVITE bea acme director` gets a code, though `acme` is the seller. The deed closed with `attested acme through bea` and `attested bea through al`. Rule 5 compares only people's names, yet README.md's own example gives the buyer and her party one name. The relay could refuse that, at the cost of renaming someone who only shares the name.
2. **Should the record say when the relay ended a connection?** With disk writes failing for a moment, Bea's `OBJECT` got `ERR down`, and the record then said `left bea disconnected`. Once the disk was back, `CLOSE` got `OK`. She could have joined again by then, but nothing told the notary to wait for her. A reason of its own would, and would change the protocol.
3. **Should a citation's paragraph count as a reference?** NOTES.md lets a year such as `[2019]` through, but in `[2019] UKSC 4 at [12]`, the `[12]` is taken for clause 12, and only `SHOW` says so. In an open reading with no such clause, the text gets `ERR dangling`. It can only void too much, never too little.
4. **Is it acceptable that the largest reading writes 22 GB?** Its 50,000 acknowledgments took eight minutes, and each wrote about 450 KB, though the data folder stayed near 64 MB. README.md gives the time and the memory, but not that.
