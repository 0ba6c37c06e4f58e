# Everyone Present for the Reading

This is a relay through which a notary reads a deed to its buyers and sellers when they can't be in one room. It makes sure that every party is represented while the deed is read, and that the reading only closes once they have all acknowledged its final text.

The notary lists the parties and who may act for each, such as one director or two deputies together, and invites those people by code. The relay carries her clauses and their questions, and pauses whenever she is away or a party isn't represented. It tracks who has acknowledged or objected to which version of each clause, works out who must hear what again, and keeps an attendance record.

It speaks lines of UTF-8 over TCP, so `nc` will do for a client. **It doesn't encrypt them,** so on a real network, put a TLS tunnel in front. SPEC.md is the owner's brief, and NOTES.md has the rules that must always hold and the finer points.

## Running it

    stet build
    NOTARIES=nora:change-me-0123456789 tmp/main --listen 127.0.0.1:7400 --silence 1h

`NOTARIES` is a list of `name:token` pairs, with commas between. Readings are saved in the folder that `DATA` names, or else in `data`. **A copy of the data that's cut short opens without its last changes,** which may include an objection. **Don't swap the folder while the relay runs.** It takes a while to notice, and a change that it confirms meanwhile is lost.

A client that sends nothing for `--silence` (60s by default) has dropped out, so a client program should send `PING` more often than that, even while it waits for a reply. Until a reading ends, the dropout comes within two more seconds, whatever the client is being sent, and a `PING` counts as it arrives. But **a client that takes its lines too slowly can be dropped, even if it sends `PING`.**

## Holding a reading

In this example, Acme sells a house to Bea. Nora is the notary, and Di is Acme's director. It has six steps:

1. Nora signs in, creates a reading and takes its chair.
2. She lists the parties, invites their people, drafts the clauses and starts the reading.
3. Di and Bea join with their codes. Nora reads each clause, and they acknowledge it by its number and version.
4. Bea objects to the price, so the reading can't close.
5. Nora amends the price. That voids the acknowledgments of clause 1, and of clause 2, which refers to it. `PLAN` says who has to hear what again. Bea's new acknowledgment also withdraws her objection.
6. Nora closes the reading, and Bea fetches the text that she agreed to.

To follow it, start the relay as above with no data yet, and run `nc 127.0.0.1 7400` in three terminals, one for each person. Type what follows a name in that person's terminal. The reply is shown below it, and a blank line comes between steps. Your codes will differ, so use the ones that `INVITE` gives you. You'll also see notices, which begin with `*` and are left out here.

```transcript
nora> NOTARY change-me-0123456789
      OK nora
nora> NEW Sale of 12 Mill Lane
      OK 1
nora> CHAIR 1
      OK notary Sale of 12 Mill Lane

nora> PARTY acme seller director or 2 deputy
      OK
nora> PARTY bea buyer self
      OK
nora> INVITE di acme director
      OK 5d1c0e7a9b3f48d2a6c4e8f01b7d9a35
nora> INVITE bea bea self
      OK b8a24f6e0c9d4173e5b2a7c96f03d841
nora> CLAUSE 1 The price is 300,000 euros.
      OK
nora> CLAUSE 2 A tenth of the price in [1] is due today.
      OK
nora> START
      OK

di>   JOIN 5d1c0e7a9b3f48d2a6c4e8f01b7d9a35
      OK di Sale of 12 Mill Lane
bea>  JOIN b8a24f6e0c9d4173e5b2a7c96f03d841
      OK bea Sale of 12 Mill Lane
nora> READ 1
      OK
nora> READ 2
      OK
di>   ACK 1 1
      OK
di>   ACK 2 1
      OK
bea>  ACK 2 1
      OK

bea>  OBJECT 1 Too dear.
      OK 1
nora> CLOSE
      ERR unfinished a party has yet to acknowledge the whole deed

nora> AMEND 1 The price is 290,000 euros.
      OK
nora> PLAN
      OK 4
      read 1,2
      owes acme di present hear 1,2 ack -
      owes bea bea present hear 1,2 ack -
      objection 1 bea present clause 1
nora> READ 1
      OK
nora> READ 2
      OK
di>   ACK 1 2
      OK
di>   ACK 2 2
      OK
bea>  ACK 1 2
      OK
bea>  ACK 2 2
      OK

nora> CLOSE
      OK
nora> OBJECTIONS
      OK 1
      1 bea 1 1 withdrawn Too dear.
bea>  DEED
      OK 2
      1 2 The price is 290,000 euros.
      2 2 A tenth of the price in [1] is due today.
```

Any of them can now send `RECORD` for the attendance record, which ends by saying through whom each party acknowledged the deed.

## The protocol

Each request gets one reply, in order: `OK …`, or `ERR word explanation`, which changed nothing. A listing is `OK n` and then n lines. `ERR down` means that saving failed and the request may or may not have been done, and it ends the connection. So does a refused first line. When the relay ends a connection for another reason, it tries to say `BYE reason`. One that's using a code when it's revoked gets `BYE revoked`, and no answer to a later request.

| Who | Request | What it does |
|-|-|-|
| First line | `NOTARY token` | Signs a notary in. |
| | `JOIN code` | Enters a reading. The reply has the caller's name and the title. |
| Anyone, after the first line | `PING` | Gets `OK`, and does nothing else. |
| Notary, outside a reading | `NEW title` | Creates a reading, and replies with its number. |
| | `LIST` | Lists her readings. |
| | `CHAIR number` | Enters one, for the rest of the connection. |
| Notary, in a reading | `PARTY name side rule` | Adds a `buyer` or a `seller`. A rule is like `director or 2 deputy and secretary`, where `and` binds tighter. |
| | `INVITE person party role` | Gives a person a seat. The reply has a code, unless they already hold one. |
| | `DISMISS person` | Takes away their seats, their acknowledgments and their code. |
| | `SUBSTITUTE leaver newcomer` | Dismisses one person, and invites the other to the same seats. |
| | `CLAUSE n text` | Adds the next clause. **Only `[3]` is a reference to clause 3** (see References). |
| | `AMEND n text` | Gives a new version to the clause, and to all that refer to it, directly or not. |
| | `SHOW n` | Shows a clause, with its version and the references that were found in it. |
| | `START` | Fixes the parties, and begins. It needs a buyer, a seller and a clause. |
| | `READ n` | Reads a clause to everyone present. |
| | `ANSWER text` | Speaks to everyone. |
| | `OVERRULE k ruling` | Ends objection k (see Objections). |
| | `CLOSE` | Ends the reading, if every party has acknowledged the whole deed (or else `ERR unfinished`), no objection stands (`ERR objected`), and none may have been missed (`ERR waiting`). |
| | `CANCEL` | Ends it without that. |
| | `REVOKE person` | After the end, takes away their code for good. It may be repeated, and nothing goes on record. Its refusals, in order, are `forbidden`, `not_ended` (use `DISMISS`) and `no_person`. |
| Caller | `ACK n version` | Acknowledges a version that was read to them on this connection. |
| | `ASK text` | Puts a question, which everyone hears. It doesn't stop the closing. |
| | `OBJECT n` or `OBJECT n reason` | Objects to a clause, and replies with the objection's number. |
| Anyone in a reading | `STATUS` | Lists the stage, the parties and their seats, and who is present. |
| | `PLAN` | Lists the clauses to read, and for each party `done`, `short` (of seats), or who `owes` what. Then each standing objection, as `objection K PERSON WHERE clause N`. `WHERE` is `present`, `absent`, or `dismissed` for someone with no seat. |
| | `OBJECTIONS` | Lists all objections, at any stage, as `K PERSON N VERSION STATE` and any reason. `VERSION` is the one objected to, and `STATE` is `standing`, `withdrawn` or `overruled`. |
| | `DEED` | Lists the clauses in order, at any stage, as `N VERSION TEXT`. **A caller isn't shown a text that hasn't been read out** (see The deed). |
| | `RECORD` | Lists the attendance record. This still works after the reading has ended. |

`READ`, `ANSWER`, `OVERRULE`, `ACK`, `ASK` and an `OBJECT` with a reason are refused during a pause. Names have lower-case letters, digits and hyphens, begin with a letter, and can't be `and`, `or` or `notary`.

After their other refusals, `INVITE` and `SUBSTITUTE` get `ERR both_sides` if the newcomer has the name of a party on the other side. So does `PARTY`, if its name is that of someone who stands, or has stood, for the other side.

An entry in the record is `number time event`. Everyone present is sent each new one between replies, with `* ` before it. These are the events, where a list is like `a,b`, or `-` if it's empty:

    created NOTARY TITLE       party NAME SIDE RULE       appointed PERSON PARTY ROLE     dismissed PERSON
    joined WHO                 left WHO REASON            drafted N                       amended N voids CLAUSES
    started                    paused for MISSING         resumed                         read N VERSION to PEOPLE TEXT
    asked PERSON TEXT          answered TEXT              acknowledged PERSON N VERSION
    closed                     canceled                   attested PARTY through PEOPLE
    withdrawn K                overruled K RULING         objected K PERSON N VERSION [TEXT]

A `REASON` is `disconnected`, `replaced` (by another connection), `dismissed` or `restart`. `disconnected` doesn't say who ended the connection, which may have been the relay. For `restart`, the time is when the relay was stopped, or after a crash, when it came back. Times never run backward, unless the machine's clock is set back by over a minute, or while the relay is down.

### The deed

`DEED` gives each clause's current version and text, as they stood when its reply began. It puts nothing on record, sends no notice and uses no quota. Seeing a clause there isn't hearing it, so it can't be acknowledged for that.

The notary gets every text. A caller gets just `N VERSION` for a clause that hasn't been read out since it was added or last amended, even once the reading is canceled. They needn't have been there when it was read, and a clause that only has a new version because of a reference keeps its text. In a closed reading, everything has been read out, so everyone gets the whole deed.

**A large `DEED` can lose its connection when memory is full.**

### Objections

Once the reading has started, a caller may object to any clause, heard or not. That takes back their own acknowledgment of it, in all their seats, and the reading goes on. The bare form works during a pause, as `CLOSE` does. **A reading can't close while an objection stands,** even if the objector's party has acknowledged through others. `CANCEL` leaves it standing.

It stands until one of these happens:

- The same person, by name, acknowledges the clause's current version, which withdraws it.
- The notary overrules it, which gives back no acknowledgment. An objector who has a seat must be present to hear that.

So it outlasts an amendment, a dropout, a restart, a new role, a dismissal and a substitution, and a substitute doesn't inherit it.

| Request | Its refusals, in order |
|-|-|
| `OBJECT` | `ended`, `forbidden`, `not_started`, `paused`, `no_clause`, `objected` (theirs to that clause still stands), `full` |
| `OVERRULE` | `ended`, `forbidden`, `not_started`, `paused`, `no_objection` (none stands with that number), `absent` |

### Objections that aren't on record

After all its other refusals, `CLOSE` gets a reply such as `ERR waiting there may be an objection from bea,di`. It names each caller:

| Who | Until |
|-|-|
| has an `OBJECT` that waits its turn, as behind a listing or notices that they're slow to take | it's answered |
| has 65,536 bytes or more of unanswered requests, which is as far as the relay reads ahead | they have fewer |
| got `ERR down` for an `OBJECT` or a `JOIN`, or whose connection ended in either state above | they join again |

Joining again, or losing their seats, ends any of these waits, and so does a restart of the relay. **A caller who comes back has to send a lost objection again,** best along with the `JOIN`. `PLAN` and the record don't show a wait, and it doesn't hold up `CANCEL`. A plain dropout holds nothing up.

**A caller who has used up a quota may be unable to object, and that doesn't stop the closing** (see Limits).

### References

A reference is a clause's number alone in square brackets. `CLAUSE` and `AMEND` reply `ERR unclear` to a text that has either:

- a `[` and a later `]`, with no other square bracket between, around both a digit (0 to 9) and any other character;
- the letters `clause` or `clauses`, in any case, then one or more spaces (plain or no-break), then a digit.

| In place of | Write |
|-|-|
| `[1(a)]` | `[1](a)` |
| `[1, 2]` | `[1], [2]` |
| `clause 1` | `clause [1]` |
| `clause 4` of another document | `clause no. 4` |

**Nothing else is noticed.** A clause that says "section 3" or "the clause above" is accepted, and stays acknowledged when that one is amended. `[1] to [4]` refers only to its ends. Nor is the `1` noticed in `clauses [2] and 1`, after a thin space, or in full-width brackets. `SHOW` tells you which references were found.

**A citation's paragraph counts as a reference.** In `[2019] UKSC 4 at [12]`, the `[2019]` is just text, as any number over 500 is, but the `[12]` refers to clause 12. So amending clause 12 voids that clause too. If there's no clause 12, `START` gets `ERR dangling`, and once the reading is open, the text itself does.

### Hidden characters

A new clause, amendment, question, answer, reason, ruling or title gets `ERR bad` if it has U+200B, U+2060 to U+2064, U+FEFF or U+E0000 to U+E007F. The joiners U+200C and U+200D are allowed, and **other invisible characters may still get through.** Variation selectors can spell words that no screen shows, for example, and a clause that's only a soft hyphen looks empty.

A text that an earlier build saved may have those characters, or an unclear reference. It stays as it is, and can still be read, acknowledged and closed.

### Limits

| What | At most |
|-|-|
| A reading | 500 clauses with 100 references each, 50 parties, 100 seats at once, and 1,000 people in all, counting those who were dismissed |
| A rule | 8 alternatives of 8 roles each, and a count of 100 for a role |
| A text | 16,000 bytes |
| A title | 200 bytes |
| A name | 32 bytes |
| A connection's first line | 1,024 bytes |
| Any later line | 16,100 bytes |
| A code | 1,000 joins, 1,000 questions and 100 objections |
| A person | one standing objection to each clause |
| A notary | 10,000 readings |

A line that's over its limit ends its connection with `BYE too_long`. The relay reads 65,536 bytes ahead of its replies, so a `PING` behind that many unanswered bytes only counts once there's room for it. The number of connections depends on the machine. With 1,024 file descriptors there was room for about 700, and one more gets `BYE full`.

Readings are never removed, and all of them have to fit in memory. **Notaries share that memory,** and one code can add 16 MB of questions and 1.6 MB of reasons, so one notary's callers can fill it for everyone.

These are the costs of the largest reading on one machine. Another took two to three times as long over an acknowledgment.

| What | About |
|-|-|
| An acknowledgment | 6 ms, and 450 KB written to disk |
| All 50,000 acknowledgments | **22 GB written to disk,** though the data folder stays near 64 MB |
| Making or ending an objection, when there are 10,000 | 10 ms |
| Sending the 8 MB of `DEED` | 30 ms |
| The relay's memory | up to 500 MB |

## What's proved, and what's only tested

What's proved holds for every input, and `stet prove` checks it. What's only tested has held in the cases that were tried.

### The promises of SPEC.md

**The deed is only read while every party is represented.** It's proved that a clause can be read exactly when the reading is open, the notary is present, and every party's rule is met by people who are present. During a pause, no clause is read out, and no question, answer, acknowledgment, objection with a reason, withdrawal or ruling goes on record. Noticing dropouts and silence is only tested, and so is who counts as present.

**The reading can't close until every party has acknowledged the current text of every clause.** It's proved that in a closed reading, each party has a sufficient set of representatives for whom the record shows, for every clause, that its current text was read to them and that they acknowledged that version. No party, rule or clause can be dropped to get there.

**Acknowledgments are tracked against each version of each clause.** It's proved that one is only added while the reading is open and not paused, and for a version that was read to that person since they last joined. It counts for nobody else, and for no other clause. It outlasts a dropout, but a new seat or a new role starts with none.

**An amendment voids the acknowledgments of its clause and of those that refer to it.** It's proved that it voids them along every chain of references, and voids no others. A clause's references are just the numbers in square brackets in its saved text, and its text changes only with its version.

**Nobody stands for both sides.** It's proved that nobody has seats on both sides, ever changes sides, or is newly seated against a party of their own name. That goes by name, so **it's for the notary to see that one person doesn't have two.**

**Callers join with invitation codes.** It's proved that whoever sends a code is admitted only as the person that it was made for, and only to its reading. Only the notary hands out a code, and a dismissal or a substitution revokes the leaver's. That a wrong or partial code is refused is only tested.

**The relay produces an attendance record.** It's proved that each new hearing, each acknowledgment, each objection, its end and the closing has an entry that agrees with the reading, and that a reading never changes without an entry. No entry is altered or removed, and once a reading has ended, it never changes, and nor do its texts or its record. It's only tested that confirmed requests survive crashes and bad disks, and that entries have the right order, times, pauses and reasons for a dropout.

**The relay works out the rereading that's needed.** This is only tested. The tests check that the plan is enough to close and has the least to do, and that a substitute gets the leaver's seats.

### The other rules

**Objections.** It's proved that a reading never closes while an objection stands, and that nobody is attested on an acknowledgment that they took back and didn't give again. An objection takes back its objector's acknowledgment of that clause, and no other. It ends only by their acknowledgment of that clause or by a ruling, which gives nothing back, and which an objector who has a seat must be present for. The quota, and how `PLAN` and `OBJECTIONS` list objections, are only tested.

**`ERR waiting`.** It's proved that every `CLOSE` looks up who its reading has to wait for, and is refused while any code on that list is still valid. That the list has the right callers, and that the reply names them, is only tested.

**`DEED`.** It's proved that it saves nothing, and that it prepares one line for each clause, with the version and any text that were current when it began. A caller's line has a text exactly when the clause has been read out since it was added or last amended. In a closed reading, every line has the version and the text that the parties acknowledged. That it's answered at every stage, and holds nobody up while a slow client takes it, is only tested.

**Who may do what.** It's proved that a connection creates, lists or chairs readings only under the name that its token was verified for. A command changes only its sender's reading, and puts on record only what it asks for, along with any pause that follows. So a caller can only acknowledge, ask or object, in their own name. A connection that has been replaced or put out can't change the reading. `REVOKE` ends that person's code and no other, changes no reading, text or record, and is final. It's only tested that tokens are checked rightly, that each person keeps only their newest connection, and that a dismissed, replaced or revoked one is put out and sent no later entry.

**Who may know what.** It's proved that a new code is sent only to the notary, and never goes on record, and that only `READ` puts a clause's text there. The replies to `STATUS`, `PLAN`, `SHOW`, `ACK`, `ASK` and `OBJECT` don't depend on any other reading, or for a caller, on any clause's text beyond the references in it. The first three don't depend on any code either. `RECORD`, `OBJECTIONS`, `DEED` and the notices come from the connection's own reading, and `LIST` has only the notary's own. It's only tested that a caller's replies tell nothing of anyone else's code or quota, and that a notary's commands tell her nothing of another's readings.

**New texts.** Each is checked for hidden characters as it arrives, and a clause or an amendment for unclear references too. It's only tested that those checks find just what's described above, and that old texts which fail them still work.

### Where the proofs stop

- They start from a parsed request and a verified token, and end at what's saved and the reply that's prepared. So parsing, including attendance rules, is only tested, and so are the wording of replies and entries, the order of refusals, and that every line and notice is sent, unchanged and in order.
- They mostly say what can't happen. That a valid request is carried out is only tested.
- They trust the store, and say nothing of timing or panics.
- **The relay only knows of what reaches it.** An objection doesn't hold up the closing if it's still in the network, arrives after its connection has ended, or comes on a connection that gets no slot (`BYE full`).
- "Present" and "heard" mean what's saved. That the relay has sent a text before it accepts an `ACK` of it is only tested, and **nothing shows that the text reached a screen.**
- What's proved of texts and entries holds for data that starts empty. It isn't checked of data that an earlier build saved, and a seat against a namesake that such a build saved stays. But whatever the data, each change is checked before it's saved: it may not alter or remove an entry, add one after the end, or record what has to wait during a pause.
- Who may change a reading or look at its record is proved of the functions that src/state.stet has today. One that's added there would still be held to the rules on what's saved, but would need its own claim about who may call it.

`stet prove --list-claims` lists every claim, including finer ones than these.

## How it's built

The modules are in src:

- **talk** greets a connection, and **relay** serves it during a reading, with **notices** for new entries and **requests** for replies. **protocol** parses its lines. **wire**, **reports** and **deed_listing** format the replies, and **listings** sends the long ones.
- **intake** moves a connection's requests into its **backlog** as they arrive. **awaited** knows who the closing has to wait for.
- **goodbyes** and **silence** tell when a connection has to go. **replacements** knows each person's newest, and **dropouts** sees that ended ones are saved.
- **commands** and **attendance** carry out changes.
- **reading** has the rules, over **deed**, **party**, **objection** and **attendance_rule**. **rereading** makes the plan.
- **state** has the saved tables, and **record** the entries.
- **promises**, **state_promises**, **account**, **mandate** and **privacy** are only for proofs, and never run. **main** has the claims that list the ways in.

`stet test --scripts` runs the tests. src/commands.tests compares the commands with a plain model. The scenes in src/scenes run the whole relay on a simulated network, disk and clock, with races, faults, and pairs of relays that differ in a secret. The scripts in test use real sockets, for the largest deed, slow callers, full memory and the example above. slow/hundred-callers.sh is run by hand.
