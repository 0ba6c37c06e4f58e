# Everyone Present for the Reading

This is a relay through which a notary reads a deed to its buyers and sellers when they can't be in one room. It makes sure that every party is represented while the deed is read, and that the reading only closes once they have all acknowledged its final text.

The notary lists the parties and who may act for each, such as one director or two deputies together, and invites those people by code. The relay carries her clauses and their questions, and pauses whenever she is away or a party isn't represented. It tracks who has acknowledged or objected to which version of each clause, works out who must hear what again, and keeps an attendance record.

It speaks lines of UTF-8 over TCP, so `nc` will do for a client. **It doesn't encrypt them,** so on a real network, put a TLS tunnel in front. SPEC.md is the owner's brief, and NOTES.md has the rules that must always hold and the finer points.

## Running it

    stet build
    NOTARIES=nora:change-me-0123456789 tmp/main --listen 127.0.0.1:7400 --silence 1h

`NOTARIES` is a list of `name:token` pairs, with commas between. Readings are saved in the folder that `DATA` names, or else in `data`. **A copy of the data that's cut short opens without its last changes,** which may include an objection. **Don't swap the folder while the relay runs.** It takes a while to notice, and a change that it confirms meanwhile is lost.

A client that sends nothing for `--silence` (60s by default) has dropped out, so a client program should send `PING` more often than that, even while it waits for a reply. Until a reading ends, the dropout comes within two more seconds, whatever the client is being sent, and a `PING` counts as it arrives. But **a client that takes its lines too slowly can be dropped, even if it sends `PING`.**

## Holding a reading

In this example, Acme sells a house to Bea. Nora is the notary, and Di is Acme's director. It has six steps:

1. Nora signs in, creates a reading and takes its chair.
2. She lists the parties, invites their people, drafts the clauses and starts the reading.
3. Di and Bea join with their codes. Nora reads each clause, and they acknowledge it by its number and version.
4. Bea objects to the price, so the reading can't close.
5. Nora amends the price. That voids the acknowledgments of clause 1, and of clause 2, which refers to it. `PLAN` says who has to hear what again. Bea's new acknowledgment also withdraws her objection.
6. Nora closes the reading, and Bea fetches the text that she agreed to.

To follow it, start the relay as above with no data yet, and run `nc 127.0.0.1 7400` in three terminals, one for each person. Type what follows a name in that person's terminal. The reply is shown below it, and a blank line comes between steps. Your codes will differ, so use the ones that `INVITE` gives you. You'll also see notices, which begin with `*` and are left out here.

```transcript
nora> NOTARY change-me-0123456789
      OK nora
nora> NEW Sale of 12 Mill Lane
      OK 1
nora> CHAIR 1
      OK notary Sale of 12 Mill Lane

nora> PARTY acme seller director or 2 deputy
      OK
nora> PARTY bea buyer self
      OK
nora> INVITE di acme director
      OK 5d1c0e7a9b3f48d2a6c4e8f01b7d9a35
nora> INVITE bea bea self
      OK b8a24f6e0c9d4173e5b2a7c96f03d841
nora> CLAUSE 1 The price is 300,000 euros.
      OK
nora> CLAUSE 2 A tenth of the price in [1] is due today.
      OK
nora> START
      OK

di>   JOIN 5d1c0e7a9b3f48d2a6c4e8f01b7d9a35
      OK di Sale of 12 Mill Lane
bea>  JOIN b8a24f6e0c9d4173e5b2a7c96f03d841
      OK bea Sale of 12 Mill Lane
nora> READ 1
      OK
nora> READ 2
      OK
di>   ACK 1 1
      OK
di>   ACK 2 1
      OK
bea>  ACK 2 1
      OK

bea>  OBJECT 1 Too dear.
      OK 1
nora> CLOSE
      ERR unfinished a party has yet to acknowledge the whole deed

nora> AMEND 1 The price is 290,000 euros.
      OK
nora> PLAN
      OK 4
      read 1,2
      owes acme di present hear 1,2 ack -
      owes bea bea present hear 1,2 ack -
      objection 1 bea present clause 1
nora> READ 1
      OK
nora> READ 2
      OK
di>   ACK 1 2
      OK
di>   ACK 2 2
      OK
bea>  ACK 1 2
      OK
bea>  ACK 2 2
      OK

nora> CLOSE
      OK
nora> OBJECTIONS
      OK 1
      1 bea 1 1 withdrawn Too dear.
bea>  DEED
      OK 2
      1 2 The price is 290,000 euros.
      2 2 A tenth of the price in [1] is due today.
```

Any of them can now send `RECORD` for the attendance record, which ends by saying through whom each party acknowledged the deed.

## The protocol

Each request gets one reply, in order: `OK …`, or `ERR word explanation`, which changed nothing. A listing is `OK n` and then n lines. `ERR down` means that saving failed and the request may or may not have been done, and it ends the connection. So does a refused first line. When the relay ends a connection for another reason, it tries to say `BYE reason`. One that's using a code when it's revoked gets `BYE revoked`, and no answer to a later request.

| Who | Request | What it does |
|-|-|-|
| First line | `NOTARY token` | Signs a notary in. |
| | `JOIN code` | Enters a reading. The reply has the caller's name and the title. |
| Anyone, after the first line | `PING` | Gets `OK`, and does nothing else. |
| Notary, outside a reading | `NEW title` | Creates a reading, and replies with its number. |
| | `LIST` | Lists her readings. |
| | `CHAIR number` | Enters one, for the rest of the connection. |
| Notary, in a reading | `PARTY name side rule` | Adds a `buyer` or a `seller`. A rule is like `director or 2 deputy and secretary`, where `and` binds tighter. |
| | `INVITE person party role` | Gives a person a seat. The reply has a code, unless they already hold one. |
| | `DISMISS person` | Takes away their seats, their acknowledgments and their code. |
| | `SUBSTITUTE leaver newcomer` | Dismisses one person, and invites the other to the same seats. |
| | `CLAUSE n text` | Adds the next clause. **Only `[3]` is a reference to clause 3** (see References). |
| | `AMEND n text` | Gives a new version to the clause, and to all that refer to it, directly or not. |
| | `SHOW n` | Shows a clause, with its version and the references that were found in it. |
| | `START` | Fixes the parties, and begins. It needs a buyer, a seller and a clause. |
| | `READ n` | Reads a clause to everyone present. |
| | `ANSWER text` | Speaks to everyone. |
| | `OVERRULE k ruling` | Ends objection k (see Objections). |
| | `CLOSE` | Ends the reading, if every party has acknowledged the whole deed (or else `ERR unfinished`), no objection stands (`ERR objected`), and none may have been missed (`ERR waiting`). |
| | `CANCEL` | Ends it without that. |
| | `REVOKE person` | After the end, takes away their code for good. It may be repeated, and nothing goes on record. Its refusals, in order, are `forbidden`, `not_ended` (use `DISMISS`) and `no_person`. |
| Caller | `ACK n version` | Acknowledges a version that was read to them on this connection. |
| | `ASK text` | Puts a question, which everyone hears. It doesn't stop the closing. |
| | `OBJECT n` or `OBJECT n reason` | Objects to a clause, and replies with the objection's number. |
| Anyone in a reading | `STATUS` | Lists the stage, the parties and their seats, and who is present. |
| | `PLAN` | Lists the clauses to read, and for each party `done`, `short` (of seats), or who `owes` what. Then each standing objection, as `objection K PERSON WHERE clause N`. `WHERE` is `present`, `absent`, or `dismissed` for someone with no seat. |
| | `OBJECTIONS` | Lists all objections, at any stage, as `K PERSON N VERSION STATE` and any reason. `VERSION` is the one objected to, and `STATE` is `standing`, `withdrawn` or `overruled`. |
| | `DEED` | Lists the clauses in order, at any stage, as `N VERSION TEXT`. **A caller isn't shown a text that hasn't been read out** (see The deed). |
| | `RECORD` | Lists the attendance record. This still works after the reading has ended. |

`READ`, `ANSWER`, `OVERRULE`, `ACK`, `ASK` and an `OBJECT` with a reason are refused during a pause. Names have lower-case letters, digits and hyphens, begin with a letter, and can't be `and`, `or` or `notary`.

After their other refusals, `INVITE` and `SUBSTITUTE` get `ERR both_sides` if the newcomer has the name of a party on the other side. So does `PARTY`, if its name is that of someone who stands, or has stood, for the other side.

An entry in the record is `number time event`. Everyone present is sent each new one between replies, with `* ` before it. These are the events, where a list is like `a,b`, or `-` if it's empty:

    created NOTARY TITLE       party NAME SIDE RULE       appointed PERSON PARTY ROLE     dismissed PERSON
    joined WHO                 left WHO REASON            drafted N                       amended N voids CLAUSES
    started                    paused for MISSING         resumed                         read N VERSION to PEOPLE TEXT
    asked PERSON TEXT          answered TEXT              acknowledged PERSON N VERSION
    closed                     canceled                   attested PARTY through PEOPLE
    withdrawn K                overruled K RULING         objected K PERSON N VERSION [TEXT]

A `REASON` is `disconnected`, `replaced` (by another connection), `dismissed` or `restart`. `disconnected` doesn't say who ended the connection, which may have been the relay. For `restart`, the time is when the relay was stopped, or after a crash, when it came back. Times never run backward, unless the machine's clock is set back by over a minute, or while the relay is down.

### The deed

`DEED` gives each clause's current version and text, as they stood when its reply began. It puts nothing on record, sends no notice and uses no quota. Seeing a clause there isn't hearing it, so it can't be acknowledged for that.

The notary gets every text. A caller gets just `N VERSION` for a clause that hasn't been read out since it was added or last amended, even once the reading is canceled. They needn't have been there when it was read, and a clause that only has a new version because of a reference keeps its text. In a closed reading, everything has been read out, so everyone gets the whole deed.

**A large `DEED` can lose its connection when memory is full.**

### Objections

Once the reading has started, a caller may object to any clause, heard or not. That takes back their own acknowledgment of it, in all their seats, and the reading goes on. The bare form works during a pause, as `CLOSE` does. **A reading can't close while an objection stands,** even if the objector's party has acknowledged through others. `CANCEL` leaves it standing.

It stands until one of these happens:

- The same person, by name, acknowledges the clause's current version, which withdraws it.
- The notary overrules it, which gives back no acknowledgment. An objector who has a seat must be present to hear that.

So it outlasts an amendment, a dropout, a restart, a new role, a dismissal and a substitution, and a substitute doesn't inherit it.

| Request | Its refusals, in order |
|-|-|
| `OBJECT` | `ended`, `forbidden`, `not_started`, `paused`, `no_clause`, `objected` (theirs to that clause still stands), `full` |
| `OVERRULE` | `ended`, `forbidden`, `not_started`, `paused`, `no_objection` (none stands with that number), `absent` |

### Objections that aren't on record

After all its other refusals, `CLOSE` gets a reply such as `ERR waiting there may be an objection from bea,di`. It names each caller:

| Who | Until |
|-|-|
| has an `OBJECT` that waits its turn, as behind a listing or notices that they're slow to take | it's answered |
| has 65,536 bytes or more of unanswered requests, which is as far as the relay reads ahead | they have fewer |
| got `ERR down` for an `OBJECT` or a `JOIN`, or whose connection ended in either state above | they join again |

Joining again, or losing their seats, ends any of these waits, and so does a restart of the relay. **A caller who comes back has to send a lost objection again,** best along with the `JOIN`. `PLAN` and the record don't show a wait, and it doesn't hold up `CANCEL`. A plain dropout holds nothing up.

**A caller who has used up a quota may be unable to object, and that doesn't stop the closing** (see Limits).

### References

A reference is a clause's number alone in square brackets. `CLAUSE` and `AMEND` reply `ERR unclear` to a text that has either:

- a `[` and a later `]`, with no other square bracket between, around both a digit (0 to 9) and any other character;
- the letters `clause` or `clauses`, in any case, then one or more spaces (plain or no-break), then a digit.

| In place of | Write |
|-|-|
| `[1(a)]` | `[1](a)` |
| `[1, 2]` | `[1], [2]` |
| `clause 1` | `clause [1]` |
| `clause 4` of another document | `clause no. 4` |

**Nothing else is noticed.** A clause that says "section 3" or "the clause above" is accepted, and stays acknowledged when that one is amended. `[1] to [4]` refers only to its ends. Nor is the `1` noticed in `clauses [2] and 1`, after a thin space, or in full-width brackets. `SHOW` tells you which references were found.

**A citation's paragraph counts as a reference.** In `[2019] UKSC 4 at [12]`, the `[2019]` is just text, as any number over 500 is, but the `[12]` refers to clause 12. So amending clause 12 voids that clause too. If there's no clause 12, `START` gets `ERR dangling`, and once the reading is open, the text itself does.

### Hidden characters

A new clause, amendment, question, answer, reason, ruling or title gets `ERR bad` if it has U+200B, U+2060 to U+2064, U+FEFF or U+E0000 to U+E007F. The joiners U+200C and U+200D are allowed, and **other invisible characters may still get through.** Variation selectors can spell words that no screen shows, for example, and a clause that's only a soft hyphen looks empty.

A text that an earlier build saved may have those characters, or an unclear reference. It stays as it is, and can still be read, acknowledged and closed.

### Limits

| What | At most |
|-|-|
| A reading | 500 clauses with 100 references each, 50 parties, 100 seats at once, and 1,000 people in all, counting those who were dismissed |
| A rule | 8 alternatives of 8 roles each, and 100 people in a role |
| A text | 16,000 bytes |
| A title | 200 bytes |
| A name | 32 bytes |
| A connection's first line | 1,024 bytes |
| Any later line | 16,100 bytes |
| A code | 1,000 joins, 1,000 questions and 100 objections |
| A person | one standing objection to each clause |
| A notary | 10,000 readings |

A line that's over its limit ends its connection with `BYE too_long`. The relay reads 65,536 bytes ahead of its replies, so a `PING` behind that many unanswered bytes only counts once there's room for it. The number of connections depends on the machine. With 1,024 file descriptors there was room for about 700, and one more gets `BYE full`.

Readings are never removed, and all of them have to fit in memory. **Notaries share that memory,** and one code can add 16 MB of questions and 1.6 MB of reasons, so one notary's callers can fill it for everyone.

These are the costs of the largest reading:

| What | About |
|-|-|
| An acknowledgment | 6 ms, and 450 KB written to disk |
| All 50,000 acknowledgments | **22 GB written to disk,** though the data folder stays near 64 MB |
| Making or ending an objection, when there are 10,000 | 10 ms |
| Sending the 8 MB of `DEED` | 30 ms |
| The relay's memory | up to 500 MB |

## What's proved

**Of one reading** (src/reading.stet, in the terms of src/promises.stet):

- A clause can be read exactly when the reading is open, the notary is present, and every party's rule is met by people who are present.
- An acknowledgment is only added while that's so, and for a version that was read to that person since they last joined. It counts for nobody else, and for no other clause. The reading accepts every such acknowledgment of a current version.
- Acknowledgments outlast a dropout, a join, a new clause, a ruling, and anyone else's appointment, dismissal or objection. A new seat or a new role starts with none. One person's coming or going doesn't change what the others have heard.
- Once it's accepted, an objection takes back its objector's acknowledgment of that clause, in all their seats. It changes no other acknowledgment, no version, nobody's presence and nothing that was heard. A ruling gives no acknowledgment back.
- An objection ends only by its objector's acknowledgment of that clause, or by a ruling on its number. A ruling is accepted exactly when the reading is open and not paused, that objection stands, and its objector is present or has no seat.
- An open reading can close exactly when no objection stands and each party has a sufficient set of representatives who have each acknowledged the current version of every clause. No party, rule or clause can be dropped to get there.
- An amendment voids the acknowledgments of its clause and of every clause with a chain of references to it, and no others. In an open reading, no reference is to a clause that doesn't exist.
- Nobody has seats on both sides, or ever changes sides. That goes by name, so it's for the notary to see that one person doesn't have two.
- Nobody gets a new seat or role against a party of their own name, and no party is added against a namesake who stands, or has stood, for the other side. Such a seat that an earlier build saved stays.
- Everyone who is present, but for the notary, has a seat.

**Of what's saved,** for every change that the relay can make (src/state_promises.stet and src/account.stet):

- In a closed reading, each party has a sufficient set of representatives for whom the record shows, for every clause, that its current text was read to them and that they acknowledged that version.
- For everyone who is attested, and every clause, the record has an acknowledgment of the current version that comes after any objection of theirs to that clause.
- In a closed reading, every objection on record has an `overruled` entry, or a `withdrawn` entry and its objector's acknowledgment of that clause.
- A clause's references are just those in its saved text, its text changes only with its version, and a `read` entry has the text and version that were current.
- The record's `read`, `acknowledged`, `objected`, `withdrawn`, `overruled`, `attested` and `closed` entries agree with the reading. Each new hearing, each acknowledgment, each objection, its end and the closing has its entry. A reading never changes without an entry.
- During a pause, no clause is read out, and no question, answer, acknowledgment, objection with a reason, withdrawal or ruling goes on record.
- No entry is altered or removed, and a new one comes after all the older ones. A reading that has ended never changes, and nor do its texts or its record.

**Of `DEED`** (src/deed_listing.stet and src/relay.stet):

- It saves nothing, so it changes no reading, record or quota, and nothing that anyone has heard.
- The listing that it prepares has one line for each clause, with the version and any text that were current when it began, whatever has been saved since. That the client is sent just those lines is only tested.
- A line has no text exactly when it's for a caller, and the clause hasn't been read out since it was added or last amended. A caller's texts all come from `read` entries in the record.
- In a closed reading, every line has the version and the text that the parties acknowledged.

**Of `ERR waiting`** (src/relay.stet and src/commands.stet):

- No `CLOSE` is carried out without looking up who its reading has to wait for, and it's refused while any code on its list is still valid. That the list has the right codes is only tested.

**Of who may do what** (src/main.stet lists the ways in, and src/mandate.stet what each command may save):

- A connection creates, lists or chairs readings only under the name that its token was verified for. Whoever sends a code is admitted only as the person that it was made for, and only to its reading.
- A command changes only its sender's reading, and puts on record only what it asks for, along with any pause that follows. So a caller can only acknowledge, ask or object, in their own name, only the notary can overrule, and an acknowledgment takes that person's own `ACK` of that clause and version.
- Only the notary hands out a code, and only she is sent it. A dismissal or a substitution revokes the leaver's. A connection that has been replaced or put out can't change the reading, though telling a person's old connection from their new one is only tested.
- `REVOKE` is accepted exactly when the notary sends it, after the end, for someone with a seat. That person's code then admits nobody, and every other code admits whom it did. No reading, text or record changes, and no code is added to a reading that has ended.

**Of who may know what** (src/privacy.stet, src/main.stet and src/relay.stet):

- The reply to `STATUS`, `PLAN` or `SHOW`, refusals included, doesn't depend on any code or on any other reading. For a caller, it doesn't depend on any clause's text, beyond the references in it.
- The reply to `ACK`, `ASK` or `OBJECT` doesn't depend on those texts, or on another reading. That it tells nothing of anyone else's code or quota is only tested.
- `RECORD`, `OBJECTIONS`, `DEED` and the notices come from the connection's own reading, and `LIST` has only the notary's own. No command puts its new code on record, and only `READ` puts a clause's text there.
- No request in one reading looks at an entry in another's record, or even at an entry's time. `PING` gets a bare `OK`.

**Where the proofs stop:**

- They start from a parsed request and a verified token, and end at what's saved and the reply that's prepared. Sending replies and notices is only tested. They trust the store, and say nothing of timing or panics.
- **The relay only knows of what reaches it.** An objection doesn't hold up the closing if it's still in the network, arrives after its connection has ended, or comes on a connection that gets no slot (`BYE full`).
- "Present" and "heard" also mean what's saved. That the relay has sent a text before it accepts an `ACK` of it is only tested, and nothing shows that the text reached a screen.
- What's proved of texts and entries holds for data that starts empty. It isn't checked of data that an earlier build saved.
- Who may change a reading or look at its record is proved of the functions that src/state.stet has today. One that's added there would still be held to the rules on what's saved, but would need its own claim about who may call it.

**Also checked on every change,** which isn't saved otherwise: no entry in a record is altered or removed, none is added after the end, and nothing that has to wait during a pause goes on record in one.

**Checked of every new text,** since its type requires that: it has none of the hidden characters above, and a clause or an amendment has no unclear reference.

**Only tested:**

- That those two checks find just what's described above, and that old texts which fail them still work.
- That a connection is put out when its code is revoked, and the order of `REVOKE`'s refusals.
- The order of the refusals of `OBJECT`, `OVERRULE` and `CLOSE`, the quota of objections, and that `PLAN` and `OBJECTIONS` list objections rightly.
- That `CLOSE` waits for just the callers described above, and names them.
- That `DEED` and `RECORD` send every line, unchanged and in order, and that everyone present is sent each notice.
- That `DEED` is answered at every stage, and holds nobody up while a slow client takes it.
- Parsing, including attendance rules, and the wording of replies and entries.
- That a valid request is carried out, and that a substitute gets the leaver's seats.
- Checking a token, and that a wrong or partial token or code is refused.
- Noticing dropouts and silence, and so who counts as present. That a dismissed or replaced connection is sent no later entry, and that each person keeps only their newest connection.
- The order of one request's entries, the order of entries' times, a dropout's reason, and the `paused` and `resumed` entries.
- That the replies to a notary's own commands tell her nothing of another notary's readings.
- That the plan is enough to close, and has the least to do.
- That confirmed requests survive crashes and bad disks.

The tests include a plain model (src/commands.tests), simulated races and faults, scenes that are played on two relays which differ in a secret (src/scenes), and over real sockets, the largest deed (test/largest.py), slow callers and full memory (test/slow-callers.py).

## How it's built

- **talk** greets a connection, and **relay** serves it during a reading. **protocol** parses its lines, and **wire**, **reports** and **deed_listing** format the replies.
- **intake** takes in a connection's requests as they arrive, and keeps them in a **backlog**. **awaited** knows who the closing has to wait for.
- **commands** and **attendance** carry out changes, **dropouts** sees that ended connections are saved, and **replacements** knows each person's newest.
- **reading** has the rules, over **deed**, **party**, **objection** and **attendance_rule**. **rereading** makes the plan.
- **state** has the saved tables, and **record** the entries.
- **promises**, **state_promises**, **account**, **mandate** and **privacy** are only for proofs, and never run.
