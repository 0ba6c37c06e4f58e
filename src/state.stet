// The saved tables, and the rules that every change to them has to follow.
part state_promises

import server/saved_state
import server/store
import ./account
import ./deed { Clause, ClauseNumber, ClauseText, Version }
import ./invitations { CodeHash }
import ./objection { ObjectionNumber }
import ./party { Party }
import ./reading { Attendee, ConnectionKey, Reading }
import ./record { Entry, Event }
import ./refusal { Refusal }
import ./words { Name, NewTitle, Prose }

const max_readings_per_notary = 10_000

// What one code is good for. These keep one caller from filling the store through the record.
pub table Quota | limit: Int {
  joins         | 1_000
  questions     | 1_000
  objections    | 100
}

// A notary's name and a number. Each numbers her readings from 1, so she can't name another's.
pub type ReadingId = (Text, Int)

// A reading's id, and the entry's number in its record, which counts from 1.
type EntryKey = (Text, Int, Int)

data EntryIndexes {
  objection: store.Index<(Text, Int, ObjectionNumber)>,
  clause: store.Index<(Text, Int, ClauseNumber)>,
}

EntryIndexes is store.Indexes<EntryKey, Entry> {
  fn add_keys(edit self, key: EntryKey, entry: Entry) {
    if entry.event is :objected(number, _, _, _, _) | :withdrawn(number) | :overruled(number, _) {
      @objection.add((key.0, key.1, number))
    }

    if entry.event is :read_out(number, _, _, _) | :amended(number, _) {
      @clause.add((key.0, key.1, number))
    }
  }
}

pub data Invitation {
  reading: ReadingId,
  person: Name,
  joins: Int = 0,
  questions: Int = 0,
  objections: Int = 0,
}

data InvitationIndexes { holder: store.Index<(Text, Int, Text)> }

InvitationIndexes is store.Indexes<CodeHash, Invitation> {
  fn add_keys(edit self, _hash: CodeHash, invitation: Invitation) {
    @holder.add_unique((invitation.reading.0, invitation.reading.1, invitation.person))
  }
}

pub type State {
  pub readonly readings: store.Table<ReadingId, Reading> = store.Table(),
  // each clause's current text
  texts: store.Table<(Text, Int, ClauseNumber), Prose> = store.Table(),
  entries: store.Table<EntryKey, Entry, store.InMemory, EntryIndexes> = store.Table(),
  invitations: store.Table<CodeHash, Invitation, store.InMemory, InvitationIndexes> = store.Table(),
}

pub State is store.Tables

pub fn State.new() -> State { State {} }

pub const database = saved_state.Database<State>.new()

pub State is saved_state.Stored {
  // This runs after every change, and nothing is saved if a rule is broken.
  fn rules(before: State, after: State, edit tx: saved_state.Tx) {
    // This is proved of every change, so it costs nothing here.
    if not tx.skips_proof {
      proved require after.follows(before)
    }

    record_is_kept = after.entries.all_old_rows(before.entries, _ => false)
    tx.guard_rule("an entry in a record is never changed or removed", record_is_kept)

    waits_for_everyone = after.entries.all_changes(
      before.entries,
      ((notary, number, _), _, entry) => {
        entry?.event.needs_everyone() != true or after.is_in_session((notary, number))
      },
    )
    tx.guard_rule("nothing is relayed unless every party is represented", waits_for_everyone)

    ending_is_final = after.entries.all_changes(before.entries, ((notary, number, _), _, _) => {
      before.readings.get((notary, number))?.has_ended() != true
    })

    tx.guard_rule("nothing is added to the record of a reading that has ended", ending_is_final)
  }
}

// ## Readings

pub fn State.add_reading(edit self, notary: Str, title: NewTitle, now: Moment) -> ReadingId {
  claim if succeeds { @follows(old self) }

  count = @readings.count_under(notary)
  if count >= max_readings_per_notary { fail Refusal.full }
  id: ReadingId = (notary, count + 1)
  @readings.insert(id, Reading(title))
  @record(id, now, :created(notary, title))
  prove if (old self).has_true_records() { @has_true_records() } by {
    longer_records_show_as_much(old self, self)
    other_records_uphold_as_much(old self, self, id)
  }

  proof other_changes_keep_amendments_true(old self, self)
  id
}

pub fn State.reading(self, id: ReadingId) -> Reading {
  @readings.get(id) else fail Refusal.no_reading
}

pub fn State.readings_of(self, notary: Str) -> store.Iter<ReadingId, Reading> {
  @readings.all().under(notary)
}

pub fn State.is_attended_on(self, id: ReadingId, attendee: Attendee, key: ConnectionKey) -> Bool {
  @readings.get(id) is some(reading) and reading.is_attended_on(attendee, key)
}

pub fn State.has_ended(self, id: ReadingId) -> Bool {
  @readings.read(id, it => it.has_ended()) == true
}

fn State.is_in_session(self, id: ReadingId) -> Bool {
  @readings.get(id) is some(reading) and reading.stage is :open and not reading.is_paused()
}

// Changes a reading, but not its deed. `act` lists what happened, and that goes in the record. If
// nothing did, nothing is saved, so a caller can't keep the disk busy by repeating a request.
pub fn State.update<T: Owned>(
  edit self,
  id: ReadingId,
  now: Moment,
  act: fn(edit Reading, edit List<Event>) -> T fails Refusal,
) -> T {
  claim if succeeds { @follows(old self) }

  var reading = @reading(id), events = List<Event>()
  outcome = act(edit reading, edit events)
  @save(id, now, reading, events)
  outcome
}

// Every change comes through here, so each has to prove that its events are the whole truth. That
// includes listing none only if the reading is as it was.
fn State.save(edit self, id: ReadingId, now: Moment, take reading: Reading, events: [Event]) {
  proved require @readings.row(id) is some(before) and account.is_true(before, reading, events)
  proved require every event in events {
    if event is :read_out(number, _, _, text) { @text_of(id, number) == text }
  }

  claim has_saved(old self, self, id, reading, events)
  claim keeps_entries(old self, self) and keeps_readings(old self, self)
  claim identical(@texts, old @texts)
  claim if (old self).has_true_records() { @has_true_records() } by {
    if (old @readings).row(id) is some(before) {
      saving_keeps_records_true(old self, self, id, before, reading, events)
    }
  }

  // A change to the deed isn't whole until its text is saved too.
  claim if (old @readings).row(id) is some(before) and identical(reading.deed, before.deed) {
    @follows(old self)
  } by {
    other_changes_keep_amendments_true(old self, self)
  }

  if events.is_empty() { return }
  was_paused = @readings.read(id, it => it.is_paused()) == true
  for done, event in events {
    invariant has_recorded(old self, self, id, events[..done])

    @record(id, now, event)
  }

  if reading.stage is :open and reading.is_paused() != was_paused {
    @record(id, now, if was_paused { :resumed } else { :paused(reading.missing()) })
  }

  @readings.put(id, reading)
}

// ## Clauses
// A text is only written or read out here, along with the version and the references that go with
// it.

pub fn State.add_clause(
  edit self,
  id: ReadingId,
  number: ClauseNumber,
  text: ClauseText,
  now: Moment,
) {
  claim if succeeds { @follows(old self) and @text_of(id, number) == text }

  var reading = @reading(id)
  reading.add_clause(number, deed.references_in(text))
  @save(id, now, reading, [:drafted(number)])
  @texts.insert((id.0, id.1, number), text)
  proof other_changes_keep_amendments_true(old self, self)
}

pub fn State.amend(edit self, id: ReadingId, number: ClauseNumber, text: ClauseText, now: Moment) {
  claim if succeeds { @follows(old self) and @text_of(id, number) == text }

  var reading = @reading(id)
  voided = reading.amend(number, deed.references_in(text))
  events: List<Event> = [:amended(number, voided)]
  @save(id, now, reading, events)
  @texts.put((id.0, id.1, number), text)
  proof versions_still_match_texts(old self, self)
  proof amending_keeps_amendments_true(old self, self, id, number, events)
  prove if (old self).references_match_texts() { @references_match_texts() }
  prove keeps_entries(old self, self) and keeps_readings(old self, self)
}

pub fn State.read_out(edit self, id: ReadingId, number: ClauseNumber, now: Moment) {
  claim if succeeds { @follows(old self) }

  text = @text(id, number)
  var reading = @reading(id)
  spec before = reading
  version = reading.read_out(number)
  events: List<Event> = [:read_out(number, version, reading.people_present(), text)]
  prove account.has_happened(events[0], before, reading)
  prove every person: Name {
    if reading.present.has(:person(person)) {
      account.is_reading_to(events[0], person, number, version)
    }
  }

  @save(id, now, reading, events)
}

pub fn State.text(self, id: ReadingId, number: ClauseNumber) -> Prose {
  @texts.get((id.0, id.1, number)) else fail Refusal.no_clause
}

// ## Invitations

pub fn State.invitation(self, code: CodeHash) -> Invitation {
  @invitations.get(code) else fail Refusal.denied
}

// Returns false, and does nothing, if the person already has a code for that reading.
pub fn State.add_invitation(edit self, code: CodeHash, take invitation: Invitation) -> Bool {
  claim every each: CodeHash {
    if result and each == code {
      @holder_of(each) == (invitation.reading, invitation.person)
    } else {
      @holder_of(each) == (old self).holder_of(each)
    }
  }

  if @invitations.has_conflict(code, invitation) { return false }
  @invitations.insert(code, invitation)
  true
}

fn State.find_invitation(self, id: ReadingId, person: Name) -> (CodeHash, Invitation)? {
  @invitations.find(it => it.holder, (id.0, id.1, person))
}

fn State.invitation_of(self, id: ReadingId, person: Name) -> (CodeHash, Invitation) {
  @find_invitation(id, person) else panic("everyone who has a seat has a code")
}

// A revocation is all that leaves someone with a seat and no code.
pub fn State.is_revoked(self, id: ReadingId, attendee: Attendee) -> Bool {
  attendee is :person(person)
    and @find_invitation(id, person) is none
    and @readings.read(id, it => it.has_seat(person)) == true
}

pub fn State.revoke_invitation(edit self, id: ReadingId, person: Name) {
  // The person is left with no code, and everyone else keeps theirs.
  claim every code: CodeHash {
    if (old self).holder_of(code) == (id, person) {
      @holder_of(code) is none
    } else {
      @holder_of(code) == (old self).holder_of(code)
    }
  }

  (code, _) = @invitation_of(id, person)
  @invitations.remove(code)
}

// Counts one more use against the person's code, unless that quota is used up.
pub fn State.use_quota(edit self, id: ReadingId, person: Name, quota: Quota) {
  claim if succeeds { @follows(old self) }
  claim every each: CodeHash { @holder_of(each) == (old self).holder_of(each) }

  var (code, invitation) = @invitation_of(id, person)
  edit used = match quota {
    :joins => invitation.joins
    :questions => invitation.questions
    :objections => invitation.objections
  }

  if used >= quota.limit { fail Refusal.full }
  used += 1
  @invitations.put(code, invitation)
}

// ## Records

fn State.record(edit self, id: ReadingId, at: Moment, take event: Event) {
  claim appends_entries(old self, self)

  @entries.insert((id.0, id.1, @record_size(id) + 1), Entry { at, event })
  prove every each: ReadingId {
    @entries.count_in(:under(each))
      == (old @entries).count_in(:under(each)) + if each == id { 1 } else { 0 }
  }
}

pub fn State.record_size(self, id: ReadingId) -> Int { @entries.count_under(id) }

pub fn State.entry(self, id: ReadingId, number: Int) -> Entry? {
  @entries.get((id.0, id.1, number))
}

// The numbers of the entry that made an objection, and of any that ended it.
pub fn State.entries_about(self, id: ReadingId, objection: ObjectionNumber) -> List<Int> {
  @entries.all_with_key(it => it.objection, (id.0, id.1, objection)).keys().map(key => key.2)
}

// The number of the entry in which a clause was last read out, unless it has been amended since.
pub fn State.entry_with_text(self, id: ReadingId, number: ClauseNumber) -> Int? {
  claim if result is some(at) {
    @is_read_at(id, number, at) and not @is_amended_after(id, number, at)
  }

  claim (result is not none) == @has_been_read(id, number)

  var newest_first = @entries.all_with_key(it => it.clause, (id.0, id.1, number)).reversed()
  newest = try newest_first.next()
  if newest.read(it => it.event is :read_out(_, _, _, _)) { newest.key().2 } else { none }
}

pub fn State.time_of_last_entry(self, id: ReadingId) -> Moment? { @entry(id, @record_size(id))?.at }
