// What's proved of the saved tables, for every change that the relay can make. None of this runs.
part of state

// All that `State.rules` asks a change to prove.
pub spec fn State.follows(self, before: State) -> Bool {
  opaque
  keeps_entries(before, self)
    and keeps_readings(before, self)
    and keeps_texts(before, self)
    and (if before.has_true_texts() { @has_true_texts() })
    and (if before.has_true_records() { @has_true_records() })
    and (if before.has_true_amendments() { @has_true_amendments() })
}

// So what a change keeps true is true of every state that the relay has saved.
pub proof fn new_state_is_valid() {
  claim State {}.has_true_texts() and State {}.has_true_records()
  claim State {}.has_true_amendments()
}

// **The closing rule, in SPEC.md's words.** In a reading that has closed, each party has a
// sufficient set of representatives who were each read the current text of every clause, and
// acknowledged it.
pub proof fn closed_deed_was_heard_and_acknowledged(state: State, id: ReadingId) {
  require state.has_true_texts(), state.has_true_records()
  claim if state.readings.row(id) is some(closed) and closed.stage is :closed {
    every _, party in closed.parties {
      any alternative in party.rule {
        every need in alternative {
          need.headcount <= party.seats.count(
            (person, seat) => seat.role == need.role and state.has_accepted_deed(id, person)
          )
        }
      }
    }
  }

  if state.readings.row(id) is some(closed) {
    prove every _, party in closed.parties {
      every person, seat in party.seats {
        if reading.stands_for_every_clause(closed.deed, seat) {
          state.has_accepted_deed(id, person)
        }
      }
    } by {
      standing_seat_has_accepted(state, id, closed, party)
    }
  }
}

proof fn standing_seat_has_accepted(state: State, id: ReadingId, saved: Reading, party: Party) {
  require state.has_true_texts(),
    state.has_true_records(),
    identical(state.readings.row(id), some(saved))
  require any _, each in saved.parties { identical(each, party) }
  claim every person, seat in party.seats {
    if reading.stands_for_every_clause(saved.deed, seat) { state.has_accepted_deed(id, person) }
  }
}

// For each clause, the record shows that its current text was read to the person, and that they
// acknowledged that version.
spec fn State.has_accepted_deed(self, id: ReadingId, person: Name) -> Bool {
  opaque
  every number: ClauseNumber {
    if @clause_of(id, number) is some(clause) {
      @shows_acknowledgment(id, person, number, clause.version) and any at: Int {
        @event_at(id, at) is some(event)
          and account.is_reading_to(event, person, number, clause.version)
          and event is :read_out(_, _, _, text)
          and @text_of(id, number) == text
      }
    }
  }
}

// **Nobody's objection is overlooked.** In a reading that has closed, the record shows how each
// objection in it ended.
pub proof fn closed_record_settles_every_objection(state: State, id: ReadingId, at: Int) {
  require state.has_true_records()
  claim if state.readings.row(id)?.stage is some(:closed)
      and state.event_at(id, at) is some(:objected(number, person, clause, _, _)) {
    state.shows_end_of_objection(id, number, person, clause)
  }
}

// **Nobody is attested on an acknowledgment that they took back and didn't give again.**
pub proof fn attested_people_had_the_last_word(
  state: State,
  id: ReadingId,
  at: Int,
  person: Name,
  number: ClauseNumber,
) {
  require state.has_true_records()
  claim if state.event_at(id, at) is some(:attested(_, through))
      and through.has(person)
      and state.clause_of(id, number) is some(clause) {
    state.shows_lasting_acknowledgment(id, person, number, clause.version)
  }
}

proof fn changes_add_up(first: State, second: State, third: State) {
  about second.follows(first), third.follows(second)
  claim if second.follows(first) and third.follows(second) { third.follows(first) }
}

spec fn State.event_at(self, id: ReadingId, at: Int) -> Event? {
  @entries.row((id.0, id.1, at))?.event
}

pub spec fn State.text_of(self, id: ReadingId, number: ClauseNumber) -> Prose? {
  @texts.row((id.0, id.1, number))
}

pub spec fn State.clause_of(self, id: ReadingId, number: ClauseNumber) -> Clause? {
  @readings.row(id)?.deed.clauses.get(number)
}

// The reading that a code opens, and the person that it admits.
pub spec fn State.holder_of(self, code: CodeHash) -> (ReadingId, Name)? {
  if @invitations.row(code) is some(invitation) {
    (invitation.reading, invitation.person)
  } else {
    none
  }
}

pub spec fn State.differs_only_in_invitations(self, other: State) -> Bool {
  identical(self, State { ..other, invitations: @invitations })
}

// ## History

// No entry is altered or removed, and none is added once its reading has ended.
spec fn keeps_entries(before: State, after: State) -> Bool {
  opaque
  every key: EntryKey {
    if before.entries.row(key) is not none
        or before.readings.row((key.0, key.1))?.stage is some(:closed | :canceled) {
      identical(after.entries.row(key), before.entries.row(key))
    }
  }
}

// No reading is removed, or replaced by one that it couldn't have become.
spec fn keeps_readings(before: State, after: State) -> Bool {
  opaque
  every id: ReadingId {
    if before.readings.row(id) is some(was) {
      after.readings.row(id) is some(now) and reading.may_become(was, now)
    }
  }
}

// A text only changes along with its clause's version.
spec fn keeps_texts(before: State, after: State) -> Bool {
  opaque
  every id: ReadingId {
    every number: ClauseNumber {
      if before.clause_of(id, number) is some(was) {
        after.clause_of(id, number) is some(now)
          and now.version >= was.version
          and (now.version > was.version or after.text_of(id, number) == before.text_of(id, number))
      }
    }
  }
}

// ## Texts

spec fn State.has_true_texts(self) -> Bool {
  opaque
  @references_match_texts() and @versions_match_texts()
}

// Each clause has a text, and refers to just what that text does.
spec fn State.references_match_texts(self) -> Bool {
  every id: ReadingId {
    every number: ClauseNumber {
      if @clause_of(id, number) is some(clause) {
        @text_of(id, number) is some(text) and deed.are_references_in(text, clause.refers_to)
      }
    }
  }
}

// Whatever was read out as a version that's still current is the current text.
spec fn State.versions_match_texts(self) -> Bool {
  every key: EntryKey {
    if @entries.row(key)?.event is some(:read_out(number, version, _, text)) {
      @clause_of((key.0, key.1), number) is some(clause)
        and version <= clause.version
        and (version < clause.version or @text_of((key.0, key.1), number) == text)
    }
  }
}

// What was read out before a change is still true of the versions that are still current.
proof fn versions_still_match_texts(before: State, after: State) {
  require keeps_texts(before, after)
  require every key: EntryKey {
    if after.entries.row(key)?.event is some(:read_out(_, _, _, _)) {
      identical(after.entries.row(key), before.entries.row(key))
    }
  }

  claim if before.versions_match_texts() { after.versions_match_texts() }
}

// ## Amendments

pub spec fn State.is_read_at(self, id: ReadingId, number: ClauseNumber, at: Int) -> Bool {
  @event_at(id, at) is some(:read_out(clause, _, _, _)) and clause == number
}

pub spec fn State.is_amended_after(self, id: ReadingId, number: ClauseNumber, at: Int) -> Bool {
  any later: Int {
    later > at and @event_at(id, later) is some(:amended(clause, _)) and clause == number
  }
}

// The clause has been read out since it was added or last amended.
pub spec fn State.has_been_read(self, id: ReadingId, number: ClauseNumber) -> Bool {
  any at: Int {
    @is_read_at(id, number, at) and not @is_amended_after(id, number, at)
  }
}

// A reading can't open without parties, or lose one.
pub spec fn State.has_closed_with_parties(self, id: ReadingId) -> Bool {
  @readings.row(id) is some(saved) and saved.stage is :closed and not saved.parties.is_empty()
}

pub proof fn closed_deed_has_been_read(state: State, id: ReadingId, number: ClauseNumber) {
  require state.has_true_records(), state.has_true_amendments()
  claim if state.has_closed_with_parties(id) and state.clause_of(id, number) is not none {
    state.has_been_read(id, number)
  }

  if state.has_closed_with_parties(id)
      and state.readings.row(id) is some(closed)
      and state.clause_of(id, number) is some(clause) {
    prove reading.is_acknowledged_by_all(closed)
    prove every _, party in closed.parties {
      any _, seat in party.seats { reading.stands_for_every_clause(closed.deed, seat) }
    }

    prove any _, party in closed.parties {
      any _, seat in party.seats { seat.acknowledged.get(number) == clause.version }
    }

    prove any person: Name { state.shows_hearing(id, person, number, clause.version) }
  }
}

pub spec fn State.has_true_amendments(self) -> Bool {
  opaque
  @numbers_entries_in_order() and every id: ReadingId {
    every at: Int { @is_current_until_amended(id, at) }
  }
}

// A text that was read out is still its clause's, unless the record has a later amendment of that
// clause. In that case, its version is out of date.
spec fn State.is_current_until_amended(self, id: ReadingId, at: Int) -> Bool {
  if @event_at(id, at) is some(:read_out(number, version, _, text)) {
    @clause_of(id, number) is some(clause)
      and if @is_amended_after(id, number, at) {
        version < clause.version
      } else {
        version <= clause.version and @text_of(id, number) == text
      }
  }
}

// No clause has a new version or text, and whatever has been read out is current.
proof fn other_changes_keep_amendments_true(before: State, after: State) {
  require appends_entries(before, after)
  require every id: ReadingId {
    every number: ClauseNumber {
      if before.clause_of(id, number) is some(was) {
        after.clause_of(id, number)?.version == was.version
          and after.text_of(id, number) == before.text_of(id, number)
      }
    }
  }

  require every id: ReadingId {
    every at: Int {
      identical(after.event_at(id, at), before.event_at(id, at))
        or (before.event_at(id, at) is none and match after.event_at(id, at) {
          some(:read_out(number, version, _, text)) =>
            before.clause_of(id, number)?.version == version and before.text_of(id, number) == text
          some(:amended(number, _)) => before.clause_of(id, number) is none
          else => true
        })
    }
  }

  claim if before.has_true_amendments() { after.has_true_amendments() }
}

proof fn amending_keeps_amendments_true(
  before: State,
  after: State,
  id: ReadingId,
  number: ClauseNumber,
  events: [Event],
) {
  require events is [:amended(amended, _)] and amended == number
  require has_recorded(before, after, id, events), keeps_texts(before, after)
  require after.clause_of(id, number)?.version != before.clause_of(id, number)?.version
  require after.texts.differs_only_at(before.texts, (id.0, id.1, number))
  claim if before.has_true_amendments() { after.has_true_amendments() }
}

// ## Records

pub spec fn State.has_true_records(self) -> Bool {
  opaque
  @records_show_readings()
    and @readings_bear_out_endings()
    and @keeps_track_of_objections()
    and @numbers_entries_in_order()
    and @counts_nothing_taken_back()
}

spec fn State.records_show_readings(self) -> Bool {
  every id: ReadingId {
    if @readings.row(id) is some(saved) { @record_shows(id, saved) }
  }
}

// Each hearing, each acknowledgment and the closing has its entry.
spec fn State.record_shows(self, id: ReadingId, saved: Reading) -> Bool {
  opaque
  (every attendee, presence in saved.present {
    every number, version in presence.heard {
      if attendee is :person(person) { @shows_hearing(id, person, number, version) }
    }
  })
    and (every _, party in saved.parties {
      every person, seat in party.seats {
        every number, version in seat.acknowledged {
          @shows_hearing(id, person, number, version)
            and @shows_acknowledgment(id, person, number, version)
        }
      }
    })
    and (if saved.stage is :closed {
      reading.is_acknowledged_by_all(saved)
        and saved.objections.is_empty()
        and any at: Int { @event_at(id, at) is some(:closed) }
    })
}

spec fn State.shows_hearing(
  self,
  id: ReadingId,
  person: Name,
  number: ClauseNumber,
  version: Version,
) -> Bool {
  any at: Int {
    @event_at(id, at) is some(event) and account.is_reading_to(event, person, number, version)
  }
}

spec fn State.shows_acknowledgment(
  self,
  id: ReadingId,
  person: Name,
  number: ClauseNumber,
  version: Version,
) -> Bool {
  any at: Int {
    @event_at(id, at) == Event.acknowledged(person, number, version)
  }
}

// What a record says of the closing stays true of its reading.
spec fn State.readings_bear_out_endings(self) -> Bool {
  every key: EntryKey {
    if @entries.row(key)?.event is some(event) and event is :closed | :attested(_, _) {
      @readings.row((key.0, key.1)) is some(saved)
        and saved.stage is :closed
        and (if event is :attested(name, through) {
          reading.are_acknowledgers(saved, name, through)
        })
    }
  }
}

// Each objection on record still stands, or its end is on record too.
spec fn State.keeps_track_of_objections(self) -> Bool {
  every key: EntryKey {
    if @entries.row(key)?.event is some(:objected(number, person, clause, _, _)) {
      @readings.row((key.0, key.1)) is some(saved)
        and (reading.objection_of(saved, person, clause) == number
          or @shows_end_of_objection((key.0, key.1), number, person, clause))
    }
  }
}

spec fn State.shows_end_of_objection(
  self,
  id: ReadingId,
  number: ObjectionNumber,
  person: Name,
  clause: ClauseNumber,
) -> Bool {
  (any at: Int {
    @event_at(id, at) is some(:overruled(ruled, _)) and ruled == number
  })
    or ((any at: Int { @event_at(id, at) == Event.withdrawn(number) }) and any at: Int {
      @event_at(id, at) is some(:acknowledged(who, which, _)) and who == person and which == clause
    })
}

// No entry has a number past its record's size, so a new one comes after all the others.
spec fn State.numbers_entries_in_order(self) -> Bool {
  opaque
  every key: EntryKey {
    if @entries.row(key) is not none { key.2 <= @entries.count_in(:under((key.0, key.1))) }
  }
}

spec fn State.counts_nothing_taken_back(self) -> Bool {
  every id: ReadingId {
    if @readings.row(id) is some(saved) { @record_upholds(id, saved) }
  }
}

spec fn State.record_upholds(self, id: ReadingId, saved: Reading) -> Bool {
  every _, party in saved.parties {
    every person, seat in party.seats {
      every number, version in seat.acknowledged {
        @shows_lasting_acknowledgment(id, person, number, version)
      }
    }
  }
}

// The acknowledgment is on record, after any objection of that person's to that clause.
spec fn State.shows_lasting_acknowledgment(
  self,
  id: ReadingId,
  person: Name,
  number: ClauseNumber,
  version: Version,
) -> Bool {
  opaque
  any at: Int {
    @event_at(id, at) == Event.acknowledged(person, number, version) and every other: Int {
      if @event_at(id, other) is some(event) and is_objection_by(event, person, number) {
        other < at
      }
    }
  }
}

spec fn is_objection_by(event: Event, person: Name, number: ClauseNumber) -> Bool {
  event is :objected(_, who, clause, _, _) and who == person and clause == number
}

proof fn longer_records_show_as_much(before: State, after: State) {
  require keeps_entries(before, after), before.has_true_records()
  claim every id: ReadingId {
    if before.readings.row(id) is some(saved) { after.record_shows(id, saved) }
  }

  prove every id: ReadingId {
    every at: Int {
      if before.event_at(id, at) is not none {
        identical(after.event_at(id, at), before.event_at(id, at))
      }
    }
  }
}

proof fn saving_keeps_records_true(
  before: State,
  after: State,
  id: ReadingId,
  was: Reading,
  now: Reading,
  events: [Event],
) {
  require identical(before.readings.row(id), some(was)), account.is_true(was, now, events)
  require has_saved(before, after, id, now, events), before.has_true_records()
  claim after.has_true_records()

  longer_records_show_as_much(before, after)
  prove after.record_shows(id, was)
  prove after.record_shows(id, now)
  prove after.records_show_readings()
  prove after.readings_bear_out_endings()
  prove after.keeps_track_of_objections()
  saving_counts_nothing_taken_back(before, after, id, was, now, events)
}

proof fn saving_counts_nothing_taken_back(
  before: State,
  after: State,
  id: ReadingId,
  was: Reading,
  now: Reading,
  events: [Event],
) {
  require identical(before.readings.row(id), some(was)), account.is_true(was, now, events)
  require has_saved(before, after, id, now, events)
  require before.numbers_entries_in_order(), before.counts_nothing_taken_back()
  claim after.counts_nothing_taken_back()

  prove every name, party in now.parties {
    every person, seat in party.seats {
      every number, version in seat.acknowledged {
        after.shows_lasting_acknowledgment(id, person, number, version)
      }
    }
  } by {
    prove reading.acknowledgment(now, name, person, number) == version
    prove every event in events { not is_objection_by(event, person, number) }
    acknowledgment_lasts(before, after, id, person, number, version)
  }

  other_records_uphold_as_much(before, after, id)
}

// Unless its author has just objected, a lasting acknowledgment still lasts, and so does a new one.
proof fn acknowledgment_lasts(
  before: State,
  after: State,
  id: ReadingId,
  person: Name,
  number: ClauseNumber,
  version: Version,
) {
  require before.numbers_entries_in_order(), appends_entries(before, after)
  require every at: Int {
    identical(after.event_at(id, at), before.event_at(id, at))
      or (before.event_at(id, at) is none
        and after.event_at(id, at) is some(event)
        and not is_objection_by(event, person, number))
  }

  require before.shows_lasting_acknowledgment(id, person, number, version) or any at: Int {
    before.event_at(id, at) is none
      and after.event_at(id, at) == Event.acknowledged(person, number, version)
  }

  claim after.shows_lasting_acknowledgment(id, person, number, version)
}

proof fn other_records_uphold_as_much(before: State, after: State, changed: ReadingId) {
  require before.counts_nothing_taken_back()
  require every id: ReadingId {
    every at: Int {
      id == changed or identical(after.event_at(id, at), before.event_at(id, at))
    }
  }

  claim every id: ReadingId {
    if id != changed and before.readings.row(id) is some(saved) { after.record_upholds(id, saved) }
  }
}

// ## Privacy

// The two have the same row for one reading, and for its notary, the same texts.
pub spec fn State.looks_the_same(self, other: State, id: ReadingId, viewer: Attendee) -> Bool {
  identical(@readings.row(id), other.readings.row(id))
    and (viewer is not :notary
      or every number: ClauseNumber { @text_of(id, number) == other.text_of(id, number) })
}

pub spec fn State.has_same_invitations(self, other: State) -> Bool {
  identical(@invitations, other.invitations)
}

// ## What `State.save` does

spec fn has_saved(
  before: State,
  after: State,
  id: ReadingId,
  reading: Reading,
  events: [Event],
) -> Bool {
  opaque
  identical(after.readings.row(id), some(reading))
    and (every other: ReadingId {
      other == id or identical(after.readings.row(other), before.readings.row(other))
    })
    and has_recorded(before, after, id, events)
}

spec fn appends_entries(before: State, after: State) -> Bool {
  opaque
  if before.numbers_entries_in_order() {
    after.numbers_entries_in_order() and every key: EntryKey {
      if before.entries.row(key) is none and after.entries.row(key) is not none {
        every at: Int {
          if before.entries.row((key.0, key.1, at)) is not none { at < key.2 }
        }
      }
    }
  }
}

// The record has each of the events, and gains nothing else but pauses and their ends.
spec fn has_recorded(before: State, after: State, id: ReadingId, events: [Event]) -> Bool {
  (every event in events {
    any at: Int {
      identical(after.event_at(id, at), some(event)) and before.event_at(id, at) is none
    }
  })
    and appends_entries(before, after)
    and every key: EntryKey {
      identical(after.entries.row(key), before.entries.row(key))
        or (before.entries.row(key) is none
          and (key.0, key.1) == id
          and after.entries.row(key) is some(entry)
          and any event in events {
            identical(entry.event, event) or entry.event is :paused(_) | :resumed
          })
    }
}
