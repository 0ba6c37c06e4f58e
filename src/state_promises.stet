// What's proved of the saved tables, for every change that the relay can make. None of this runs.
part of state

// All that `State.rules` asks a change to prove.
pub spec fn State.follows(self, before: State) -> Bool {
  opaque
  keeps_entries(before, self)
    and keeps_readings(before, self)
    and (if before.has_true_texts() { @has_true_texts() })
}

// So what a change keeps true is true of every state that the relay has saved.
pub proof fn new_state_is_valid() { claim State {}.has_true_texts() }

proof fn changes_add_up(first: State, second: State, third: State) {
  about second.follows(first), third.follows(second)
  claim if second.follows(first) and third.follows(second) { third.follows(first) }
}

spec fn State.event_at(self, id: ReadingId, at: Int) -> Event? {
  @entries.row((id.0, id.1, at))?.event
}

spec fn State.text_of(self, id: ReadingId, number: ClauseNumber) -> Prose? {
  @texts.row((id.0, id.1, number))
}

spec fn State.clause_of(self, id: ReadingId, number: ClauseNumber) -> Clause? {
  @readings.row(id)?.deed.clauses.get(number)
}

// ## History

// No entry is altered or removed, and none is added once its reading has ended.
spec fn keeps_entries(before: State, after: State) -> Bool {
  opaque
  every key: EntryKey {
    if before.entries.row(key) is not none
        or before.readings.row((key.0, key.1))?.stage is some(:closed | :canceled) {
      identical(after.entries.row(key), before.entries.row(key))
    }
  }
}

// No reading is removed, or replaced by one that it couldn't have become.
spec fn keeps_readings(before: State, after: State) -> Bool {
  opaque
  every id: ReadingId {
    if before.readings.row(id) is some(was) {
      after.readings.row(id) is some(now) and reading.may_become(was, now)
    }
  }
}

// ## Texts

spec fn State.has_true_texts(self) -> Bool {
  opaque
  @references_match_texts() and @versions_match_texts()
}

// Each clause has a text, and refers to just what that text does.
spec fn State.references_match_texts(self) -> Bool {
  every id: ReadingId {
    every number: ClauseNumber {
      if @clause_of(id, number) is some(clause) {
        @text_of(id, number) is some(text) and deed.are_references_in(text, clause.refers_to)
      }
    }
  }
}

// Whatever was read out as a version that's still current is the current text.
spec fn State.versions_match_texts(self) -> Bool {
  every key: EntryKey {
    if @entries.row(key)?.event is some(:read_out(number, version, _, text)) {
      @clause_of((key.0, key.1), number) is some(clause)
        and version <= clause.version
        and (version < clause.version or @text_of((key.0, key.1), number) == text)
    }
  }
}

// ## What `State.save` does

spec fn has_saved(
  before: State,
  after: State,
  id: ReadingId,
  reading: Reading,
  events: [Event],
) -> Bool {
  opaque
  identical(after.readings.row(id), some(reading))
    and (every other: ReadingId {
      other == id or identical(after.readings.row(other), before.readings.row(other))
    })
    and has_recorded(before, after, id, events)
}

// The record has each of the events, and gains nothing else but pauses and their ends.
spec fn has_recorded(before: State, after: State, id: ReadingId, events: [Event]) -> Bool {
  (every event in events {
    any at: Int { identical(after.event_at(id, at), some(event)) }
  })
    and every key: EntryKey {
      identical(after.entries.row(key), before.entries.row(key))
        or (before.entries.row(key) is none
          and (key.0, key.1) == id
          and after.entries.row(key) is some(entry)
          and any event in events {
            identical(entry.event, event) or entry.event is :paused(_) | :resumed
          })
    }
}
