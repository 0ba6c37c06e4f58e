// What's proved of the saved tables, for every change that the relay can make. None of this runs.
part of state

// All that `State.rules` asks a change to prove.
pub spec fn State.follows(self, before: State) -> Bool {
  opaque
  keeps_entries(before, self) and keeps_readings(before, self)
}

proof fn changes_add_up(first: State, second: State, third: State) {
  about second.follows(first), third.follows(second)
  claim if second.follows(first) and third.follows(second) { third.follows(first) }
}

spec fn State.event_at(self, id: ReadingId, at: Int) -> Event? {
  @entries.row((id.0, id.1, at))?.event
}

// ## History

// No entry is altered or removed, and none is added once its reading has ended.
spec fn keeps_entries(before: State, after: State) -> Bool {
  every key: EntryKey {
    if before.entries.row(key) is not none
        or before.readings.row((key.0, key.1))?.stage is some(:closed | :canceled) {
      identical(after.entries.row(key), before.entries.row(key))
    }
  }
}

// No reading is removed, or replaced by one that it couldn't have become.
spec fn keeps_readings(before: State, after: State) -> Bool {
  every id: ReadingId {
    if before.readings.row(id) is some(was) {
      after.readings.row(id) is some(now) and reading.may_become(was, now)
    }
  }
}

// ## What `State.save` does

spec fn has_saved(
  before: State,
  after: State,
  id: ReadingId,
  reading: Reading,
  events: [Event],
) -> Bool {
  identical(after.readings.row(id), some(reading))
    and (every other: ReadingId {
      other == id or identical(after.readings.row(other), before.readings.row(other))
    })
    and has_recorded(before, after, id, events)
}

// The record has each of the events, and gains nothing else but pauses and their ends.
spec fn has_recorded(before: State, after: State, id: ReadingId, events: [Event]) -> Bool {
  (every event in events {
    any at: Int { identical(after.event_at(id, at), some(event)) }
  })
    and every key: EntryKey {
      identical(after.entries.row(key), before.entries.row(key))
        or (before.entries.row(key) is none
          and (key.0, key.1) == id
          and after.entries.row(key) is some(entry)
          and any event in events {
            identical(entry.event, event) or entry.event is :paused(_) | :resumed
          })
    }
}
