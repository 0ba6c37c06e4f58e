// The saved tables, and the rules that every change to them has to follow.
import server/saved_state
import server/store
import ./reading { Reading }
import ./refusal { Refusal }
import ./words { Title }

const max_readings_per_notary = 10_000

// A notary's name and a number. Each numbers her readings from 1, so she can't name another's.
pub type ReadingId = (Text, Int)

pub type State { readings: store.Table<ReadingId, Reading> = store.Table() }

pub State is store.Tables

pub const database = saved_state.Database<State>.new()

pub State is saved_state.Stored {
  fn rules(_before: State, _after: State, edit _tx: saved_state.Tx) {}
}

pub fn State.add_reading(edit self, notary: Str, title: Title) -> ReadingId {
  count = @readings.count_under(notary)
  if count >= max_readings_per_notary { fail Refusal.full }
  id: ReadingId = (notary, count + 1)
  @readings.insert(id, Reading(title))
  id
}

pub fn State.readings_of(self, notary: Str) -> store.Iter<ReadingId, Reading> {
  @readings.all().under(notary)
}
