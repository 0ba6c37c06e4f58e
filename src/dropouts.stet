// Tracks the connections that have ended while the store still counts them as present.
//
// A dropout can't be refused, but saving it can fail, as when the disk is full. So it's first noted
// in memory. A background task saves it, and until that works, every change to its reading begins
// by applying it. So a request that comes after a dropout is never judged as if it hadn't happened.
import tasks
import server/listener
import server/rules
import ./attendance { Departure, Session }
import ./reading { ConnectionKey }
import ./record { LeaveReason }
import ./state { database, ReadingId, State }

const retry_delay = 1s
const dropout_noted = tasks.Notify.new()

pub shared port Dropouts = Unsaved { add, forget, all, of_reading, is_empty }

pub type Unsaved { departures: Map<ConnectionKey, Departure> = Map() }

pub fn new() -> Unsaved { Unsaved {} }

pub fn Unsaved.add(edit self, take departure: Departure) {
  key = departure.session.key
  @departures[key] = departure
  dropout_noted.wake_all()
}

pub fn Unsaved.forget(edit self, saved: [Departure]) {
  for departure in saved { @departures.swap_remove(departure.session.key) }
}

pub fn Unsaved.all(self) -> List<Departure> { @departures.values() }

pub fn Unsaved.of_reading(self, id: ReadingId) -> List<Departure> {
  @departures.filter_map((_, it) => if it.session.reading == id { it } else { none })
}

pub fn Unsaved.is_empty(self) -> Bool { @departures.is_empty() }

// However a connection ends, even in a panic, its Tracked is dropped, and that notes the dropout.
pub unique type Tracked { pub readonly session: Session } cleanup note_end(session)

pub fn track(take session: Session) -> Tracked { Tracked { session } }

pub fn note_end(session: Session) {
  note(session, if listener.is_draining() { :restart } else { :disconnected })
}

fn note(session: Session, reason: LeaveReason) {
  Dropouts.add(Departure { session, reason, at: Clock.now() })
}

// Call this at startup, since no connection outlives the process.
pub fn note_restart() {
  for session in attendance.all_sessions(database.state()) { note(session, :restart) }
}

// Makes a change to a reading, from which everyone who has dropped out is already gone.
pub fn change<T: Copy + Owned, E: Copy + Owned>(
  id: ReadingId,
  act: pure fn(edit State, Moment) -> T fails E uses nothing,
) -> T {
  departures = Dropouts.of_reading(id)
  database.change(rules.no_caller(), (state, tx) => {
    apply(edit state, id, departures, tx.now)
    act(edit state, tx.now)
  })
}

fn apply(edit state: State, id: ReadingId, departures: [Departure], now: Moment) {
  require departures.all(it => it.session.reading == id)
  claim state.follows(old state)
  claim before State.entry(_, read, _) { read == id }

  for departure in departures.sorted_by(it => it.at) {
    at = time_for_record(state, departure, now)
    attendance.depart(edit state, Departure { ..departure, at })
  }
}

// A departure's time is read outside any change, so it has to be fitted among the other entries',
// which are in order and in whole milliseconds.
fn time_for_record(state: State, departure: Departure, now: Moment) -> Moment {
  noted = Moment.from_ms(departure.at.ms())
  earliest = state.time_of_last_entry(departure.session.reading) else noted
  min(max(noted, earliest), now)
}

pub fn save_until_canceled() {
  while dropout_noted.wait_until(forever, () => not Dropouts.is_empty()) {
    save() catch e {
      Log.line("can't save a dropout yet: {e}")
      if tasks.sleep(retry_delay) is not :woke { return }
    }
  }
}

// Each reading has a change of its own, so that a restart doesn't need one huge change.
fn save() {
  for id, departures in Dropouts.all().group_by(it => it.session.reading) {
    database.change(rules.no_caller(), (state, tx) => {
      tx.allow_when_full()
      apply(edit state, id, departures, tx.now)
    })

    Dropouts.forget(departures)
  }
}
