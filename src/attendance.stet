// Brings connections into a reading, and takes them out.
import ./reading { Attendee, ConnectionKey }
import ./record { LeaveReason }
import ./state { ReadingId, State }

// One connection's attendance at one reading.
pub data Session { reading: ReadingId, attendee: Attendee, key: ConnectionKey }

pub data Departure { session: Session, reason: LeaveReason, at: Moment }

// Returns how many entries came before the arrival's own. An earlier connection of the same
// attendee gives way, since it may be a dead one that hasn't timed out yet.
pub fn arrive(edit state: State, session: Session, now: Moment) -> Int {
  Session { reading: id, attendee, key } = session
  state.update(id, now, (reading, events) => {
    if reading.leave(attendee) { events.push(:left(attendee, :replaced)) }
  })

  before = state.record_size(id)
  state.update(id, now, (reading, events) => {
    reading.join(attendee, key)
    events.push(:joined(attendee))
  })

  before
}

// This does nothing if the session has already left, or never got in.
pub fn depart(edit state: State, departure: Departure) {
  Session { reading: id, attendee, key } = departure.session
  if not state.is_attended_on(id, attendee, key) { return }
  state.update(id, departure.at, (reading, events) => {
    if reading.leave(attendee) { events.push(:left(attendee, departure.reason)) }
  }) catch refusal {
    panic("a departure was refused: {refusal.name}")
  }
}

pub fn all_sessions(state: State) -> List<Session> {
  var sessions = List<Session>()
  for row in state.readings.all() {
    for attendee, presence in row.value().present {
      sessions.push(Session { reading: row.key(), attendee, key: presence.key })
    }
  }

  sessions
}
