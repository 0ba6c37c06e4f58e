// Brings connections into a reading.
import ./reading { Attendee, ConnectionKey }
import ./state { ReadingId, State }

// One connection's attendance at one reading.
pub data Session { reading: ReadingId, attendee: Attendee, key: ConnectionKey }

// Returns how many entries came before the arrival's own. An earlier connection of the same
// attendee gives way, since it may be a dead one that hasn't timed out yet.
pub fn arrive(edit state: State, session: Session, now: Moment) -> Int {
  Session { reading: id, attendee, key } = session
  state.update(id, now, (reading, events) => {
    if reading.leave(attendee) { events.push(:left(attendee, :replaced)) }
  })

  before = state.record_size(id)
  state.update(id, now, (reading, events) => {
    reading.join(attendee, key)
    events.push(:joined(attendee))
  })

  before
}
