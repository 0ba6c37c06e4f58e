// Brings connections into a reading, and takes them out.
import ./invitations { CodeHash }
import ./reading { Attendee, ConnectionKey }
import ./record { LeaveReason }
import ./state { ReadingId, State }

// What lets a connection in: the sign-in of the reading's notary, or an invitation code.
pub type Pass = notary(ReadingId) | code(CodeHash)

// One connection's attendance at one reading.
pub data Session { reading: ReadingId, attendee: Attendee, key: ConnectionKey }

pub data Departure { session: Session, reason: LeaveReason, at: Moment }

pub fn session_for(state: State, pass: Pass, key: ConnectionKey) -> Session {
  match pass {
    :notary(reading) => Session { reading, attendee: :notary, key }
    :code(hash) => {
      invitation = state.invitation(hash)
      Session { reading: invitation.reading, attendee: :person(invitation.person), key }
    }
  }
}

// Returns how many entries came before the arrival's own.
pub fn arrive(edit state: State, pass: Pass, key: ConnectionKey, now: Moment) -> Int {
  claim if succeeds { state.follows(old state) }

  Session { reading: id, attendee, .. } = session_for(state, pass, key)

  // Once a reading has ended, one only comes to see its record.
  if state.reading(id).has_ended() { return state.record_size(id) }
  if pass is :code(hash) { state.count_join(hash) }

  // An earlier connection gives way, since it may be a dead one that hasn't timed out yet.
  state.update(id, now, (reading, events) => {
    if reading.leave(attendee) { events.push(:left(attendee, :replaced)) }
  })

  before = state.record_size(id)
  state.update(id, now, (reading, events) => {
    reading.join(attendee, key)
    events.push(:joined(attendee))
  })

  before
}

// This does nothing if the session has already left, or never got in.
pub fn depart(edit state: State, departure: Departure) {
  claim state.follows(old state)

  Session { reading: id, attendee, key } = departure.session
  if not state.is_attended_on(id, attendee, key) { return }
  state.update(id, departure.at, (reading, events) => {
    if reading.leave(attendee) { events.push(:left(attendee, departure.reason)) }
  }) catch refusal {
    panic("a departure was refused: {refusal.name}")
  }
}

pub fn all_sessions(state: State) -> List<Session> {
  var sessions = List<Session>()
  for row in state.readings.all() {
    for attendee, presence in row.value().present {
      sessions.push(Session { reading: row.key(), attendee, key: presence.key })
    }
  }

  sessions
}
