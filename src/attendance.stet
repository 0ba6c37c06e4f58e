// Brings connections into a reading, and takes them out.
import ./invitations { CodeHash }
import ./reading { Attendee, ConnectionKey }
import ./record { LeaveReason }
import ./state { ReadingId, State }

// What lets a connection in: the sign-in of the reading's notary, or an invitation code.
pub type Pass = notary(ReadingId) | code(CodeHash)

// One connection's attendance at one reading.
pub data Session { reading: ReadingId, attendee: Attendee, key: ConnectionKey }

pub data Departure { session: Session, reason: LeaveReason, at: Moment }

// A sign-in only admits the notary, and a code only its holder, to the reading that it's for.
spec fn admits(state: State, pass: Pass, id: ReadingId, attendee: Attendee) -> Bool {
  match pass {
    :notary(chaired) => id == chaired and attendee is :notary
    :code(hash) => attendee is :person(person) and state.holder_of(hash) == (id, person)
  }
}

pub fn session_for(state: State, pass: Pass, key: ConnectionKey) -> Session {
  claim succeeds == (pass is not :code(hash) or state.holder_of(hash) is not none)
  claim if succeeds {
    admits(state, pass, result.reading, result.attendee) and result.key == key
  }

  match pass {
    :notary(reading) => Session { reading, attendee: :notary, key }
    :code(hash) => {
      invitation = state.invitation(hash)
      Session { reading: invitation.reading, attendee: :person(invitation.person), key }
    }
  }
}

// Returns how many entries came before the arrival's own.
pub fn arrive(edit state: State, pass: Pass, key: ConnectionKey, now: Moment) -> Int {
  claim if succeeds { state.follows(old state) }
  claim before State.save(_, changed, _, _, events) {
    every event in events {
      event is :joined(who) | :left(who, :replaced) and admits(old state, pass, changed, who)
    }
  }

  Session { reading: id, attendee, .. } = session_for(state, pass, key)

  // Once a reading has ended, one only comes to see its record.
  if state.reading(id).has_ended() { return state.record_size(id) }
  if attendee is :person(person) { state.use_quota(id, person, :joins) }

  // An earlier connection gives way, since it may be a dead one that hasn't timed out yet.
  state.update(id, now, (reading, events) => {
    if reading.leave(attendee) { events.push(:left(attendee, :replaced)) }
  })

  before = state.record_size(id)
  state.update(id, now, (reading, events) => {
    reading.join(attendee, key)
    events.push(:joined(attendee))
  })

  before
}

// This does nothing if the session has already left, or never got in.
pub fn depart(edit state: State, departure: Departure) {
  claim state.follows(old state)
  claim before State.save(_, changed, _, _, events) {
    changed == departure.session.reading
      and every event in events { event == :left(departure.session.attendee, departure.reason) }
  }

  // A dropout always takes effect, unless the reading has ended.
  claim if state.readings.row(departure.session.reading) is some(saved) and not saved.has_ended() {
    saved.present.get(departure.session.attendee)?.key != departure.session.key
  }

  Session { reading: id, attendee, key } = departure.session
  if not state.is_attended_on(id, attendee, key) { return }
  state.update(id, departure.at, (reading, events) => {
    if reading.leave(attendee) { events.push(:left(attendee, departure.reason)) }
  }) catch refusal {
    panic("a departure was refused: {refusal.word}")
  }
}

pub fn all_sessions(state: State) -> List<Session> {
  var sessions = List<Session>()
  for row in state.readings.all() {
    for attendee, presence in row.value().present {
      sessions.push(Session { reading: row.key(), attendee, key: presence.key })
    }
  }

  sessions
}
