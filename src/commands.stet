// The commands that change a reading or its codes. Each edits a draft of the State, which is
// discarded if the command is refused.
import ./account
import ./attendance { Session }
import ./deed { ClauseNumber, Version }
import ./invitations { CodeHash }
import ./mandate
import ./objection { Objection, ObjectionNumber }
import ./protocol { CallerCommand, Command, NotaryCommand }
import ./reading { Reading, seat_of }
import ./record { Event }
import ./refusal { Refusal }
import ./state { Invitation, ReadingId, State }
import ./words { Name, Prose }

// Returns the reply. `spare_code` is a new invitation code, in case the command needs one.
pub fn run(
  edit state: State,
  session: Session,
  command: Command,
  spare_code: Str,
  now: Moment,
) -> Text {
  claim if succeeds { state.follows(old state) }

  // **Only she conducts it.** A command changes only its sender's reading, and only as it asks.
  claim before State.save(_, changed, _, _, events) {
    changed == session.reading
      and every event in events { mandate.covers(session.attendee, command, event) }
  }

  claim before State.add_clause(_, _, number, text, _) { command == :notary(:clause(number, text)) }
  claim before State.amend(_, _, number, text, _) { command == :notary(:amend(number, text)) }

  // A connection that has been replaced or put out can do nothing.
  claim if succeeds {
    (old state).readings.row(session.reading)?.present.get(session.attendee)?.key == session.key
  }

  // Only she hands out a code, and it's for her reading and the person that she names.
  claim before State.add_invitation(_, hash, invitation) {
    hash == invitations.hash(spare_code)
      and invitation.reading == session.reading
      and session.attendee is :notary
      and mandate.invites(command, invitation.person)
  }

  // No code is added after the end, so a revocation is final.
  claim before State.add_invitation(_, _, invitation) {
    (old state).readings.row(invitation.reading)?.stage is some(:draft | :open)
  }

  // It looks up no other reading.
  claim before State.reading(_, found) { found == session.reading }

  // The reply has nothing but a new objection's number, or a new code, which only she gets.
  claim if succeeds {
    if command is :caller(:object(_, _)) {
      state.readings.row(session.reading) is some(saved) and result == "OK {saved.objections_made}"
    } else {
      result == "OK" or (result == "OK {spare_code}" and session.attendee is :notary)
    }
  }

  // Someone who is dismissed or replaced loses their code, and nobody else does.
  claim before State.revoke_invitation(_, revoked, person) {
    revoked == session.reading
      and command is :notary(:dismiss(leaver) | :substitute(leaver, _))
      and leaver == person
  }

  claim if succeeds and command is :notary(:dismiss(leaver) | :substitute(leaver, _)) {
    State.revoke_invitation(id: session.reading, person: leaver) returned _
  }

  id = session.reading
  state.reading(id).check_not_ended()
  if not state.is_attended_on(id, session.attendee, session.key) { fail Refusal.gone }
  match (session.attendee, command) {
    (:notary, :notary(order)) => run_for_notary(edit state, id, order, spare_code, now)
    (:person(person), :caller(request)) => run_for_caller(edit state, id, person, request, now)
    (:notary, :caller(_)) | (:person(_), :notary(_)) => fail Refusal.forbidden
  }
}

fn run_for_caller(
  edit state: State,
  id: ReadingId,
  person: Name,
  command: CallerCommand,
  now: Moment,
) -> Text {
  claim if succeeds { state.follows(old state) }

  match command {
    :acknowledge(number, version) => state.update(id, now, (reading, events) => {
      events = acknowledge(edit reading, person, number, version)
      "OK"
    })
    :ask(question) => {
      state.update(id, now, (reading, events) => {
        reading.check_in_session()
        events.push(:asked(person, question))
      })

      state.use_quota(id, person, :questions)
      "OK"
    }
    :object(clause, reason) => {
      number = state.update(id, now, (reading, events) => {
        events = object(edit reading, person, clause, reason)
        reading.objections_made
      })

      state.use_quota(id, person, :objections)
      "OK {number}"
    }
  }
}

fn run_for_notary(
  edit state: State,
  id: ReadingId,
  command: NotaryCommand,
  spare_code: Str,
  now: Moment,
) -> Text {
  claim if succeeds { state.follows(old state) }

  match command {
    :party(name, side, rule) => state.update(id, now, (reading, events) => {
      reading.add_party(name, side, rule)
      events.push(:party(name, side, rule))
      "OK"
    })
    :invite(person, party, role) => {
      appoint(edit state, id, person, [(party, role)], now)
      offer_code(edit state, id, person, spare_code)
    }
    :dismiss(person) => {
      dismiss(edit state, id, person, now)
      "OK"
    }
    :substitute(leaver, newcomer) => {
      substitute(edit state, id, leaver, newcomer, now)
      offer_code(edit state, id, newcomer, spare_code)
    }
    :clause(number, text) => {
      state.add_clause(id, number, text, now)
      "OK"
    }
    :amend(number, text) => {
      state.amend(id, number, text, now)
      "OK"
    }
    :start => state.update(id, now, (reading, events) => {
      reading.start()
      events.push(:started)
      "OK"
    })
    :read_out(number) => {
      state.read_out(id, number, now)
      "OK"
    }
    :answer(answer) => state.update(id, now, (reading, events) => {
      reading.check_in_session()
      events.push(:answered(answer))
      "OK"
    })
    :overrule(number, ruling) => state.update(id, now, (reading, events) => {
      events = overrule(edit reading, number, ruling)
      "OK"
    })
    :close => state.update(id, now, (reading, events) => {
      events = close(edit reading)
      "OK"
    })
    :cancel => state.update(id, now, (reading, events) => {
      reading.cancel()
      events.push(:canceled)
      "OK"
    })
  }
}

fn acknowledge(
  edit reading: Reading,
  person: Name,
  number: ClauseNumber,
  version: Version,
) -> List<Event> {
  claim if succeeds { account.is_true(old reading, reading, result) }
  claim identical(reading.deed, old reading.deed)

  spec before = reading
  objection = reading.objections.get(Objection { person, clause: number })
  if not reading.acknowledge(person, number, version) { return [] }
  var events: List<Event> = [:acknowledged(person, number, version)]
  if objection is some(withdrawn) { events.push(:withdrawn(withdrawn)) }
  prove every name: Name { account.supersedes(events[0], name, person, number) }
  prove every name, party in reading.parties {
    every who, seat in party.seats { identical(seat_of(reading, name, who), some(seat)) }
  }

  prove every name, party in before.parties {
    every who, seat in party.seats { identical(seat_of(before, name, who), some(seat)) }
  }

  events
}

fn object(
  edit reading: Reading,
  person: Name,
  clause: ClauseNumber,
  reason: Prose?,
) -> List<Event> {
  claim if succeeds { account.is_true(old reading, reading, result) }
  claim identical(reading.deed, old reading.deed)

  if reason is not none { reading.check_in_session() }
  number = reading.object(person, clause)
  [:objected(number, person, clause, reading.deed.clauses[clause].version, reason)]
}

fn overrule(edit reading: Reading, number: ObjectionNumber, ruling: Prose) -> List<Event> {
  claim if succeeds { account.is_true(old reading, reading, result) }
  claim identical(reading.deed, old reading.deed)

  reading.overrule(number)
  [:overruled(number, ruling)]
}

fn close(edit reading: Reading) -> List<Event> {
  claim if succeeds { account.is_true(old reading, reading, result) }
  claim identical(reading.deed, old reading.deed)
  claim if succeeds {
    every event in result { event is :attested(_, _) | :closed }
  }

  reading.close()
  attestations(reading) + [:closed]
}

// Refuses a closing that has to wait for any of these codes. A code ends with its holder's seats,
// and so does the wait, even if they're invited again.
pub fn check_nobody_is_awaited(state: State, awaited: [CodeHash]) {
  claim succeeds == every code in awaited { state.holder_of(code) is none }

  var callers = List<Text>()
  for code in awaited {
    invitation = state.invitation(code) catch :denied { continue }
    callers.push_unique(invitation.person)
  }

  if not callers.is_empty() { fail Refusal.waiting(callers.sorted()) }
}

// Says through whom each party has acknowledged the deed.
fn attestations(closed: Reading) -> List<Event> {
  claim every event in result {
    event is :attested(name, through) and reading.are_acknowledgers(closed, name, through)
  }

  claim every name, _ in closed.parties {
    any event in result { event is :attested(party, _) and party == name }
  }

  closed.parties.map((name, _) => :attested(name, closed.acknowledgers(name)))
}

// Each seat is a party and a role.
fn appoint(edit state: State, id: ReadingId, person: Name, seats: [(Name, Name)], now: Moment) {
  claim if succeeds { state.follows(old state) }

  state.update(id, now, (reading, events) => { events = give_seats(edit reading, person, seats) })
}

fn give_seats(edit reading: Reading, person: Name, seats: [(Name, Name)]) -> List<Event> {
  claim if succeeds { account.is_true(old reading, reading, result) }
  claim identical(reading.deed, old reading.deed)
  claim if succeeds {
    every event in result {
      event is :appointed(who, party, role) and who == person and seats.has((party, role))
    }
  }

  var events = List<Event>()
  for (party, role) in seats {
    invariant account.lists_appointments(old reading, reading, events)

    if reading.appoint(person, party, role) { events.push(:appointed(person, party, role)) }
  }

  events
}

fn dismiss(edit state: State, id: ReadingId, person: Name, now: Moment) {
  claim if succeeds { state.follows(old state) }

  state.update(id, now, (reading, events) => { events = unseat(edit reading, person) })
  state.revoke_invitation(id, person)
}

fn unseat(edit reading: Reading, person: Name) -> List<Event> {
  claim if succeeds { account.is_true(old reading, reading, result) }
  claim identical(reading.deed, old reading.deed)
  claim if succeeds {
    every event in result { mandate.is_dismissal(event, person) }
  }

  was_present = reading.dismiss(person)
  var events: List<Event> = [:dismissed(person)]
  if was_present { events.push(:left(:person(person), :dismissed)) }
  events
}

fn substitute(edit state: State, id: ReadingId, leaver: Name, newcomer: Name, now: Moment) {
  claim if succeeds { state.follows(old state) }

  reading = state.reading(id)
  seats = reading.seats_of(leaver)

  // Otherwise the newcomer would quietly lose the seat that they have, and a party one of its
  // people.
  if seats.any(((party, _)) => reading.parties[party].seats.has(newcomer)) { fail Refusal.seated }
  dismiss(edit state, id, leaver, now)
  appoint(edit state, id, newcomer, seats, now)
}

// A person has one code for all of their seats, so the reply only has it the first time.
fn offer_code(edit state: State, id: ReadingId, person: Name, code: Str) -> Text {
  is_new = state.add_invitation(invitations.hash(code), Invitation { reading: id, person })
  if is_new { "OK {code}" } else { "OK" }
}

// Takes a person's code away after the end, when `run` accepts nothing more.
pub fn revoke(edit state: State, session: Session, person: Name) {
  claim state.follows(old state)

  // Only the notary can, and she always can, for anyone with a seat in a reading that has ended.
  claim succeeds
    == (session.attendee is :notary
      and (old state).readings.row(session.reading) is some(saved)
      and saved.stage is :closed | :canceled
      and any _, party in saved.parties { party.seats.has(person) })

  // **That person's code ends, and nobody else's.**
  claim every code: CodeHash {
    if succeeds and (old state).holder_of(code) == (session.reading, person) {
      state.holder_of(code) is none
    } else {
      state.holder_of(code) == (old state).holder_of(code)
    }
  }

  // **Revoking changes nothing in the reading or its record.**
  claim state.differs_only_in_invitations(old state)

  id = session.reading
  if session.attendee is not :notary { fail Refusal.forbidden }
  reading = state.reading(id)
  if not reading.has_ended() { fail Refusal.not_ended }
  if not reading.has_seat(person) { fail Refusal.no_person }
  if not state.is_revoked(id, :person(person)) { state.revoke_invitation(id, person) }
}
