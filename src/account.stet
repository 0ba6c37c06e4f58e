// What it takes for some new entries in the record to be a true account of a change to a reading.
// `State.save` accepts no others, and that's proved of every command. None of this runs.
import ./deed { ClauseNumber, Version }
import ./objection { Objection, ObjectionNumber }
import ./reading { Reading, acknowledgment, has_heard, is_in_session, objection_of, seat_of }
import ./record { Event }
import ./words { Name }

pub spec fn is_true(before: Reading, after: Reading, events: [Event]) -> Bool {
  opaque
  (every event in events { has_happened(event, before, after) })
    and leaves_nothing_out(before, after, events)
    and reading.may_become(before, after)
    and (events.is_empty() or before.stage is :draft | :open)
}

pub spec fn has_happened(event: Event, before: Reading, after: Reading) -> Bool {
  match event {
    :read_out(number, version, listeners, _) => is_in_session(before)
      and after.deed.clauses.get(number)?.version == version
      and are_listeners(after, number, version, listeners)
    :acknowledged(person, number, version) => is_in_session(before)
      and after.deed.clauses.get(number)?.version == version
      and has_heard(before, person, number, version)
      and every _, party in after.parties {
        if party.seats.get(person) is some(seat) { seat.acknowledged.get(number) == version }
      }
    :asked(_, _) | :answered(_) => is_in_session(before)
    :objected(number, person, clause, version, reason) => before.stage is :open
      and (reason is none or is_in_session(before))
      and after.deed.clauses.get(clause)?.version == version
      and number == before.objections_made + 1
      and after.objections_made == number
      and objection_of(after, person, clause) == number
      and reading.has_no_acknowledgment(after, person, clause)
    :withdrawn(number) => is_in_session(before) and ends_objection(before, after, number)
    :overruled(number, _) =>
      reading.can_be_overruled(before, number) and ends_objection(before, after, number)
    :attested(name, through) =>
      after.stage is :closed and reading.are_acknowledgers(after, name, through)
    :closed => before.stage is :open
      and after.stage is :closed
      and reading.is_acknowledged_by_all(after)
      and after.objections.is_empty()
    :canceled => after.stage is :canceled
    :started => before.stage is :draft and after.stage is :open
    :joined(attendee) => after.present.has(attendee)
    :left(attendee, _) => before.present.has(attendee) and not after.present.has(attendee)
    :party(name, side, rule) =>
      after.parties.get(name) is some(party) and party.side == side and party.rule == rule
    :appointed(person, party, _) => seat_of(after, party, person) is not none
    :dismissed(person) => every _, party in after.parties { not party.seats.has(person) }
    :drafted(number) => not before.deed.clauses.has(number) and after.deed.clauses.has(number)
    :amended(number, voided) => deed.are_dependents(before.deed, number, voided)
      and every each, clause in before.deed.clauses {
        voided.has(each) == (after.deed.clauses.get(each)?.version != clause.version)
      }
    :created(_, _) | :paused(_) | :resumed => false  // State adds these itself.
  }
}

spec fn ends_objection(before: Reading, after: Reading, number: ObjectionNumber) -> Bool {
  any objection, each in before.objections {
    each == number and not after.objections.has(objection)
  }
}

// The list has everyone who is present, and nobody who hasn't heard that version of the clause.
spec fn are_listeners(
  after: Reading,
  number: ClauseNumber,
  version: Version,
  people: [Text],
) -> Bool {
  (every attendee, _ in after.present {
    if attendee is :person(person) { people.has(person) }
  })
    and every listed in people {
      any person: Name {
        person == listed and has_heard(after, person, number, version)
      }
    }
}

spec fn leaves_nothing_out(before: Reading, after: Reading, events: [Event]) -> Bool {
  (if events.is_empty() { identical(before, after) })
    and lists_hearings(before, after, events)
    and lists_acknowledgments(before, after, events)
    and explains_lost_acknowledgments(before, after, events)
    and lists_objections(before, after, events)
    and explains_ended_objections(before, after, events)
    and lists_attendance(before, after, events)
    and lists_the_closing(before, after, events)
    and lists_the_notarys_work(before, after, events)
}

spec fn lists_hearings(before: Reading, after: Reading, events: [Event]) -> Bool {
  every attendee, presence in after.present {
    every number, version in presence.heard {
      if attendee is :person(person) and not has_heard(before, person, number, version) {
        any event in events { is_reading_to(event, person, number, version) }
      }
    }
  }
}

pub spec fn is_reading_to(
  event: Event,
  person: Name,
  number: ClauseNumber,
  version: Version,
) -> Bool {
  event is :read_out(clause, read, listeners, _)
    and clause == number
    and read == version
    and listeners.has(person)
}

spec fn lists_acknowledgments(before: Reading, after: Reading, events: [Event]) -> Bool {
  every name, party in after.parties {
    every person, seat in party.seats {
      every number, version in seat.acknowledged {
        acknowledgment(before, name, person, number) == version
          or events.has(:acknowledged(person, number, version))
      }
    }
  }
}

spec fn explains_lost_acknowledgments(before: Reading, after: Reading, events: [Event]) -> Bool {
  every name, party in before.parties {
    every person, seat in party.seats {
      every number, version in seat.acknowledged {
        acknowledgment(after, name, person, number) == version
          or any event in events { supersedes(event, name, person, number) }
      }
    }
  }
}

pub spec fn supersedes(event: Event, party: Name, person: Name, number: ClauseNumber) -> Bool {
  match event {
    :dismissed(who) => who == person
    :appointed(who, whose, _) => who == person and whose == party
    :acknowledged(who, clause, _) | :objected(_, who, clause, _, _) =>
      who == person and clause == number
    else => false
  }
}

spec fn lists_objections(before: Reading, after: Reading, events: [Event]) -> Bool {
  every objection, number in after.objections {
    before.objections.get(objection) == number or any event in events {
      event is :objected(made, person, clause, _, _)
        and made == number
        and objection == Objection { person, clause }
    }
  }
}

// **An objection only ends by its objector's own acknowledgment of that clause, or by a ruling, and
// either is on record.**
spec fn explains_ended_objections(before: Reading, after: Reading, events: [Event]) -> Bool {
  every objection, number in before.objections {
    after.objections.get(objection) == number
      or (events.has(:withdrawn(number)) and lists_acknowledgment_by(objection, after, events))
      or any event in events { event is :overruled(ruled, _) and ruled == number }
  }
}

spec fn lists_acknowledgment_by(objection: Objection, after: Reading, events: [Event]) -> Bool {
  after.deed.clauses.get(objection.clause) is some(clause)
    and events.has(:acknowledged(objection.person, objection.clause, clause.version))
}

// The end of a reading takes everyone out, with no entry for each.
spec fn lists_attendance(before: Reading, after: Reading, events: [Event]) -> Bool {
  (every attendee, presence in after.present {
    before.present.get(attendee)?.key == presence.key or events.has(:joined(attendee))
  })
    and every attendee, _ in before.present {
      after.present.has(attendee)
        or after.stage is :closed | :canceled
        or any event in events { event is :left(who, _) and who == attendee }
    }
}

spec fn lists_the_closing(before: Reading, after: Reading, events: [Event]) -> Bool {
  if after.stage is :closed and before.stage is not :closed {
    events.has(:closed) and every name, _ in after.parties {
      any event in events { event is :attested(party, _) and party == name }
    }
  }
}

spec fn lists_the_notarys_work(before: Reading, after: Reading, events: [Event]) -> Bool {
  (after.stage == before.stage or any event in events { event is :started | :closed | :canceled })
    and (identical(after.deed, before.deed)
      or any event in events { event is :drafted(_) | :amended(_, _) })
    and (every name, _ in after.parties {
      before.parties.has(name) or any event in events { event is :party(_, _, _) }
    })
    and every party: Name {
      every person: Name {
        seat_of(after, party, person)?.role == seat_of(before, party, person)?.role
          or any event in events {
            event is :appointed(who, _, _) | :dismissed(who) and who == person
          }
      }
    }
}

// Nothing has changed but some seats, which are new and are listed.
pub spec fn lists_appointments(before: Reading, after: Reading, events: [Event]) -> Bool {
  (if events.is_empty() { identical(before, after) })
    and identical(after.present, before.present)
    and identical(after.objections, before.objections)
    and identical(after.deed, before.deed)
    and (every name, _ in after.parties { before.parties.has(name) })
    and reading.may_become(before, after)
    and (events.is_empty() or before.stage is :draft | :open)
    and after.stage == before.stage
    and (every event in events {
      event is :appointed(person, party, _) and seat_of(after, party, person) is not none
    })
    and every party: Name {
      every person: Name {
        identical(seat_of(after, party, person), seat_of(before, party, person))
          or (seat_of(after, party, person) is some(seat)
            and seat.acknowledged.is_empty()
            and events.has(:appointed(person, party, seat.role)))
      }
    }
}
