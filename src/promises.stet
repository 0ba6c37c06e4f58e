// The terms that a Reading's claims are stated in. They follow SPEC.md's words and call none of the
// code that they judge, so keep them apart from it, however alike the two look.
part of reading

// ## Attendance

// Some alternative of the party's rule has enough different people present in each of its roles.
spec fn has_enough_present(reading: Reading, party: Party) -> Bool {
  any alternative in party.rule {
    every need in alternative {
      need.headcount <= party.seats.count(
        (person, seat) => seat.role == need.role and reading.present.has(:person(person))
      )
    }
  }
}

pub spec fn is_in_session(reading: Reading) -> Bool {
  reading.stage is :open
    and reading.present.has(:notary)
    and every _, party in reading.parties { has_enough_present(reading, party) }
}

spec fn is_invited(reading: Reading, attendee: Attendee) -> Bool {
  match attendee {
    :notary => true
    :person(person) => any _, party in reading.parties { party.seats.has(person) }
  }
}

// Everyone else is present or absent as they were, and has heard what they had.
spec fn has_same_presence_except(before: Reading, after: Reading, attendee: Attendee) -> Bool {
  every other: Attendee {
    other == attendee or identical(after.present.get(other), before.present.get(other))
  }
}

// ## Hearing

pub spec fn has_heard(
  reading: Reading,
  person: Name,
  number: ClauseNumber,
  version: Version,
) -> Bool {
  reading.present.get(:person(person)) is some(presence) and presence.heard.get(number) == version
}

spec fn hears_nothing_new(before: Reading, after: Reading) -> Bool {
  every attendee, presence in after.present {
    every number, version in presence.heard {
      before.present.get(attendee) is some(earlier) and earlier.heard.get(number) == version
    }
  }
}

// ## Seats

pub spec fn seat_of(reading: Reading, party: Name, person: Name) -> Seat? {
  reading.parties.get(party)?.seats.get(person)
}

// Everyone has the seats that they had, with the same roles and acknowledgments.
spec fn has_same_seats(before: Reading, after: Reading) -> Bool {
  every party: Name {
    every person: Name {
      identical(seat_of(after, party, person), seat_of(before, party, person))
    }
  }
}

spec fn has_same_seats_except(before: Reading, after: Reading, person: Name) -> Bool {
  every party: Name {
    every other: Name {
      other == person or identical(seat_of(after, party, other), seat_of(before, party, other))
    }
  }
}

// A person has the seats that they had, with the same roles and other acknowledgments.
pub spec fn has_same_seats_but_for_clause(
  before: Reading,
  after: Reading,
  person: Name,
  number: ClauseNumber,
) -> Bool {
  every name: Name {
    seat_of(after, name, person)?.role == seat_of(before, name, person)?.role
      and every other: ClauseNumber {
        other == number
          or acknowledgment(after, name, person, other)
            == acknowledgment(before, name, person, other)
      }
  }
}

// ## Namesakes

spec fn opposes_namesake(reading: Reading, person: Name) -> Bool {
  reading.sides.get(person) is some(side)
    and reading.parties.get(person) is some(namesake)
    and namesake.side != side
}

// Whoever stands or has stood against their namesake already did, and has no new seat or role.
spec fn sets_nobody_against_a_namesake(before: Reading, after: Reading) -> Bool {
  every person: Name {
    if opposes_namesake(after, person) {
      opposes_namesake(before, person) and every party: Name {
        seat_of(after, party, person) is not some(seat)
          or seat_of(before, party, person)?.role == seat.role
      }
    }
  }
}

// ## Acknowledgments

// The version of a clause that a person last acknowledged for a party.
pub spec fn acknowledgment(
  reading: Reading,
  party: Name,
  person: Name,
  number: ClauseNumber,
) -> Version? {
  seat_of(reading, party, person)?.acknowledged.get(number)
}

pub spec fn has_no_acknowledgment(reading: Reading, person: Name, number: ClauseNumber) -> Bool {
  every party: Name { acknowledgment(reading, party, person, number) is none }
}

spec fn acknowledges_only_what_was_heard(before: Reading, after: Reading) -> Bool {
  every name, party in after.parties {
    every person, seat in party.seats {
      every number, version in seat.acknowledged {
        (before.parties.get(name) is some(same_party)
            and same_party.seats.get(person) is some(same_seat)
            and same_seat.acknowledged.get(number) == version)
          or (is_in_session(before) and has_heard(before, person, number, version))
      }
    }
  }
}

// The seat has an acknowledgment of the clause's current text.
spec fn stands(deed: Deed, seat: Seat, number: ClauseNumber) -> Bool {
  deed.clauses.get(number) is some(clause) and seat.acknowledged.get(number) == clause.version
}

pub spec fn stands_for_every_clause(deed: Deed, seat: Seat) -> Bool {
  every number, _ in deed.clauses { stands(deed, seat, number) }
}

// ## Objections

// The number of a person's standing objection to a clause.
pub spec fn objection_of(reading: Reading, person: Name, clause: ClauseNumber) -> ObjectionNumber? {
  reading.objections.get(Objection { person, clause })
}

spec fn has_same_objections_except(
  before: Reading,
  after: Reading,
  person: Name,
  clause: ClauseNumber,
) -> Bool {
  every other: Objection {
    other == Objection { person, clause }
      or after.objections.get(other) == before.objections.get(other)
  }
}

spec fn numbers_objections_apart(reading: Reading) -> Bool {
  every objection, number in reading.objections {
    number <= reading.objections_made
      and every other, each in reading.objections { each != number or other == objection }
  }
}

// An objection stands with that number, and its objector is present or has no seat.
pub spec fn can_be_overruled(reading: Reading, number: ObjectionNumber) -> Bool {
  is_in_session(reading)
    and (any _, each in reading.objections { each == number })
    and every objection, each in reading.objections {
      if each == number and is_invited(reading, :person(objection.person)) {
        reading.present.has(:person(objection.person))
      }
    }
}

// ## Starting

spec fn has_party_on_side(reading: Reading, side: Side) -> Bool {
  any _, party in reading.parties { party.side == side }
}

spec fn is_self_contained(deed: Deed) -> Bool {
  every _, clause in deed.clauses {
    every target in clause.refers_to { deed.clauses.has(target) }
  }
}

// ## Closing

// For each party, some alternative of its rule has enough different people in each of its roles who
// have each acknowledged the current text of every clause.
pub spec fn is_acknowledged_by_all(reading: Reading) -> Bool {
  every _, party in reading.parties {
    any alternative in party.rule {
      every need in alternative {
        need.headcount <= party.seats.count(
          (_, seat) => seat.role == need.role and stands_for_every_clause(reading.deed, seat)
        )
      }
    }
  }
}

// The list has just those of the party's representatives who have acknowledged the whole deed.
pub spec fn are_acknowledgers(reading: Reading, name: Name, people: [Text]) -> Bool {
  opaque
  reading.parties.get(name) is some(party)
    and (every person, seat in party.seats {
      people.has(person) == stands_for_every_clause(reading.deed, seat)
    })
    and every listed in people {
      any person, _ in party.seats { person == listed }
    }
}

// ## What can't be undone

spec fn keeps_parties_and_clauses(before: Reading, after: Reading) -> Bool {
  (every number, _ in before.deed.clauses { after.deed.clauses.has(number) })
    and every name, party in before.parties {
      after.parties.get(name) is some(same) and same.side == party.side and same.rule == party.rule
    }
}

// What no number of changes can undo.
pub spec fn may_become(before: Reading, after: Reading) -> Bool {
  opaque
  (if before.stage is :closed | :canceled { identical(after, before) })
    and keeps_parties_and_clauses(before, after)
    and (every person, side in before.sides { after.sides.get(person) == side })
    and every number, clause in before.deed.clauses {
      after.deed.clauses.get(number) is some(later) and later.version >= clause.version
    }
}
