// The terms that a Reading's claims are stated in. They follow SPEC.md's words and call none of the
// code that they judge, so keep them apart from it, however alike the two look.
part of reading

// Some alternative of the party's rule has enough different people present in each of its roles.
spec fn has_enough_present(reading: Reading, party: Party) -> Bool {
  any alternative in party.rule {
    every need in alternative {
      need.headcount <= party.seats.count(
        (person, seat) => seat.role == need.role and reading.present.has(:person(person))
      )
    }
  }
}

spec fn is_in_session(reading: Reading) -> Bool {
  reading.stage is :open
    and reading.present.has(:notary)
    and every _, party in reading.parties { has_enough_present(reading, party) }
}
