// Works out who has to hear which clauses before a party has acknowledged the deed. This is only
// advice: closing has a check of its own.
import ./attendance_rule { Alternative }
import ./deed { ClauseNumber }
import ./party { Party, Seat }
import ./reading { Reading }
import ./words { Name }

// The clauses that one representative has yet to acknowledge.
pub data Arrears {
  person: Name,
  is_present: Bool,
  to_hear: List<ClauseNumber> = [],
  to_acknowledge: List<ClauseNumber> = [],  // These have been heard already.
}

fn Arrears.is_empty(self) -> Bool { @to_hear.is_empty() and @to_acknowledge.is_empty() }

// Returns what's left to do for the sufficient set of representatives that's quickest to finish,
// which is nothing if the party has acknowledged the deed. Returns none if it has too few seats to
// meet its rule.
pub fn plan(reading: Reading, party: Party) -> List<Arrears>? {
  teams = party.rule.filter_map(alternative => quickest_team(reading, party, alternative))
  best = try teams.min_by(team => cost(team))
  best.filter(arrears => not arrears.is_empty()).sorted_by(arrears => arrears.person[..])
}

// A person has one role for a party, so each need can be filled without regard to the others.
fn quickest_team(reading: Reading, party: Party, alternative: Alternative) -> List<Arrears>? {
  var team = List<Arrears>()
  for need in alternative {
    var candidates = List<Arrears>()
    for person, seat in party.seats {
      if seat.role == need.role { candidates.push(arrears_of(reading, person, seat)) }
    }

    if candidates.size < need.headcount { return none }
    candidates.sort_by(candidate => cost([candidate]))
    team.extend(candidates[..need.headcount])
  }

  team
}

// Calling someone back weighs most, then hearing a clause, and then acknowledging one.
fn cost(team: [Arrears]) -> (Int, Int, Int) {
  (
    team.count(arrears => not arrears.is_present and not arrears.is_empty()),
    team.sum(arrears => arrears.to_hear.size),
    team.sum(arrears => arrears.to_acknowledge.size),
  )
}

fn arrears_of(reading: Reading, person: Name, seat: Seat) -> Arrears {
  var arrears = Arrears { person, is_present: reading.is_present(person) }
  for number, clause in reading.deed.clauses {
    if seat.acknowledged.get(number) == clause.version { continue }
    if reading.heard_version(person, number) == clause.version {
      arrears.to_acknowledge.push(number)
    } else {
      arrears.to_hear.push(number)
    }
  }

  arrears
}
