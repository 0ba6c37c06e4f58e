// A buyer or a seller, who attends through representatives.
import ./attendance_rule { Rule }
import ./deed { ClauseNumber, Deed, Version }
import ./words { Name }

pub type Side = buyer | seller

// One person's mandate to act for one party, with the latest version of each clause that they
// have acknowledged under it.
pub data Seat { role: Name, acknowledged: Map<ClauseNumber, Version> = Map() }

// Seats are kept by person, so each has one role here, and counts once toward the rule.
pub data Party { side: Side, rule: Rule, seats: Map<Name, Seat> = Map() }

// Whether the seats that `counts` picks out are enough to meet the party's rule.
pub fn Party.is_covered_by(self, counts: fn(Name, Seat) -> Bool) -> Bool {
  @rule.any(alternative => alternative.all(need => {
    @seats.count((person, seat) => seat.role == need.role and counts(person, seat))
      >= need.headcount
  }))
}

pub fn Seat.has_acknowledged_all(self, deed: Deed) -> Bool {
  deed.clauses.all((number, clause) => @acknowledged.get(number) == clause.version)
}

// One sufficient set of representatives has to acknowledge the whole deed (see NOTES.md).
pub fn Party.has_acknowledged(self, deed: Deed) -> Bool {
  @is_covered_by((_, seat) => seat.has_acknowledged_all(deed))
}

// Lists the representatives who have acknowledged the whole deed.
pub fn Party.acknowledgers(self, deed: Deed) -> List<Text> {
  claim every person, seat in @seats { result.has(person) == seat.has_acknowledged_all(deed) }
  claim every listed in result {
    any person, _ in @seats { person == listed }
  }

  @seats.keys()
    .filter(person => @seats[person].has_acknowledged_all(deed))
    .map(it => "{it}")
    .sorted()
}
