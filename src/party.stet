// A buyer or a seller, who attends through representatives.
import ./attendance_rule { Rule }
import ./words { Name }

pub type Side = buyer | seller

// One person's mandate to act for one party.
pub data Seat { role: Name }

// Seats are kept by person, so each has one role here, and counts once toward the rule.
pub data Party { side: Side, rule: Rule, seats: Map<Name, Seat> = Map() }

// Whether the seats that `counts` picks out are enough to meet the party's rule.
pub fn Party.is_covered_by(self, counts: fn(Name, Seat) -> Bool) -> Bool {
  @rule.any(alternative => alternative.all(need => {
    @seats.count((person, seat) => seat.role == need.role and counts(person, seat))
      >= need.headcount
  }))
}
