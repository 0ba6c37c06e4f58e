// One reading of one deed, and the rules for changing it. Other modules can't write its fields, and
// each method makes its own checks.
import server/store
import ./attendance_rule { Rule }
import ./deed { ClauseNumber, Deed, References }
import ./party { Party, Seat, Side }
import ./refusal { Refusal }
import ./words { Name, Title }

const max_parties = 50
const max_seats = 100
const max_people = 1_000

pub type Attendee = notary | person(Name)

pub fn Attendee.label(self) -> Text {
  match self {
    :notary => "notary"
    :person(name) => name
  }
}

// Tells one of an attendee's connections from the next.
pub type ConnectionKey = distinct Int

pub data Presence { key: ConnectionKey }

pub type Reading {
  pub readonly title: Title,
  pub readonly deed: Deed = Deed(),
  pub readonly parties: Map<Name, Party> = Map(),
  pub readonly sides: Map<Name, Side> = Map(),  // for everyone who has ever had a seat
  pub readonly present: Map<Attendee, Presence> = Map(),
}
  // **Nobody stands for both sides.** A person has one side, and sits only for parties on it.
  claim every _, party in @parties {
    every person, _ in party.seats { @sides.get(person) == party.side }
  }

  // Nor does anyone change sides, even after losing their seats.
  claim every method {
    every person, side in (old self).sides { @sides.get(person) == side }
  }

pub Reading is store.Row

pub fn Reading.new(title: Title) -> Reading { Reading { title } }

// ## Parties

pub fn Reading.add_party(edit self, name: Name, side: Side, rule: Rule) {
  if @parties.has(name) { fail Refusal.exists }
  if @parties.size >= max_parties { fail Refusal.full }
  @parties[name] = Party { side, rule }
}

pub fn Reading.has_seat(self, person: Name) -> Bool {
  @parties.any((_, party) => party.seats.has(person))
}

// Gives a person a seat for a party, in place of any that they have there in another role. Returns
// false if they already have this one.
pub fn Reading.appoint(edit self, person: Name, party_name: Name, role: Name) -> Bool {
  party = @parties.get(party_name) else fail Refusal.no_party
  side = party.side
  if not attendance_rule.mentions(party.rule, role) { fail Refusal.no_role }
  if @sides.get(person) is some(earlier) and earlier != side { fail Refusal.both_sides }
  if party.seats.get(person)?.role == role { return false }
  if @sides.size >= max_people and not @sides.has(person) { fail Refusal.full }
  if @seat_count() >= max_seats and not party.seats.has(person) { fail Refusal.full }

  @sides[person] = side
  @parties[party_name].seats[person] = Seat { role }
  true
}

fn Reading.seat_count(self) -> Int { @parties.map((_, party) => party.seats.size).sum() }

// ## Clauses

pub fn Reading.add_clause(edit self, number: ClauseNumber, refers_to: References) {
  @deed.add(number, refers_to)
}

// Returns the clauses whose acknowledgments are now void.
pub fn Reading.amend(edit self, number: ClauseNumber, refers_to: References) -> List<ClauseNumber> {
  @deed.amend(number, refers_to)
}

// ## Coming and going

pub fn Reading.is_attended_on(self, attendee: Attendee, key: ConnectionKey) -> Bool {
  @present.get(attendee)?.key == key
}

pub fn Reading.join(edit self, attendee: Attendee, key: ConnectionKey) {
  @present[attendee] = Presence { key }
}

// Returns whether the attendee was present.
pub fn Reading.leave(edit self, attendee: Attendee) -> Bool {
  @present.swap_remove(attendee) is not none
}
