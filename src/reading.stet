// One reading of one deed, and the rules for changing it. Other modules can't write its fields, and
// each method makes its own checks.
import server/store
import ./attendance_rule { Rule }
import ./party { Party, Side }
import ./refusal { Refusal }
import ./words { Name, Title }

const max_parties = 50

pub type Attendee = notary

// Tells one of an attendee's connections from the next.
pub type ConnectionKey = distinct Int

pub data Presence { key: ConnectionKey }

pub type Reading {
  pub readonly title: Title,
  pub readonly parties: Map<Name, Party> = Map(),
  pub readonly present: Map<Attendee, Presence> = Map(),
}

pub Reading is store.Row

pub fn Reading.new(title: Title) -> Reading { Reading { title } }

// ## Parties

pub fn Reading.add_party(edit self, name: Name, side: Side, rule: Rule) {
  if @parties.has(name) { fail Refusal.exists }
  if @parties.size >= max_parties { fail Refusal.full }
  @parties[name] = Party { side, rule }
}

// ## Coming and going

pub fn Reading.is_attended_on(self, attendee: Attendee, key: ConnectionKey) -> Bool {
  @present.get(attendee)?.key == key
}

pub fn Reading.join(edit self, attendee: Attendee, key: ConnectionKey) {
  @present[attendee] = Presence { key }
}

// Returns whether the attendee was present.
pub fn Reading.leave(edit self, attendee: Attendee) -> Bool {
  @present.swap_remove(attendee) is not none
}
