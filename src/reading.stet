// One reading of one deed, and the rules for changing it. Other modules can't write its fields, and
// each method makes its own checks.
part promises

import server/store
import ./attendance_rule { Rule }
import ./deed { ClauseNumber, Deed, References, Version }
import ./objection { Objection, ObjectionNumber }
import ./party { Party, Seat, Side }
import ./refusal { Refusal }
import ./words { Name, Title }

const max_parties = 50
const max_seats = 100
const max_people = 1_000

pub type Attendee = notary | person(Name)

pub fn Attendee.label(self) -> Text {
  match self {
    :notary => "notary"
    :person(name) => name
  }
}

// Tells one of an attendee's connections from the next.
pub type ConnectionKey = distinct Int

// What was read on a connection ends with it, since it may never have arrived.
pub data Presence { key: ConnectionKey, heard: Map<ClauseNumber, Version> = Map() }

pub type Stage = draft | open | closed | canceled

pub type Reading {
  pub readonly title: Title,
  pub readonly stage: Stage = :draft,
  pub readonly deed: Deed = Deed(),
  pub readonly parties: Map<Name, Party> = Map(),
  pub readonly sides: Map<Name, Side> = Map(),  // for everyone who has ever had a seat
  pub readonly present: Map<Attendee, Presence> = Map(),
  // Only those that stand. A reading is saved whole at each change, so the others, and all the
  // reasons, are left to the record.
  pub readonly objections: Map<Objection, ObjectionNumber> = Map(),
  pub readonly objections_made: Int = 0,
}
  // **Closing.** A reading only closes once it's open, and every party has acknowledged the current
  // text of every clause.
  claim every method {
    if @stage is :closed and (old self).stage is not :closed {
      (old self).stage is :open and is_acknowledged_by_all(self)
    }
  }

  // That can't hold just because there's nobody to ask, or nothing to acknowledge.
  claim every method {
    if @stage is :open and (old self).stage is not :open {
      has_party_on_side(self, :buyer)
        and has_party_on_side(self, :seller)
        and not @deed.clauses.is_empty()
    }
  }

  // Only these two methods touch a version or a reference.
  claim every method except [add_clause, amend] { identical(@deed, old @deed) }

  // Past the draft, every reference has its clause. So a new clause can't change the meaning of one
  // that has been acknowledged.
  claim every method {
    if @stage is :open and ((old self).stage is not :open or is_self_contained(old @deed)) {
      is_self_contained(@deed)
    }
  }

  // **What can't be undone.** This says that no version goes back, and all that the next three
  // claims say. The proofs of the saved tables carry it from change to change. It's opaque, so the
  // three spell out the parts that other proofs use, which would otherwise take long searches.
  claim every method { may_become(old self, self) }

  // Part of `may_become`: no party, rule or clause is dropped.
  claim every method { keeps_parties_and_clauses(old self, self) }

  // Part of `may_become`: nobody changes sides, even after losing their seats.
  claim every method {
    every person, side in (old self).sides { @sides.get(person) == side }
  }

  // Part of `may_become`: a reading that has ended stays as it ended.
  claim every method {
    if (old self).stage is :closed | :canceled { identical(self, old self) }
  }

  // **Nobody stands for both sides.** A person has one side, and sits only for parties on it.
  claim every _, party in @parties {
    every person, _ in party.seats { @sides.get(person) == party.side }
  }

  // **Nobody is newly seated against a party of their own name,** whichever of the two comes last.
  // An earlier build may have saved such a seat, so this can't be claimed of every Reading.
  claim every method { sets_nobody_against_a_namesake(old self, self) }

  // **Only those who were invited.** Everyone who is present, but for the notary, has a seat.
  // allow(slow-guard): a reading has at most 100 seats and 50 parties.
  claim every attendee, _ in @present {
    if attendee is :person(person) {
      any _, party in @parties { party.seats.has(person) }
    }
  }

  // Only these methods change who is present or what they've heard, and each says how.
  claim every method except [join, leave, dismiss, read_out, close, cancel] {
    identical(@present, old @present)
  }

  // **Only what was heard.** An acknowledgment is only ever added while the reading is in session,
  // and for a version that was read to that person on the connection that they still have.
  claim every method { acknowledges_only_what_was_heard(old self, self) }
  claim every method except [read_out] { hears_nothing_new(old self, self) }

  // **Acknowledgments are one's own, and they last.** Only these four methods touch a seat, and
  // each says which. So a dropout, a join or a new clause neither adds one nor loses one.
  claim every method except [appoint, dismiss, acknowledge, object] {
    has_same_seats(old self, self)
  }

  // Nobody has acknowledged a version that's still to come, so a new version starts with nothing.
  claim every _, party in @parties {
    every _, seat in party.seats {
      every number, version in seat.acknowledged {
        @deed.clauses.get(number) is some(clause) and version <= clause.version
      }
    }
  }

  // **A reading never closes while an objection stands.**
  claim every method {
    if @stage is :closed and (old self).stage is not :closed { @objections.is_empty() }
  }

  // Only these methods touch an objection, and each says which. So it outlasts an amendment, a
  // dropout, a new role and a dismissal, and nobody inherits it.
  claim every method except [object, acknowledge, overrule] {
    identical(@objections, old @objections)
  }
  claim every method except [object] { @objections_made == old @objections_made }

  // No two objections get one number, so a ruling ends just one.
  claim every method {
    if numbers_objections_apart(old self) { numbers_objections_apart(self) }
  }

pub Reading is store.Row

pub fn Reading.new(title: Title) -> Reading { Reading { title } }

pub fn Reading.has_ended(self) -> Bool { @stage is :closed | :canceled }

pub fn Reading.check_not_ended(self) {
  if @has_ended() { fail Refusal.ended }
}

// ## Parties

pub fn Reading.add_party(edit self, name: Name, side: Side, rule: Rule) {
  if @stage is not :draft { fail Refusal.started }
  if @parties.has(name) { fail Refusal.exists }
  if @parties.size >= max_parties { fail Refusal.full }
  if @sides.get(name) is some(theirs) and theirs != side { fail Refusal.both_sides }
  @parties[name] = Party { side, rule }
}

// Lists the parties that a person sits for, each with their role there.
pub fn Reading.seats_of(self, person: Name) -> List<(Name, Name)> {
  @parties.filter_map((name, party) => (name, (try party.seats.get(person)).role))
}

// Gives a person a seat for a party, in place of any that they have there in another role. Returns
// false if they already have this one.
pub fn Reading.appoint(edit self, person: Name, party_name: Name, role: Name) -> Bool {
  claim if succeeds {
    result == (seat_of(old self, party_name, person)?.role != role)
  }

  // A new seat or a new role starts with no acknowledgments, and no other seat changes.
  claim if succeeds and result {
    seat_of(self, party_name, person) is some(seat)
      and seat.role == role
      and seat.acknowledged.is_empty()
  } else {
    identical(self, old self)
  }

  claim every name: Name {
    every other: Name {
      (name == party_name and other == person)
        or identical(seat_of(self, name, other), seat_of(old self, name, other))
    }
  }

  @check_not_ended()
  party = @parties.get(party_name) else fail Refusal.no_party
  side = party.side
  if not attendance_rule.mentions(party.rule, role) { fail Refusal.no_role }
  if @sides.get(person) is some(earlier) and earlier != side { fail Refusal.both_sides }
  if party.seats.get(person)?.role == role { return false }
  if @sides.size >= max_people and not @sides.has(person) { fail Refusal.full }
  if @seat_count() >= max_seats and not party.seats.has(person) { fail Refusal.full }
  if @parties.get(person) is some(namesake) and namesake.side != side { fail Refusal.both_sides }

  @sides[person] = side
  @parties[party_name].seats[person] = Seat { role }
  true
}

// Ends all of a person's mandates, and with them their acknowledgments and their attendance.
// Returns whether they were present.
pub fn Reading.dismiss(edit self, person: Name) -> Bool {
  claim succeeds == (old @stage is :draft | :open and is_invited(old self, :person(person)))
  claim if succeeds { result == (old @present).has(:person(person)) }
  claim if succeeds {
    every _, party in @parties { not party.seats.has(person) }
  }

  claim has_same_seats_except(old self, self, person)
  claim has_same_presence_except(old self, self, :person(person))

  @check_not_ended()
  if not @has_seat(person) { fail Refusal.no_person }
  was_present = @leave(:person(person))
  for _, edit party in @parties { party.seats.swap_remove(person) }
  was_present
}

pub fn Reading.has_seat(self, person: Name) -> Bool {
  @parties.any((_, party) => party.seats.has(person))
}

fn Reading.seat_count(self) -> Int { @parties.map((_, party) => party.seats.size).sum() }

// ## Clauses

pub fn Reading.add_clause(edit self, number: ClauseNumber, refers_to: References) {
  claim if succeeds { deed.has_added(old @deed, @deed, number, refers_to) }

  @check_not_ended()
  @check_references(number, refers_to)
  @deed.add(number, refers_to)
}

// Returns the clauses whose acknowledgments are now void.
pub fn Reading.amend(edit self, number: ClauseNumber, refers_to: References) -> List<ClauseNumber> {
  // **Amendments.** They void the acknowledgments of the clause and its dependents, and no others.
  claim if succeeds { deed.are_dependents(old @deed, number, result) }
  claim if succeeds {
    deed.has_changed_references(old @deed, @deed, number, refers_to)
  }

  claim if succeeds {
    every each, clause in old @deed.clauses {
      result.has(each) == (@deed.clauses.get(each)?.version != clause.version)
    }
  }

  claim identical(@parties, old @parties)
  claim if succeeds {
    every _, party in @parties {
      every _, seat in party.seats {
        every each, _ in old @deed.clauses {
          stands(@deed, seat, each) == (stands(old @deed, seat, each) and not result.has(each))
        }
      }
    }
  }

  @check_not_ended()
  @check_references(number, refers_to)
  @deed.amend(number, refers_to)
}

// Only a draft may refer to a clause that's still to come. Later, adding that clause would change
// the meaning of one that may have been acknowledged.
fn Reading.check_references(self, number: ClauseNumber, refers_to: References) {
  dangles = refers_to.any(target => target != number and not @deed.clauses.has(target))
  if dangles and @stage is not :draft { fail Refusal.dangling }
}

// ## Coming and going

pub fn Reading.is_attended_on(self, attendee: Attendee, key: ConnectionKey) -> Bool {
  @present.get(attendee)?.key == key
}

pub fn Reading.join(edit self, attendee: Attendee, key: ConnectionKey) {
  claim succeeds == (old @stage is :draft | :open and is_invited(old self, attendee))
  claim has_same_presence_except(old self, self, attendee)

  // What was heard on an earlier connection doesn't carry over.
  claim if succeeds {
    @present[attendee].key == key and @present[attendee].heard.is_empty()
  }

  @check_not_ended()
  if attendee is :person(person) and not @has_seat(person) { fail Refusal.denied }
  @present[attendee] = Presence { key }
}

// Returns whether the attendee was present.
pub fn Reading.leave(edit self, attendee: Attendee) -> Bool {
  claim result == (@stage is :draft | :open and (old @present).has(attendee))
  claim if result { not @present.has(attendee) } else { identical(self, old self) }

  // Those who stay don't have to hear anything again.
  claim has_same_presence_except(old self, self, attendee)

  not @has_ended() and @present.swap_remove(attendee) is not none
}

pub fn Reading.is_present(self, person: Name) -> Bool { @present.has(:person(person)) }

pub fn Reading.is_represented(self, party: Party) -> Bool {
  party.is_covered_by((person, _) => @is_present(person))
}

pub fn Reading.is_paused(self) -> Bool {
  claim result == (@stage is :open and not is_in_session(self))

  @stage is :open
    and not (@present.has(:notary) and @parties.all((_, party) => @is_represented(party)))
}

// Names whoever the reading is waiting for: the notary, and each party that isn't represented.
pub fn Reading.missing(self) -> List<Text> {
  var names = List<Text>()
  if not @present.has(:notary) { names.push(Attendee.notary.label()) }
  for name, party in @parties {
    if not @is_represented(party) { names.push(name) }
  }

  names
}

pub fn Reading.people_present(self) -> List<Text> {
  claim every attendee, _ in @present {
    if attendee is :person(person) { result.has(person) }
  }

  claim every listed in result {
    any attendee, _ in @present { attendee is :person(person) and person == listed }
  }

  @present.keys().filter(it => it is :person(_)).map(it => it.label()).sorted()
}

// ## The reading itself

// From here on, the parties and their rules are fixed.
pub fn Reading.start(edit self) {
  if @stage is not :draft { fail Refusal.started }
  if not (@has_party_on(:buyer) and @has_party_on(:seller)) { fail Refusal.one_sided }
  if @deed.clauses.is_empty() { fail Refusal.no_clauses }
  if @deed.has_dangling_reference() { fail Refusal.dangling }
  @stage = :open
}

fn Reading.has_party_on(self, side: Side) -> Bool { @parties.any((_, party) => party.side == side) }

fn Reading.check_open(self) {
  @check_not_ended()
  if @stage is :draft { fail Refusal.not_started }
}

pub fn Reading.check_in_session(self) {
  claim succeeds == is_in_session(self)

  @check_open()
  if @is_paused() { fail Refusal.paused }
}

// Reads a clause to everyone who is present, and returns its version.
pub fn Reading.read_out(edit self, number: ClauseNumber) -> Version {
  // **Attendance.** A clause can be read exactly when every party is represented.
  claim succeeds == (is_in_session(old self) and @deed.clauses.has(number))
  claim if succeeds { @deed.version_of(number) == result }

  // Nobody comes or goes, and everyone who is there hears it.
  claim every attendee: Attendee {
    @present.get(attendee)?.key == (old @present).get(attendee)?.key
  }

  claim if succeeds {
    every _, presence in @present { presence.heard.get(number) == result }
  }

  // Nobody hears anything but this version of this clause.
  claim every attendee, presence in @present {
    every each, heard in presence.heard {
      (succeeds and each == number and @deed.version_of(number) == heard)
        or (old @present).get(attendee)?.heard.get(each) == heard
    }
  }

  // Whatever the rules say, no party is read to with nobody there for it.
  claim if succeeds {
    every _, party in @parties {
      any person, _ in party.seats { @present.get(:person(person))?.heard.get(number) == result }
    }
  }

  @check_in_session()
  version = @deed.version_of(number) else fail Refusal.no_clause
  for _, edit presence in @present { presence.heard[number] = version }
  prove every _, presence in @present { presence.heard.get(number) == version }
  prove every _, party in @parties { has_enough_present(old self, party) }
  version
}

// Acknowledges a clause for each party that the person sits for, and withdraws any objection of
// theirs to it. Returns false if that was all done already.
pub fn Reading.acknowledge(
  edit self,
  person: Name,
  number: ClauseNumber,
  version: Version,
) -> Bool {
  claim succeeds
    == (is_in_session(old self)
      and @deed.version_of(number) == version
      and has_heard(old self, person, number, version))
  claim if succeeds {
    every _, party in @parties {
      if party.seats.get(person) is some(seat) { stands(@deed, seat, number) }
    }
  }

  claim (succeeds and result) or identical(self, old self)

  // It counts for nobody else, and for no other clause.
  claim has_same_seats_except(old self, self, person)
  claim has_same_seats_but_for_clause(old self, self, person, number)

  // It ends their own objection to that clause, and no other.
  claim if succeeds { objection_of(self, person, number) is none }
  claim has_same_objections_except(old self, self, person, number)

  @check_in_session()
  current = @deed.version_of(number) else fail Refusal.no_clause
  if version != current { fail Refusal.stale }
  if @heard_version(person, number) != version { fail Refusal.unheard }

  is_news = @parties.any((_, party) => {
    party.seats.get(person) is some(seat) and seat.acknowledged.get(number) != version
  })

  withdrawn = @objections.swap_remove(Objection { person, clause: number })
  if not is_news and withdrawn is none { return false }

  for _, edit party in @parties {
    invariant every name, done in @parties {
      if not _rest.has(name) and done.seats.get(person) is some(seat) {
        seat.acknowledged.get(number) == version
      }
    }

    edit seat = party.seats.get(person) else continue
    seat.acknowledged[number] = version
  }

  true
}

pub fn Reading.heard_version(self, person: Name, number: ClauseNumber) -> Version? {
  (try @present.get(:person(person))).heard.get(number)
}

// ## Objections

// Takes back the person's acknowledgments of the clause, and returns the new objection's number.
// This works during a pause, as closing does.
pub fn Reading.object(edit self, person: Name, clause: ClauseNumber) -> ObjectionNumber {
  claim succeeds
    == (@stage is :open
      and @deed.clauses.has(clause)
      and objection_of(old self, person, clause) is none)
  claim if succeeds {
    result == old @objections_made + 1
      and @objections_made == result
      and objection_of(self, person, clause) == result
  } else {
    identical(self, old self)
  }

  claim has_same_objections_except(old self, self, person, clause)

  // **It takes back that acknowledgment in all of their seats, and no other, theirs or anyone's.**
  claim if succeeds { has_no_acknowledgment(self, person, clause) }
  claim has_same_seats_except(old self, self, person)
  claim has_same_seats_but_for_clause(old self, self, person, clause)

  @check_open()
  if not @deed.clauses.has(clause) { fail Refusal.no_clause }
  objection = Objection { person, clause }
  if @objections.has(objection) { fail Refusal.objected }

  for _, edit party in @parties {
    invariant has_same_seats_but_for_clause(old self, self, person, clause)

    edit seat = party.seats.get(person) else continue
    seat.acknowledged.swap_remove(clause)
  }

  @objections_made += 1
  @objections[objection] = @objections_made
  @objections_made
}

// This gives back no acknowledgment.
pub fn Reading.overrule(edit self, number: ObjectionNumber) {
  claim succeeds == can_be_overruled(old self, number)
  claim every objection: Objection {
    if succeeds and (old @objections).get(objection) == number {
      not @objections.has(objection)
    } else {
      @objections.get(objection) == (old @objections).get(objection)
    }
  }

  @check_in_session()
  if not @objections.any((_, each) => each == number) { fail Refusal.no_objection }
  if @objections.any((objection, each) => each == number and @is_absent(objection.person)) {
    fail Refusal.absent
  }

  @objections.retain((_, each) => each != number)
}

// Someone who has no seat isn't expected.
fn Reading.is_absent(self, person: Name) -> Bool { @has_seat(person) and not @is_present(person) }

// ## Ending

pub fn Reading.close(edit self) {
  claim succeeds
    == (old @stage is :open and is_acknowledged_by_all(old self) and (old @objections).is_empty())
  claim if succeeds { @stage is :closed and @present.is_empty() }
  claim identical(@parties, old @parties)

  // Whatever the rules say, no party is bound to a clause that nobody acknowledged for it.
  claim if succeeds {
    every _, party in @parties {
      every number, _ in @deed.clauses {
        any _, seat in party.seats { stands(@deed, seat, number) }
      }
    }
  }

  @check_open()
  if not @parties.all((_, party) => party.has_acknowledged(@deed)) { fail Refusal.unfinished }
  if not @objections.is_empty() { fail Refusal.objected }
  @present.clear()
  @stage = :closed
}

// Lists the party's representatives who have acknowledged the whole deed.
pub fn Reading.acknowledgers(self, name: Name) -> List<Text> {
  require @parties.has(name)
  claim are_acknowledgers(self, name, result)

  party = @parties[name]
  prove every _, seat in party.seats {
    seat.has_acknowledged_all(@deed) == stands_for_every_clause(@deed, seat)
  }

  party.acknowledgers(@deed)
}

pub fn Reading.cancel(edit self) {
  @check_not_ended()
  @present.clear()
  @stage = :canceled
}
