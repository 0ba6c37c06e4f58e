// Runs generated requests on both the real commands and a plain model, and compares them. The model
// is written from SPEC.md and NOTES.md, and calls none of the code. It has no versions, crosses out
// void acknowledgments, and tries every set of people to see whether a rule is met.
import ./attendance { Departure }
import ./deed_listing
import ./protocol
import ./reading { ConnectionKey }
import ./reports
import ./rereading

type Person = ann | bob | cy | dot | eve | trust  // The last has a firm's name.
type Firm = acme | trust | buyer
type Role = director | deputy
type Clause = Int where 1 <= it <= 3

type Step =
  | join(Person)
  | leave(Person)
  | invite(Person, Firm, Role)
  | dismiss(Person)
  | substitute(Person, Person)
  | read_out(Clause)
  | acknowledge(Person, Clause)
  | go_through(Clause)  // It's read, and everyone tries to acknowledge it.
  | amend(Clause, refers_to: Clause?)
  | object(Person, Clause, has_reason: Bool)
  | overrule(Person, Clause)  // their latest objection to it, whether or not it stands

fn amended_text(refers_to: Clause?) -> Text { "See [{refers_to.map(it => "{it}") else "above"}]." }

// ## The model

data ModelSeat { person: Person, firm: Firm, role: Role, acknowledged: List<Clause> = [] }

type Outcome = standing | withdrawn | overruled

data ModelObjection {
  person: Person,
  clause: Clause,
  has_reason: Bool,
  outcome: Outcome = :standing,
}

type Model {
  seats: List<ModelSeat> = [],
  has_stood_for: List<(Person, Firm)> = [],
  present: List<Person> = [],
  heard: List<(Person, Clause)> = [],
  references: List<(Clause, Clause)> = [(2, 1)],
  objections: List<ModelObjection> = [],
  texts: List<Text> = ["One.", "See [1].", "Three."],
  unread: List<Clause> = [1, 2, 3],
}

const party_lines: List<Text> = [
  "PARTY acme seller director or 2 deputy",
  "PARTY trust seller director and deputy or 2 director",
  "PARTY buyer buyer director or deputy",
]

fn is_enough(firm: Firm, team: [ModelSeat]) -> Bool {
  directors = team.count(seat => seat.role is :director)
  match firm {
    :acme => directors >= 1 or team.size >= 2
    :trust => directors >= 1 and team.size >= 2
    :buyer => team.size >= 1
  }
}

fn Model.sufficient_teams(self, firm: Firm) -> List<List<ModelSeat>> {
  var teams: List<List<ModelSeat>> = [[]]
  for seat in @seats.filter(it => it.firm == firm) { teams += teams.map(team => team + [seat]) }
  teams.filter(team => is_enough(firm, team))
}

fn Model.is_running(self) -> Bool {
  Firm.all.all(firm => @sufficient_teams(firm).any(team => team.all(it => @present.has(it.person))))
}

fn Model.can_close(self) -> Bool {
  Firm.all.all(
    firm => @sufficient_teams(firm).any(team => team.all(it => it.acknowledged.size == 3))
  ) and not @objections.any(it => it.outcome is :standing)
}

fn Model.find_standing(self, person: Person, clause: Clause) -> Int? {
  @objections.find_where(
    it => (it.person, it.clause) == (person, clause) and it.outcome is :standing
  )
}

// How many people have to be called back, and how many hearings and bare acknowledgments are left.
fn Model.work_left(self, team: [ModelSeat]) -> (Int, Int, Int) {
  owed = team.flat_map(
    seat => [1, 2, 3]
      .filter(it => not seat.acknowledged.has(it))
      .map(it => (seat.person, Clause(it)))
  )
  absent = team.count(seat => seat.acknowledged.size < 3 and not @present.has(seat.person))
  (absent, owed.count(it => not @heard.has(it)), owed.count(it => @heard.has(it)))
}

fn Model.is_seated(self, person: Person) -> Bool { @seats.any(seat => seat.person == person) }

fn Model.is_opposed(self, person: Person, firm: Firm) -> Bool {
  @has_stood_for.any(((who, other)) => who == person and (other is :buyer) != (firm is :buyer))
    or (person is :trust and firm is :buyer)
}

// Returns whether the step is allowed.
fn Model.step(edit self, step: Step) -> Bool {
  match step {
    :join(person) => {
      if not @is_seated(person) { return false }
      _ = @step(:leave(person))
      @present.push(person)
    }
    :leave(person) => {
      @present.retain(it => it != person)
      @heard.retain(((who, _)) => who != person)
    }
    :invite(person, firm, role) => {
      if @is_opposed(person, firm) { return false }
      if @seats.any(it => (it.person, it.firm, it.role) == (person, firm, role)) { return true }
      @seats.retain(it => (it.person, it.firm) != (person, firm))
      @seats.push(ModelSeat { person, firm, role })
      @has_stood_for.push((person, firm))
    }
    :dismiss(person) => {
      if not @is_seated(person) { return false }
      @seats.retain(it => it.person != person)
      _ = @step(:leave(person))
    }
    :substitute(leaver, newcomer) => {
      vacated = @seats.filter(it => it.person == leaver)
      clashes = vacated.any(seat => {
        @is_opposed(newcomer, seat.firm)
          or @seats.any(it => (it.person, it.firm) == (newcomer, seat.firm))
      })

      if clashes or not @step(:dismiss(leaver)) { return false }
      for seat in vacated { _ = @step(:invite(newcomer, seat.firm, seat.role)) }
    }
    :read_out(clause) => {
      if not @is_running() { return false }
      @heard += @present.map(person => (person, clause))
      @unread.retain(it => it != clause)
    }
    :acknowledge(person, clause) => {
      if not @is_running() or not @heard.has((person, clause)) { return false }
      for edit seat in @seats {
        if seat.person == person { seat.acknowledged.push_unique(clause) }
      }

      if @find_standing(person, clause) is some(at) { @objections[at].outcome = :withdrawn }
    }
    :object(person, clause, has_reason) => {
      if not @present.has(person) or (has_reason and not @is_running()) { return false }
      if @find_standing(person, clause) is not none { return false }
      @objections.push(ModelObjection { person, clause, has_reason })
      for edit seat in @seats {
        if seat.person == person { seat.acknowledged.retain(it => it != clause) }
      }
    }
    :overrule(person, clause) => {
      at = @find_standing(person, clause) else return false
      if not @is_running() or (@is_seated(person) and not @present.has(person)) { return false }
      @objections[at].outcome = :overruled
    }
    :amend(clause, refers_to) => {
      @texts[clause - 1] = amended_text(refers_to)
      @unread.push(clause)
      @references.retain(((from, _)) => from != clause)
      if refers_to is some(target) { @references.push((clause, target)) }
      var void: List<Clause> = [clause]
      for _ in 0..3 {
        void += @references.filter(((_, to)) => void.has(to)).map(it => it.0)
      }

      @heard.retain(((_, it)) => not void.has(it))
      for edit seat in @seats { seat.acknowledged.retain(it => not void.has(it)) }
    }
    :go_through(_) => panic("that's taken as several steps")
  }

  true
}

// ## The real thing

const sale: ReadingId = ("nora", 1)
const chair: Session = Session { reading: sale, attendee: :notary, key: ConnectionKey(0) }

type Relay {
  state: State = State(),
  codes: Map<Person, Text> = Map(),
  requests: Int = 0,
  latest_objections: Map<(Person, Clause), Text> = Map(),
}

fn session_of(person: Person) -> Session {
  Session { reading: sale, attendee: :person(person.name), key: ConnectionKey(1) }
}

// Returns the reply, or none if the request is refused. As in the store, that discards its edits.
fn Relay.send(edit self, session: Session, line: Str) -> Text? {
  :command(command) = protocol.parse_request(line) else panic("that isn't a command")
  @requests += 1
  var draft = copy @state
  reply = run(edit draft, session, command, "code-{@requests}", Moment.epoch()) catch _ {
    return none
  }

  @state = draft
  reply
}

fn Relay.send_for_code(edit self, person: Person, line: Str) -> Bool {
  reply = @send(chair, line) else return false
  if reply.strip_prefix("OK ") is some(code) { @codes[person] = code }
  true
}

fn Relay.step(edit self, step: Step) -> Bool {
  match step {
    :join(person) => {
      hash = invitations.hash(@codes.get(person) else "no code")
      _ = attendance.arrive(edit @state, :code(hash), ConnectionKey(1), Moment.epoch()) catch _ {
        return false
      }

      true
    }
    :leave(person) => {
      departure = Departure {
        session: session_of(person),
        reason: :disconnected,
        at: Moment.epoch(),
      }

      attendance.depart(edit @state, departure)
      true
    }
    :invite(person, firm, role) =>
      @send_for_code(person, "INVITE {person.name} {firm.name} {role.name}")
    :dismiss(person) => @send(chair, "DISMISS {person.name}") is not none
    :substitute(leaver, newcomer) =>
      @send_for_code(newcomer, "SUBSTITUTE {leaver.name} {newcomer.name}")
    :read_out(clause) => @send(chair, "READ {clause}") is not none
    :acknowledge(person, clause) => {
      version = @state.reading(sale).deed.clauses[clause].version
      @send(session_of(person), "ACK {clause} {version}") is not none
    }
    :amend(clause, refers_to) => {
      @send(chair, "AMEND {clause} {amended_text(refers_to)}") is not none
    }
    :object(person, clause, has_reason) => {
      reason = if has_reason { "No." } else { "" }
      reply = @send(session_of(person), "OBJECT {clause} {reason}") else return false
      @latest_objections[(person, clause)] = reply.trim_prefix("OK ")
      true
    }
    :overrule(person, clause) => {
      number = @latest_objections.get((person, clause)) else "0"
      @send(chair, "OVERRULE {number} Yes.") is not none
    }
    :go_through(_) => panic("that's taken as several steps")
  }
}

// ## Comparing them

fn take_step(edit relay: Relay, edit model: Model, step: Step) {
  if step is :go_through(clause) {
    take_step(edit relay, edit model, :read_out(clause))
    for person in Person.all {
      take_step(edit relay, edit model, :acknowledge(person, clause))
    }

    return
  }

  expect relay.step(step) == model.step(step)
  expect relay.state.reading(sale).is_paused() != model.is_running()
  var trial = copy relay
  expect (trial.send(chair, "CLOSE") is not none) == model.can_close()
}

// The plan leaves as little to do as the best of all the sufficient sets.
fn compare_plans(relay: Relay, model: Model) {
  reading = relay.state.reading(sale)
  for firm in Firm.all {
    planned = rereading.plan(reading, reading.parties[firm.name]).map(
      team => (
        Int(team.count(it => not it.is_present)),
        team.sum(it => it.to_hear.size),
        team.sum(it => it.to_acknowledge.size),
      )
    )
    expect planned == model.sufficient_teams(firm).map(team => model.work_left(team)).min()
  }
}

// The model has no versions, so it leaves those out.
fn compare_objections(relay: Relay, model: Model) {
  expect relay.state.reading(sale).objections_made == model.objections.size
  var planned = List<Text>()
  for at, objection in model.objections {
    ModelObjection { person, clause, has_reason, outcome } = objection
    line = reports.objection_line(relay.state, sale, at + 1, relay.state.record_size(sale))
    expect line.starts_with("{at + 1} {person.name} {clause} ")
    expect line.ends_with(" {outcome.name}{if has_reason { " No." } else { "" }}")

    if outcome is not :standing { continue }
    whereabouts = match (model.present.has(person), model.is_seated(person)) {
      (true, _) => "present"
      (false, true) => "absent"
      (false, false) => "dismissed"
    }

    planned.push("objection {at + 1} {person.name} {whereabouts} clause {clause}")
  }

  expect reports.answer(relay.state, chair, :plan).filter(it => it.starts_with("objection"))
    == planned
}

fn compare_deeds(relay: Relay, model: Model) {
  clauses = relay.state.reading(sale).deed.clauses
  for viewer in [chair, session_of(:ann)] {
    expected = [Clause(1), 2, 3].map(clause => {
      start = "{clause} {clauses[clause].version}"
      if viewer != chair and model.unread.has(clause) {
        start
      } else {
        "{start} {model.texts[clause - 1]}"
      }
    })

    items = deed_listing.outline(relay.state, viewer)
    expect items.map(item => deed_listing.line(relay.state, sale, item)) == expected
  }
}

// Does what the plan says and nothing more, apart from calling everyone in to make up the numbers.
fn follow_plan(edit relay: Relay, edit model: Model) {
  reading = relay.state.reading(sale)
  var owed = List<rereading.Arrears>()
  for _, party in reading.parties { owed += rereading.plan(reading, party) else return }
  for person in Person.all {
    if not model.present.has(person) { take_step(edit relay, edit model, :join(person)) }
  }

  for objection, _ in reading.objections {
    person = Person.from_name(objection.person) else panic("a stranger has objected")
    take_step(edit relay, edit model, :overrule(person, objection.clause))
  }

  for arrears in owed {
    person = Person.from_name(arrears.person) else panic("the plan names a stranger")
    for clause in arrears.to_hear { take_step(edit relay, edit model, :read_out(clause)) }
    for clause in arrears.to_hear + arrears.to_acknowledge {
      take_step(edit relay, edit model, :acknowledge(person, clause))
    }
  }

  expect model.can_close()
}

// Everyone but Eve and Trust has a seat and is present.
fn start_sale() -> (Relay, Model) {
  var relay = Relay {}, model = Model {}
  _ = relay.state.add_reading("nora", "Sale", Moment.epoch())
  _ = attendance.arrive(edit relay.state, :notary(sale), chair.key, Moment.epoch())
  for line in party_lines + ["CLAUSE 1 One.", "CLAUSE 2 See [1].", "CLAUSE 3 Three.", "START"] {
    expect relay.send(chair, line) == "OK"
  }

  seats: List<(Person, Firm, Role)> = [
    (:ann, :acme, :director),
    (:bob, :acme, :deputy),
    (:cy, :acme, :deputy),
    (:ann, :trust, :deputy),
    (:bob, :trust, :director),
    (:cy, :trust, :director),
    (:dot, :buyer, :director),
  ]
  for (person, firm, role) in seats {
    take_step(edit relay, edit model, :invite(person, firm, role))
    take_step(edit relay, edit model, :join(person))
  }

  (relay, model)
}

test "the commands and the plan agree with a plain model" (head_start: [Clause], steps: [Step]) {
  set_time_limit(120s)
  var (relay, model) = start_sale()
  for clause in Set.of(head_start) { take_step(edit relay, edit model, :go_through(clause)) }
  for step in steps {
    take_step(edit relay, edit model, step)
    compare_plans(relay, model)
    compare_objections(relay, model)
    compare_deeds(relay, model)
  }

  follow_plan(edit relay, edit model)
}

test "a connection that has been replaced can do nothing, even before it hears of that" {
  var (relay, _) = start_sale()
  _ = attendance.arrive(edit relay.state, :notary(sale), ConnectionKey(7), Moment.epoch())
  expect run(edit relay.state, chair, :notary(:cancel), "", Moment.epoch()) fails :gone

  // Nor does its end take the new one out.
  attendance.depart(edit relay.state, Departure {
    session: chair,
    reason: :disconnected,
    at: Moment.epoch(),
  })

  expect not relay.state.reading(sale).is_paused()
}

test "a code that outlived its holder's seats wouldn't let them in" {
  var (relay, _) = start_sale()
  code = invitations.hash("stray")
  expect relay.state.add_invitation(code, Invitation { reading: sale, person: "eve" })
  expect attendance.arrive(
    edit relay.state,
    :code(code),
    ConnectionKey(7),
    Moment.epoch(),
  ) fails :denied
}
