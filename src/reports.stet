// The replies to requests that change nothing.
import ./attendance_rule
import ./deed { ClauseNumber }
import ./attendance { Session }
import ./objection { Objection, ObjectionNumber }
import ./protocol { Query }
import ./refusal { Refusal }
import ./reading { Reading }
import ./rereading
import ./state { ReadingId, State }
import ./wire

pub fn readings(state: State, notary: Str) -> List<Text> {
  // Each line is about one of her own.
  claim every line in result {
    any number: Int {
      state.readings.row((notary, number)) is some(own)
        and line == "{number} {own.stage.name} {own.title}"
    }
  }

  state.readings_of(notary).map(row => "{row.key().1} {row.value().stage.name} {row.value().title}")
}

// Returns the lines of the reply. privacy.stet proves that they give no secret away.
pub fn answer(state: State, session: Session, query: Query) -> List<Text> {
  reading = state.reading(session.reading)
  match query {
    :status => wire.listing(status(reading))
    :plan => wire.listing(plan(reading))
    :show(number) => {
      // Callers see no text before it has been read.
      if session.attendee is not :notary { fail Refusal.forbidden }
      ["OK {clause(reading, number, state.text(session.reading, number))}"]
    }
  }
}

// A clause as it stands, with the references that were found in it.
fn clause(reading: Reading, number: ClauseNumber, text: Str) -> Text {
  found = reading.deed.clauses[number]
  "{number} version {found.version} refers {wire.number_list(found.refers_to.keys())} {text}"
}

// The stage, and then each party with its seats.
fn status(reading: Reading) -> List<Text> {
  stage = if reading.is_paused() { "paused" } else { reading.stage.name }
  var lines: List<Text> = [
    "stage {stage}",
    "clauses {reading.deed.clauses.size}",
    "notary {presence(reading.present.has(:notary))}",
  ]
  for name, party in reading.parties {
    rule = attendance_rule.describe(party.rule)
    lines.push("party {name} {party.side.name} {presence(reading.is_represented(party))} {rule}")
    for person, seat in party.seats {
      lines.push("seat {name} {person} {seat.role} {presence(reading.is_present(person))}")
    }
  }

  lines
}

// The clauses that the notary has to read, what each party still owes, and the objections that
// stand.
fn plan(reading: Reading) -> List<Text> {
  var to_read = Set<ClauseNumber>(), lines = List<Text>()
  for name, party in reading.parties {
    team = rereading.plan(reading, party) else {
      lines.push("short {name}")
      continue
    }

    if team.is_empty() { lines.push("done {name}") }
    for arrears in team {
      to_read.extend(arrears.to_hear)
      (hear, ack) = (wire.number_list(arrears.to_hear), wire.number_list(arrears.to_acknowledge))
      lines.push(
        "owes {name} {arrears.person} {presence(arrears.is_present)} hear {hear} ack {ack}"
      )
    }
  }

  lines.insert(0, "read {wire.number_list(to_read.keys())}")
  lines + standing_objections(reading)
}

fn standing_objections(reading: Reading) -> List<Text> {
  reading.objections.entry_list().sorted_by(it => it.value).map(standing => {
    Objection { person, clause } = standing.key
    whereabouts = if reading.has_seat(person) {
      presence(reading.is_present(person))
    } else {
      "dismissed"
    }

    "objection {standing.value} {person} {whereabouts} clause {clause}"
  })
}

// An objection as it stood when the record ended at `last_entry`.
pub fn objection_line(
  state: State,
  id: ReadingId,
  number: ObjectionNumber,
  last_entry: Int,
) -> Text {
  history = state.entries_about(id, number)
    .filter(at => at <= last_entry)
    .filter_map(at => state.entry(id, at)?.event)
  [:objected(_, person, clause, version, reason), ..] =
    history else panic("every objection is on record")
  outcome = match history {
    [_] => "standing"
    [_, :withdrawn(_)] => "withdrawn"
    [_, :overruled(_, _)] => "overruled"
    else => panic("an objection ends only once")
  }

  wire.with_reason("{number} {person} {clause} {version} {outcome}", reason)
}

fn presence(is_present: Bool) -> Str {
  if is_present { "present" } else { "absent" }
}
