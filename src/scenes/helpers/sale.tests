// The reading that most scenes play: Nora's first, a sale by Acme to Bea.
import ./client { lines_to_stall, longest_text, order, receive, reply_to, send }
import /src/main { nora_token }

// The second refers to the first.
const usual_clauses: List<Text> = ["The price is 100.", "A tenth of [1] is due now.", "No pets."]

const usual_deputies: List<Text> = ["dan", "dee"]

// Each of the usual clauses, with its first version.
pub const whole_deed: List<(Int, Int)> = [(1, 1), (2, 1), (3, 1)]

// ## Setting it up

pub fn new_reading() {
  expect send("nora", "NOTARY {nora_token}\nNEW Sale") == ["OK nora", "OK 1"]
  expect send("nora", "CHAIR 1") == ["OK notary Sale", "* joined notary"]
}

// Starts a sale by Acme to Bea, with nobody present but Nora. Acme acts through its director, Di,
// or two of its deputies. Returns each person's code.
pub fn start_sale(
  clauses: [Text] = usual_clauses,
  deputies: [Text] = usual_deputies,
) -> Map<Text, Text> {
  new_reading()
  order("nora", "PARTY acme seller director or 2 deputy")
  order("nora", "PARTY bea buyer self")
  var codes = Map<Text, Text>()
  codes["bea"] = code_from("INVITE bea bea self")
  codes["di"] = code_from("INVITE di acme director")
  for deputy in deputies { codes[deputy] = code_from("INVITE {deputy} acme deputy") }
  for at, text in clauses { order("nora", "CLAUSE {at + 1} {text}") }
  expect send("nora", "START") == ["OK", "* started", "* paused for acme,bea"]
  codes
}

// Starts the sale, and takes it to where it could close. Bea and Di are present, and have
// acknowledged every clause. The `listeners` are present too, and have only heard them.
pub fn ready_to_close(
  clauses: [Text] = usual_clauses,
  deputies: [Text] = usual_deputies,
  listeners: [Str] = [],
) -> Map<Text, Text> {
  codes = start_sale(clauses, deputies)
  var present: List<Str> = ["bea", "di"]
  present.extend(listeners)
  join(codes, present)
  go_through(List.filled_by(clauses.size, at => (at + 1, 1)), ["bea", "di"])
  for person in present { _ = receive(person) }
  codes
}

// A sale of two clauses that could close. Its deputies have heard both, and acknowledged neither.
pub fn ready_with_deputies_listening() -> Map<Text, Text> {
  ready_to_close(usual_clauses[..2], listeners: ["dan", "dee"])
}

// Takes the sale to its end by CLOSE or CANCEL, with Bea and Di connected. Returns the codes.
pub fn end_sale(ending: Str) -> Map<Text, Text> {
  codes = start_sale()
  join(codes, ["bea", "di"])
  if ending == "CLOSE" { go_through(whole_deed, ["bea", "di"]) }
  order("nora", ending)
  for person in ["bea", "di"] { _ = receive(person) }
  codes
}

// ## Steps

// Takes the chair of Nora's first reading, and returns the lines that follow her sign-in.
pub fn chair(connection: Str) -> List<Text> {
  _ = send(connection, "NOTARY {nora_token}")
  send(connection, "CHAIR 1")
}

// Sends a command that gives out an invitation code, and returns that.
pub fn code_from(command: Str, connection: Str = "nora") -> Text {
  send(connection, command).filter_map(line => line.strip_prefix("OK "))[0]
}

// Each person joins on a connection of their own name. Their notices so far are discarded.
pub fn join(codes: Map<Text, Text>, people: [Str]) {
  for person in people {
    expect send(person, "JOIN {codes[person]}")[0] == "OK {person} Sale"
  }

  for person in people { _ = receive(person) }
  _ = receive("nora")
}

// Has Nora read each clause, given as its number and version, and the people acknowledge it.
pub fn go_through(clauses: [(Int, Int)], people: [Str]) {
  for (number, version) in clauses {
    order("nora", "READ {number}")
    for person in people { order(person, "ACK {number} {version}") }
  }

  _ = receive("nora")
}

// Has Nora say enough that the relay stalls on anyone who doesn't read it, as notices or on record.
pub fn answer_at_length() {
  for _ in 0..lines_to_stall { order("nora", "ANSWER {longest_text}") }
}

// ## How it stands

// Returns the plan's lines.
pub fn plan() -> List<Text> { copy reply_to("nora", "PLAN")[1..] }

// Reconnects as Nora, since a fault may have ended her connection, and returns the record.
pub fn record_afterward() -> List<Text> {
  _ = chair("afterward")
  reply_to("afterward", "RECORD")
}
