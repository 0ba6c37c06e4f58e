// Scenes that try who may do what, and who may know what.
import server/scenarios { write_bytes }
import /src/main { nora_token, olga_token, with_server }
import ./helpers/client { order, reply_to, send }
import ./helpers/sale { code_from, go_through, join, start_sale, whole_deed }

with scenarios

const notary_commands: List<Text> = [
  "PARTY mal buyer self",
  "INVITE mal bea self",
  "DISMISS di",
  "SUBSTITUTE di mal",
  "CLAUSE 4 And the piano.",
  "AMEND 1 The price is 1.",
  "START",
  "READ 1",
  "ANSWER Yes.",
  "OVERRULE 1 No.",
  "SHOW 1",
  "CLOSE",
  "CANCEL",
  "REVOKE di",
]

test "nobody but a reading's notary can give any of her commands" {
  with_server(() => {
    codes = start_sale()
    join(codes, ["bea", "di"])
    go_through(whole_deed, ["bea", "di"])
    _ = send("olga", "NOTARY {olga_token}")
    record = reply_to("nora", "RECORD")
    for command in notary_commands {
      expect reply_to("bea", command) == ["ERR forbidden"]
      expect send("olga", command) == ["ERR unknown"]
      expect send("stranger {command}", command) == ["ERR unknown"]
    }

    expect send("nora", "RECORD") == record
    order("nora", "CLOSE")
  })
}

test "a token isn't a code, a code isn't a token, and neither works in part" {
  with_server(() => {
    code = start_sale()["bea"]
    for greeting in [
      "JOIN {nora_token}",
      "NOTARY {code}",
      "JOIN {code.first_bytes(31)}",
      "NOTARY {nora_token.first_bytes(20)}",
      "JOIN",
      "NOTARY",
    ] {
      expect send(greeting, "{greeting}\nRECORD") == ["ERR denied"]
    }
  })
}

test "a dismissed person's code doesn't open the record, even after the reading has ended" {
  with_server(() => {
    codes = start_sale()
    order("nora", "DISMISS dan")
    order("nora", "CANCEL")
    expect send("dan", "JOIN {codes["dan"]}\nRECORD") == ["ERR denied"]
  })
}

// Sends each request, and returns all that arrives, with nothing left out but the entries' times.
fn transcript(connection: Str, requests: [Text]) -> List<Text> {
  requests.flat_map(request => {
    reply = write_bytes(connection, "{request}\n", 5s)
    reply.bytes()
      .utf8_lossy()
      .lines()
      .map(line => line.words().filter(word => not word.ends_with("Z")).join(" "))
  })
}

const caller_requests: List<Text> = [
  "STATUS", "PLAN", "SHOW 1", "SHOW 2", "SHOW 3", "SHOW 4", "ACK 1 1", "ACK 3 2", "ACK 4 1",
  "ASK Why?", "OBJECT 1 Why?", "OBJECT 3", "OBJECTIONS", "ACK 1 1", "LIST", "CHAIR 1", "RECORD",
  "DEED",
]

// Runs the scene on a new relay for each secret, and expects the same transcript each time.
fn expect_no_trace(secrets: [Str], scene: fn(Str) -> List<Text>) {
  var transcripts = List<List<Text>>()
  for secret in secrets { with_server(() => transcripts.push(scene(secret))) }

  for other in transcripts[1..] { expect other == transcripts[0] }
}

// The codes differ too, since each relay draws its own.
test "a caller learns nothing of a text that hasn't been read, or of another's code" {
  expect_no_trace(["No cats.", "The seller keeps the piano, and all that's in it."], secret => {
    codes = start_sale()
    join(codes, ["bea", "di"])
    order("nora", "AMEND 3 {secret}")
    order("nora", "CLAUSE 4 {secret}")
    order("nora", "READ 1")
    _ = code_from("SUBSTITUTE dan sue")
    _ = code_from("INVITE al bea self")
    lines = transcript("bea", caller_requests)
    expect lines.any(line => line.ends_with("read 1 1 to bea,di The price is 100."))

    order("nora", "CANCEL")
    lines + transcript("later", ["JOIN {codes["dee"]}"] + caller_requests)
  })
}

test "a caller can't tell whether an unread amendment repeats or restores a text" {
  expect_no_trace(["No pets.", "No cats.", "No dogs."], secret => {
    join(start_sale(), ["bea", "di"])
    for command in ["READ 3", "AMEND 3 No cats.", "READ 3", "AMEND 3 {secret}"] {
      order("nora", command)
    }

    transcript("bea", ["DEED"])
  })
}

// Olga's reading has Nora's number, and the same parties and people, but on the other sides.
test "neither a notary nor her callers can tell that another notary has a reading" {
  expect_no_trace(["no reading", "a reading"], secret => {
    if secret == "a reading" {
      join(start_sale(), ["bea", "di"])
      go_through(whole_deed, ["bea"])
      expect reply_to("di", "OBJECT 1 Too cheap.\nOBJECT 2") == ["OK 1", "OK 2"]
      order("nora", "OVERRULE 2 No.")
    }

    var lines = transcript("olga", [
      "NOTARY {olga_token}",
      "LIST",
      "CHAIR 1",
      "NEW Gift",
      "LIST",
      "CHAIR 2",
      "CHAIR 1",
      "SHOW 1",
      "READ 1",
      "DISMISS di",
      "PARTY acme buyer director",
      "PARTY bea seller self",
      "CLAUSE 1 A gift.",
      "DEED",
      "START",
    ])
    for (guest, seat) in [("buyer", "di acme director"), ("seller", "bea bea self")] {
      code = code_from("INVITE {seat}", connection: "olga")
      lines += transcript(guest, ["JOIN {code}"])
    }

    lines += transcript("olga", ["READ 1", "SHOW 2", "AMEND 2 No.", "CLOSE"])
    for guest in ["buyer", "seller"] { lines += transcript(guest, caller_requests) }
    lines += transcript("olga", ["ANSWER Because.", "STATUS", "PLAN", "CLOSE", "RECORD"])
    expect lines.last() is some(last) and last.ends_with("closed")
    lines
  })
}
