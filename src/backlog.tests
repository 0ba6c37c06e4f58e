fn backlog_of(sent: [u8]) -> Backlog {
  var backlog = Backlog(Clock.monotonic())
  backlog.add(sent, Clock.monotonic())
  backlog
}

test "a line may have 16,100 bytes, not counting its end" {
  (longest, end) = ("x".repeat(16_100), each("\n", "\r\n"))
  expect backlog_of("{longest}{end}PING\n").first_line() == :whole(longest.bytes)
  expect backlog_of("{longest}\r").first_line() is :unfinished
  expect backlog_of("{longest}x{each("", end)}").first_line() is :too_long
}

test "an objection counts from its line's end until it's answered, even if it's malformed" {
  var backlog = backlog_of(concat(["PING\nOBJECT", each("", " 1", " one"), " ", [u8(0xff)]]))
  expect not backlog.may_have_objection()
  backlog.add("\nPING\n", Clock.monotonic())
  for _ in 0..2 {
    expect backlog.may_have_objection()
    backlog.remove_first_line()
  }

  expect not backlog.may_have_objection()
}

expect not backlog_of("\n".repeat(65_535)).may_have_objection()
expect backlog_of("\n".repeat(65_536)).may_have_objection()

table Piece | text: Str {
  verb      | "OBJECT"
  start     | "OBJ"
  rest      | "ECT"
  space     | " "
  end       | "\n"
}

// Where there's no piece, a line is answered.
test "a backlog has an objection just when one of its whole lines is one" (pieces: [Piece?]) {
  var backlog = backlog_of(""), lines: List<Text> = [""]
  for piece in pieces {
    if piece is some(sent) {
      backlog.add(sent.text, Clock.monotonic())
      if sent is :end { lines.push("") } else { lines[lines.size - 1] += sent.text }
    } else {
      backlog.remove_first_line()
      if lines.size > 1 { _ = lines.remove(0) }
    }

    expect backlog.may_have_objection()
      == lines[..lines.size - 1].any(line => line.words().first() == "OBJECT")
  }
}
