fn backlog_of(sent: [u8]) -> Backlog {
  var backlog = Backlog()
  backlog.add(sent)
  backlog
}

test "a line may have 16,100 bytes, not counting its end" {
  (longest, end) = ("x".repeat(16_100), each("\n", "\r\n"))
  expect backlog_of("{longest}{end}PING\n").first_line() == :whole(longest.bytes)
  expect backlog_of("{longest}\r").first_line() is :unfinished
  expect backlog_of("{longest}x{each("", end)}").first_line() is :too_long
}

test "an objection counts from its line's end until it's answered, even if it's malformed" {
  var backlog = backlog_of(concat(["PING\nOBJECT", each("", " 1", " one"), " ", [u8(0xff)]]))
  expect not backlog.may_have_objection()
  backlog.add("\nPING\n")
  for _ in 0..2 {
    expect backlog.may_have_objection()
    backlog.remove_first_line()
  }

  expect not backlog.may_have_objection()
}

expect not backlog_of("\n".repeat(65_535)).may_have_objection()
expect backlog_of("\n".repeat(65_536)).may_have_objection()
