test "a caller is awaited if their connection was stopped before its input could be looked at" {
  var callers = new()
  sale: ReadingId = ("nora", 1)
  (key, code) = (ConnectionKey(1), invitations.hash("a code"))
  callers.open(key, sale, code)
  callers.note_arrival(key)
  has_lost_input = each(true, false)
  callers.close(key, has_lost_input)
  expect callers.of_reading(sale).has(code) == has_lost_input
}
