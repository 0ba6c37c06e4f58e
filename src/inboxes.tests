test "a caller is awaited if their connection was stopped before its input could be looked at" {
  var unanswered = new()
  code = invitations.hash("a code")
  session = Session { reading: ("nora", 1), attendee: :person("bea"), key: ConnectionKey(1) }
  unanswered.open(session, :code(code), Clock.monotonic())
  unanswered.note_arrival(session.key)
  has_lost_input = each(true, false)
  unanswered.close(session.key, has_lost_input)
  expect unanswered.possible_objectors(session.reading).has(code) == has_lost_input
}
