fn chair(key: Int) -> Session {
  Session { reading: ("nora", 1), attendee: :notary, key: ConnectionKey(key) }
}

test "the arrival that's later in the record stays, whichever is noted first" {
  var newest = new()
  for at in each([3, 5], [5, 3]) { _ = newest.note_arrival(chair(at), at) }
  expect newest.is_replaced(chair(3)) and not newest.is_replaced(chair(5))
}
