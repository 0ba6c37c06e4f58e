// Most of these tests break each rule in `State.rules` on purpose, which the commands never do.

const sale: ReadingId = ("nora", 1)

fn state_with_sale() -> State {
  var state = State {}
  _ = state.add_reading("nora", "Sale", Moment.epoch())
  state
}

fn is_allowed(before: State, make_edit: fn(edit State) fails Refusal) -> Bool {
  var after = copy before, tx = saved_state.fake_tx("", Moment.epoch())
  make_edit(edit after)
  saved_state.run_rules(before, after, edit tx)
  tx.broken_rule is none
}

test "a record can only grow" {
  before = state_with_sale()
  entry = Entry { at: Moment.epoch(), event: :joined(:notary) }
  expect is_allowed(before, state => state.record(sale, entry.at, entry.event))
  expect not is_allowed(before, state => state.entries.put(("nora", 1, 1), entry))
  expect not is_allowed(before, state => state.entries.remove(("nora", 1, 1)))
}

test "a clause can't be relayed in a reading that isn't in session" {
  event = Event.read_out(1, 1, [], "The price is 100.")
  expect not is_allowed(state_with_sale(), state => state.record(sale, Moment.epoch(), event))
}

test "outside a session, a bare objection can go on record, but nothing else about one" {
  (event, is_bare) = each(
    (Event.objected(1, "bea", 1, 1, none), true),
    (Event.objected(1, "bea", 1, 1, "Too dear."), false),
    (Event.withdrawn(1), false),
    (Event.overruled(1, "No."), false),
  )

  expect is_allowed(state_with_sale(), state => state.record(sale, Moment.epoch(), event))
    == is_bare
}

test "the record of a reading that has ended is sealed" {
  var before = state_with_sale()
  before.update(sale, Moment.epoch(), (reading, events) => {
    reading.cancel()
    events.push(:canceled)
  })

  expect not is_allowed(before, state => state.record(sale, Moment.epoch(), :resumed))
}

test "a code has separate quotas of objections, questions and joins" {
  var state = state_with_sale()
  code = invitations.hash("code")
  expect state.add_invitation(code, Invitation { reading: sale, person: "bea" })
  for _ in 0..100 { state.use_quota(sale, "bea", :objections) }
  expect state.use_quota(sale, "bea", :objections) fails :full
  for _ in 0..1_000 { state.use_quota(sale, "bea", :questions) }
  expect state.use_quota(sale, "bea", :questions) fails :full
  for _ in 0..1_000 { state.use_quota(sale, "bea", :joins) }
  expect state.use_quota(sale, "bea", :joins) fails :full
}

test "a reading is saved only with an entry that says what happened" {
  var state = state_with_sale()
  state.update(sale, Moment.epoch(), (reading, _) => reading.cancel())
  expect not state.reading(sale).has_ended()
}
