// These tests break each rule in `State.rules` on purpose. The mutations never do, so nothing else
// would notice if a rule were weakened or removed.

fn example_state() -> State {
  var state = State {}
  state.checkpoints.insert("well", Checkpoint { name: "Well", distance: 10.0 })
  state
}

// Returns whether the rules let this person make an edit to the example.
fn is_allowed(user_id: Str, role: Role, make_edit: fn(edit State)) -> Bool {
  before = example_state()
  var after = copy before, tx = saved_state.fake_tx(user_id, Moment.epoch(), role.rank())
  make_edit(edit after)
  saved_state.run_rules(before, after, edit tx)
  tx.broken_rule is none
}

test "only an organizer can set someone else's name" {
  expect is_allowed("ann", :supporter, state => state.names.put("ann", "Ann"))
  expect not is_allowed("mo", :marshal, state => state.names.put("ann", "Ann"))
  expect is_allowed("olga", :organizer, state => state.names.put("ann", "Ann"))
}

test "only an organizer sets up the race" (role: Role) {
  may = role is :organizer
  ridge = Checkpoint { name: "Ridge", distance: 15.0 }
  expect is_allowed("mo", role, state => state.checkpoints.put("ridge", ridge)) == may
  expect is_allowed("mo", role, state => state.posts.put(("well", "bo"), Post {})) == may
  expect is_allowed("mo", role, state => state.runners.put("kofi", Runner {
    bib: 21,
    name: "Kofi",
  })) == may

  expect is_allowed("mo", role, state => { state.race.start = Moment.epoch() }) == may
}
