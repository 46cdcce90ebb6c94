// These tests break each rule in `State.rules` on purpose. The mutations never do, so nothing else
// would notice if a rule were weakened or removed.

fn hour(count: Int) -> Moment { Moment.epoch() + 1h * count }

fn stay(arrived: Int, left: Int? = none) -> Times {
  Times { id: :unique("first"), arrived: hour(arrived), left: left.map(hour) }
}

fn note_by(
  writer: Str,
  text: NoteText = "Go on!",
  hold: Distance? = none,
  runner_id: Str = "rosa",
  revision: Int = 0,
) -> Private<Note> {
  Private(writer, Note {
    runner_id,
    text,
    signature: "Mum",
    hold,
    written: hour(1),
    sent_to: none,
    revision,
  })
}

fn rewritten_by(writer: Str) -> Private<Note> { note_by(writer, text: "Hello", revision: 1) }

// It's hour 5, and Ann has written three notes to Rosa. Rosa has been at Well since hour 2, and Mo
// is posted there and at Ridge.
fn example_state() -> State {
  var state = State {}
  state.checkpoints.insert("well", Checkpoint { name: "Well", distance: 10.0 })
  state.checkpoints.insert("ridge", Checkpoint { name: "Ridge", distance: 25.0 })
  state.checkpoints.insert("finish", Checkpoint { name: "Finish", distance: 40.0 })
  state.runners.insert("rosa", Runner { bib: 17, name: "Rosa" })
  state.posts.insert(("well", "mo"), Post {})
  state.posts.insert(("ridge", "mo"), Post {})
  state.visits.insert(("rosa", "well"), stay(2))
  state.notes.insert("1", note_by("ann"))
  state.notes.insert("held", note_by("ann", hold: 10.1))
  state.notes.insert("read", note_by("ann"))
  state.deliveries.insert("read", Delivery {
    checkpoint_id: "well",
    marshal_id: "mo",
    at: hour(3),
    arrival: stay(2).id,
  })

  state
}

// Returns whether the rules let this person make an edit to the example.
fn is_allowed(user_id: Str, role: Role, make_edit: fn(edit State)) -> Bool {
  is_allowed_from(example_state(), user_id, role, make_edit)
}

fn is_allowed_from(before: State, user_id: Str, role: Role, make_edit: fn(edit State)) -> Bool {
  var after = copy before, tx = saved_state.fake_tx(user_id, hour(5), role.rank())
  make_edit(edit after)
  saved_state.run_rules(before, after, edit tx)
  tx.broken_rule is none
}

test "the order in which the checkpoints are saved makes no difference" (hold: Distance?) {
  (state, least) = (example_state(), hold else 0.1)
  expect state.checkpoints.all().keys() == ["finish", "ridge", "well"]
  journey = state.journey("rosa")
  expect journey.stops.map(stop => stop.id) == ["well", "ridge", "finish"]
  expected: Text? = if least <= 10.0 {
    "well"
  } else if least <= 25.0 {
    "ridge"
  } else if least <= 40.0 {
    "finish"
  } else {
    none
  }

  expect waiting_stop(journey, hold)?.id == expected
}

test "only an organizer can set someone else's name" {
  expect is_allowed("ann", :supporter, state => state.names.put("ann", "Ann"))
  expect not is_allowed("mo", :marshal, state => state.names.put("ann", "Ann"))
  expect is_allowed("olga", :organizer, state => state.names.put("ann", "Ann"))
}

test "only an organizer sets up the race" (role: Role) {
  may = role is :organizer
  ridge = Checkpoint { name: "Ridge", distance: 15.0 }
  expect is_allowed("mo", role, state => state.checkpoints.put("ridge", ridge)) == may
  expect is_allowed("mo", role, state => state.posts.put(("well", "bo"), Post {})) == may
  expect is_allowed("mo", role, state => state.runners.put("kofi", Runner {
    bib: 171,
    name: "Kofi",
  })) == may

  expect is_allowed("mo", role, state => { state.race.start = Moment.epoch() }) == may
  expect is_allowed("mo", role, state => { state.race.name = "Fun run" }) == may
}

test "only those who work a desk record its times" {
  times = stay(4)
  expect is_allowed("mo", :marshal, state => state.visits.put(("rosa", "ridge"), times))
  expect is_allowed("olga", :organizer, state => state.visits.put(("rosa", "finish"), times))
  expect not is_allowed("mo", :marshal, state => state.visits.put(("rosa", "finish"), times))
  expect not is_allowed("mo", :supporter, state => state.visits.put(("rosa", "ridge"), times))
  expect not is_allowed("bo", :marshal, state => remove_arrival(edit state, removal_by("bo")))
}

fn removal_by(remover: Str) -> Removal {
  Removal {
    runner_id: "rosa",
    runner: "Rosa",
    bib: 17,
    checkpoint_id: "well",
    checkpoint: "Well",
    remover_id: remover,
    remover,
    at: hour(5),
    unread_again: 0,
  }
}

fn remove_arrival(edit state: State, record: Removal) {
  state.visits.remove(("rosa", "well"))
  state.removals.put("new", record)
}

test "no arrival is removed without a true record of its own" {
  record = removal_by("mo")
  expect is_allowed("mo", :marshal, state => remove_arrival(edit state, record))
  untrue = each(
    removal_by("pat"),
    Removal { ..record, runner_id: "kofi" },
    Removal { ..record, checkpoint_id: "ridge" },
    Removal { ..record, at: hour(4) },
  )
  expect not is_allowed("mo", :marshal, state => remove_arrival(edit state, untrue))

  var before = example_state()
  before.removals.put("old", record)
  expect not is_allowed_from(before, "mo", :marshal, state => state.visits.remove(("rosa", "well")))
}

test "not even an organizer can change or erase a removal's record" {
  var before = example_state()
  before.removals.put("old", removal_by("olga"))
  expect not is_allowed_from(before, "olga", :organizer, state => state.removals.remove("old"))
  blamed = removal_by("mo")
  expect not is_allowed_from(before, "olga", :organizer, state => state.removals.put("old", blamed))
}

test "no time is recorded in the future" {
  times = each(stay(6), stay(4, left: 6))
  expect not is_allowed("mo", :marshal, state => state.visits.put(("rosa", "ridge"), times))
}

test "a runner who has withdrawn can't arrive, though their earlier times can be put right" {
  var before = example_state()
  before.runners.put("rosa", Runner { bib: 17, name: "Rosa", is_withdrawn: true })
  times = stay(4)
  expect not is_allowed_from(
    before,
    "mo",
    :marshal,
    state => state.visits.put(("rosa", "ridge"), times),
  )
  expect is_allowed_from(before, "mo", :marshal, state => state.visits.put(("rosa", "well"), times))
}

test "an arrival keeps its id" {
  another = Times { ..stay(2), id: :unique("second") }
  expect not is_allowed("mo", :marshal, state => state.visits.put(("rosa", "well"), another))
}

test "a delivery from before arrivals had ids is under one of those, unless it's the earlier" {
  times = Times.upgrade(TimesV1 { arrived: hour(2), left: hour(4) })
  expect times.visit() == Visit { arrived: hour(2), left: hour(4) }
  at = each(1, 2, 3)
  delivery = Delivery { checkpoint_id: "well", marshal_id: "mo", at: hour(at) }
  expect delivery.is_under(times.id) == (at != 1)
  expect not delivery.is_under(:unique("second"))
}

test "a runner's times run in the order of the course" {
  too_early = stay(1)
  expect not is_allowed("mo", :marshal, state => state.visits.put(("rosa", "ridge"), too_early))
  expect not is_allowed("olga", :organizer, state => { state.race.start = hour(3) })

  // A departure counts as well as an arrival, and so does moving a checkpoint past another.
  var before = example_state()
  before.visits.put(("rosa", "ridge"), stay(3))
  too_late = stay(2, left: 4)
  expect not is_allowed_from(
    before,
    "mo",
    :marshal,
    state => state.visits.put(("rosa", "well"), too_late),
  )
  well = Checkpoint { name: "Well", distance: 30.0 }
  expect not is_allowed_from(
    before,
    "olga",
    :organizer,
    state => state.checkpoints.put("well", well),
  )
}

test "a runner or a checkpoint isn't removed while anything depends on it" {
  expect is_allowed("olga", :organizer, state => state.checkpoints.remove("finish"))
  expect not is_allowed("olga", :organizer, state => state.checkpoints.remove("well"))
  expect not is_allowed("olga", :organizer, state => state.runners.remove("rosa"))
  times = stay(4)
  expect not is_allowed("mo", :marshal, state => state.visits.put(("nobody", "well"), times))
}

test "a time alone, or a delivery alone, is enough to keep a checkpoint" {
  var before = example_state()
  before.posts.remove(("well", "mo"))
  if each(true, false) {
    before.visits.remove(("rosa", "well"))
  } else {
    before.deliveries.remove("read")
  }

  expect not is_allowed_from(before, "olga", :organizer, state => state.checkpoints.remove("well"))
}

test "a time alone, or a note alone, is enough to keep a runner" {
  var before = example_state()
  before.runners.insert("kofi", Runner { bib: 171, name: "Kofi" })
  expect is_allowed_from(before, "olga", :organizer, state => state.runners.remove("kofi"))
  before.visits.remove(("rosa", "well"))
  before.visits.insert(("kofi", "well"), stay(2))
  id = each("rosa", "kofi")
  expect not is_allowed_from(before, "olga", :organizer, state => state.runners.remove(id))
}

test "a note, a time or a post can't be given to a runner or a checkpoint that isn't there" {
  stray = Private("ann", Note {
    runner_id: "nobody",
    text: "Hi",
    signature: "Mum",
    hold: none,
    written: hour(5),
    sent_to: none,
    revision: 1,
  })

  expect not is_allowed("ann", :supporter, state => state.notes.put(each("1", "2"), stray))
  times = stay(4)
  expect not is_allowed("olga", :organizer, state => state.visits.put(("rosa", "nowhere"), times))
  expect not is_allowed("olga", :organizer, state => state.posts.put(("nowhere", "mo"), Post {}))
}

test "a checkpoint's posts have to go with it" {
  expect not is_allowed("olga", :organizer, state => state.checkpoints.remove("ridge"))
  expect is_allowed("olga", :organizer, state => {
    state.posts.remove(("ridge", "mo"))
    state.checkpoints.remove("ridge")
  })
}

test "only its writer can write, change or take back an enabled account's note" (role: Role) {
  expect is_allowed("ann", role, state => state.notes.put("1", rewritten_by("ann")))
  expect is_allowed("ann", role, state => state.notes.remove("1"))
  expect not is_allowed("bo", role, state => state.notes.put("2", note_by("ann")))
  expect not is_allowed("bo", role, state => state.notes.put("1", note_by("bo", revision: 1)))
  expect not is_allowed("bo", role, state => state.notes.remove("1"))
}

test "a note that's changed or moved gets a higher revision" {
  var before = example_state()
  before.runners.insert("kofi", Runner { bib: 171, name: "Kofi" })
  before.notes.put("1", note_by("ann", revision: 1))
  revision = each(0, 1, 2)
  note = each(
    note_by("ann", text: "Hi", revision: revision),
    note_by("ann", runner_id: "kofi", revision: revision),
  )
  expect is_allowed_from(before, "ann", :supporter, state => state.notes.put("1", note))
    == (revision == 2)
}

test "only an organizer can delete another's note, if that's undelivered and they're disabled" {
  role: Role = each(:marshal, :organizer)
  (id, is_disabled, is_deleted) = (each("1", "read"), each(true, false), each(true, false))
  var before = example_state(), tx = saved_state.fake_tx("olga", hour(5), role.rank())
  bo = members.add_account(edit tx, "bo", members.no_password(), database)
  if is_disabled {
    members.disable(edit tx, bo.id, members.allowed_by_app(), database)
  }

  before.notes.put(id, note_by(bo.id))

  var after = copy before
  if is_deleted { after.notes.remove(id) } else { after.notes.put(id, rewritten_by(bo.id)) }
  saved_state.run_rules(before, after, edit tx)
  expect (tx.broken_rule is none)
    == (role is :organizer and id == "1" and is_disabled and is_deleted)
}

test "only an organizer can add a note past their allowance" {
  role: Role = each(:supporter, :marshal, :organizer)
  (had, note) = (each(1_999, 2_000, 2_001), note_by("bo"))
  var before = example_state()
  for number in 0..had { before.notes.insert("bo {number}", note) }
  expect is_allowed_from(before, "bo", role, state => state.notes.put("new", note))
    == (had < 2_000 or role is :organizer)

  changed = rewritten_by("bo")
  expect is_allowed_from(before, "bo", role, state => state.notes.put("bo 0", changed))
  expect is_allowed_from(before, "bo", role, state => state.notes.remove("bo 0"))
}

fn may_deliver(user_id: Str, note_id: Str, checkpoint_id: Str, signed: Str = "mo") -> Bool {
  delivery = Delivery { checkpoint_id, marshal_id: signed, at: hour(5) }
  is_allowed(user_id, :marshal, state => state.deliveries.put(note_id, delivery))
}

test "a delivered note isn't delivered again, and doesn't change" {
  expect may_deliver("mo", "1", "well") and not may_deliver("mo", "read", "well")
  expect not is_allowed("olga", :organizer, state => state.deliveries.remove("read"))
  expect not is_allowed("ann", :supporter, state => state.notes.remove("read"))
  expect not is_allowed("ann", :supporter, state => state.notes.put("read", rewritten_by("ann")))
}

fn undo(edit state: State, removes_arrival: Bool = true, tells_writer: Bool = true) {
  state.deliveries.remove("read")
  if removes_arrival { remove_arrival(edit state, removal_by("mo")) }
  if tells_writer { state.misreadings.put("read", Misreading {}) }
}

test "a delivery is only undone along with its arrival, and its writer has to be told" {
  (removes_arrival, tells_writer) = (each(true, false), each(true, false))
  expect is_allowed("mo", :marshal, state => undo(edit state, removes_arrival, tells_writer))
    == (removes_arrival and tells_writer)
}

test "a delivery whose arrival has gone can't be undone along with a later one" {
  var before = example_state()
  before.visits.put(("rosa", "well"), Times { ..stay(2), id: :unique("second") })
  expect not is_allowed_from(before, "mo", :marshal, state => undo(edit state))
}

test "a misreading comes from an undone delivery, and lasts as long as its note" {
  id = each("1", "read")
  expect not is_allowed("mo", :marshal, state => state.misreadings.put(id, Misreading {}))
  var before = example_state()
  before.misreadings.put(id, Misreading {})
  expect not is_allowed_from(before, "mo", :marshal, state => state.misreadings.remove(id))
}

test "a note is only delivered where it waits, while its runner is there" {
  expect not may_deliver("mo", "1", "ridge")
  expect not may_deliver("mo", "held", each("well", "ridge"))
  expect not may_deliver("mo", "no such note", "well")
}

test "a note isn't delivered to a runner who has left or withdrawn" {
  var before = example_state()
  if each(true, false) {
    before.visits.put(("rosa", "well"), stay(2, left: 4))
  } else {
    before.runners.put("rosa", Runner { bib: 17, name: "Rosa", is_withdrawn: true })
  }

  delivery = Delivery { checkpoint_id: "well", marshal_id: "mo", at: hour(5) }
  expect not is_allowed_from(before, "mo", :marshal, state => state.deliveries.put("1", delivery))
}

// Each of these two rules would hide a slip in the other, so they're tried apart.
test "both the routing and the saved distance stop a note that's early" {
  (before, note_id) = (example_state(), each("1", "held"))
  var after = copy before
  after.deliveries.put(note_id, Delivery { checkpoint_id: "well", marshal_id: "mo", at: hour(5) })
  change = Change { before, after, user_id: "mo", rank: Role.marshal.rank(), now: hour(5) }
  expect change.delivers_in_person() == (note_id == "1")
  expect change.delivers_when_due() == (note_id == "1")
}

test "a delivery is stamped with the time at which it's marked" {
  at = each(hour(5) - 1ms, hour(5), hour(5) + 1ms)
  delivery = Delivery { checkpoint_id: "well", marshal_id: "mo", at }
  expect is_allowed("mo", :marshal, state => state.deliveries.put("1", delivery)) == (at == hour(5))
}

test "only those who work a desk deliver there, in their own name" {
  expect not may_deliver("bo", "1", "well", signed: "bo")
  expect not may_deliver("mo", "1", "well", signed: "bo")
}

// ## Paper

fn pack_by(maker_id: Str, made: Int = 5) -> Pack { Pack { id: "pack", maker_id, made: hour(made) } }

fn paper_at(checkpoint_id: Str) -> OnPaper { OnPaper { checkpoint_id, number: 1 } }

// Note 1 has been in Well's pack since hour 3.
fn packed_state() -> State {
  var state = example_state()
  state.packs.insert("well", pack_by("mo", made: 3))
  state.on_paper.insert("1", paper_at("well"))
  state
}

fn may_on_paper(user_id: Str, role: Role, make_edit: fn(edit State)) -> Bool {
  is_allowed_from(packed_state(), user_id, role, make_edit)
}

test "only those who work a desk make its pack, in their own name and at that time" {
  (user_id, maker_id, made) = (each("mo", "bo"), each("mo", "bo"), each(4, 5))
  expect is_allowed(user_id, :marshal, state => state.packs.put("well", pack_by(maker_id, made)))
    == (user_id == "mo" and maker_id == "mo" and made == 5)
  expect not may_on_paper("mo", :marshal, state => state.packs.put("well", pack_by("mo")))
}

test "a note only goes on paper in a new pack, where it's waiting" {
  (id, place, is_new) = (each("1", "held", "read"), each("well", "ridge"), each(true, false))
  var before = example_state()
  if not is_new { before.packs.put(place, pack_by("mo")) }
  expect is_allowed_from(before, "mo", :marshal, state => {
    state.packs.put(place, pack_by("mo"))
    state.on_paper.put(id, paper_at(place))
  }) == (is_new and (id, place) is ("1", "well") | ("held", "ridge"))
}

test "a note on paper keeps its pack and its number" {
  var before = packed_state()
  before.visits.put(("rosa", "well"), stay(2, left: 4))
  expect not is_allowed_from(before, "mo", :marshal, state => {
    state.packs.put("ridge", pack_by("mo"))
    state.on_paper.put("1", paper_at("ridge"))
  })

  renumbered = OnPaper { checkpoint_id: "well", number: 2 }
  expect not may_on_paper("mo", :marshal, state => state.on_paper.put("1", renumbered))
  expect not may_on_paper("mo", :marshal, state => state.on_paper.remove("1"))
}

test "a note on paper isn't changed, taken back or marked at a desk" {
  expect not may_on_paper("ann", :supporter, state => state.notes.put("1", rewritten_by("ann")))
  expect not may_on_paper("ann", each(:supporter, :organizer), state => {
    state.notes.remove("1")
    state.on_paper.remove("1")
  })

  delivery = Delivery { checkpoint_id: "well", marshal_id: "mo", at: hour(5) }
  expect not may_on_paper("mo", :marshal, state => state.deliveries.put("1", delivery))
}

fn close_pack(edit state: State) {
  state.on_paper.remove("1")
  state.packs.remove("well")
}

test "only those who work a desk close its pack" {
  user_id = each("mo", "bo")
  expect may_on_paper(user_id, :marshal, state => close_pack(edit state)) == (user_id == "mo")
}

test "a checkpoint with an open pack isn't moved or removed" {
  var before = example_state()
  before.packs.insert("finish", pack_by("olga"))
  finish = Checkpoint { name: "The end", distance: each(39.9, 40.0, 40.1) }
  expect is_allowed_from(
    before,
    "olga",
    :organizer,
    state => state.checkpoints.put("finish", finish),
  ) == (finish.distance == 40.0)
  expect not is_allowed_from(
    before,
    "olga",
    :organizer,
    state => state.checkpoints.remove("finish"),
  )
}

test "a time sheet comes and goes with its pack" {
  var before = packed_state()
  before.sheet_lines.insert(("well", "rosa"), SheetLine {})
  key: (Text, Text) = (each("well", "ridge"), "kofi")
  expect not is_allowed_from(
    before,
    "mo",
    :marshal,
    state => state.sheet_lines.put(key, SheetLine {}),
  )
  expect not is_allowed_from(
    before,
    "mo",
    :marshal,
    state => state.sheet_lines.remove(("well", "rosa")),
  )
}

// Rosa arrived at hour 2 and the pack was made at hour 3, so this is the right delivery.
fn from_paper() -> Delivery {
  Delivery { checkpoint_id: "well", marshal_id: "mo", at: hour(3), arrival: stay(2).id }
}

fn enter_rosa(edit state: State, delivery: Delivery, checkpoint_id: Str = "well") {
  state.entered.put((checkpoint_id, "rosa"), Entered {})
  state.on_paper.remove("1")
  state.deliveries.put("1", delivery)
}

test "a note on paper is delivered at its pack's checkpoint and time, under the arrival" {
  right = from_paper()
  delivery = each(
    right,
    Delivery { ..right, checkpoint_id: "ridge" },
    Delivery { ..right, marshal_id: "pat" },
    Delivery { ..right, at: hour(2) },
    Delivery { ..right, at: hour(5) },
    Delivery { ..right, arrival: :unique("second") },
  )
  expect may_on_paper("mo", :marshal, state => enter_rosa(edit state, delivery))
    == (delivery == right)
}

test "only its own pack's first entry delivers a note from paper, and takes it off" {
  var before = packed_state()
  before.packs.insert("ridge", pack_by("mo"))
  expect not is_allowed_from(
    before,
    "mo",
    :marshal,
    state => enter_rosa(edit state, from_paper(), "ridge"),
  )
  expect not is_allowed_from(before, "mo", :marshal, state => {
    enter_rosa(edit state, from_paper())
    state.on_paper.put("1", paper_at("well"))
  })

  before.entered.insert(("well", "rosa"), Entered {})
  expect not is_allowed_from(before, "mo", :marshal, state => enter_rosa(edit state, from_paper()))
}

test "a note from paper isn't delivered to a runner who had gone, or before its distance" {
  var before = packed_state()
  match each(1, 2, 3, 4) {
    1 => before.visits.put(("rosa", "well"), stay(2, left: 2))
    2 => before.visits.put(("rosa", "finish"), stay(2))
    3 => before.visits.remove(("rosa", "well"))
    else => before.notes.put("1", note_by("ann", hold: 10.1))
  }

  expect not is_allowed_from(before, "mo", :marshal, state => enter_rosa(edit state, from_paper()))
}

test "a runner is entered in an open pack, by someone who works its desk, until it's closed" {
  (user_id, place) = (each("mo", "bo"), each("well", "ridge"))
  expect may_on_paper(user_id, :marshal, state => state.entered.put((place, "kofi"), Entered {}))
    == (user_id == "mo" and place == "well")

  var before = packed_state()
  before.entered.insert(("well", "kofi"), Entered {})
  expect not is_allowed_from(
    before,
    "mo",
    :marshal,
    state => state.entered.remove(("well", "kofi")),
  )
}

test "a runner who has withdrawn can only arrive where they're entered" {
  var before = packed_state()
  before.runners.insert("kofi", Runner { bib: 171, name: "Kofi", is_withdrawn: true })
  place = each("well", "ridge")
  expect is_allowed_from(before, "mo", :marshal, state => {
    state.entered.put(("well", "kofi"), Entered {})
    state.visits.put(("kofi", place), stay(4))
  }) == (place == "well")
}

test "no note is left on paper once its pack has gone" {
  expect not may_on_paper("mo", :marshal, state => state.packs.remove("well"))
  expect not is_allowed("olga", :organizer, state => state.packs.put("nowhere", pack_by("olga")))
}
