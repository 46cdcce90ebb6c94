import calls { Edit, Seen }
import server/access_test { Customer }
import server/request_search
import server/scenarios { TestClient, anonymous }
import server/two_worlds
import ./account { joined, signed_in }
import ../share/course { Km }
import ../share/journey { Visit }
import ./checkpoints
import ./desk
import ./entries
import ./main { play }
import ./moderation
import ./notes { Letter }
import ./packs
import ./people { id_of, invited }
import ./posts
import ./printout
import ./runners
import ./support/actions { arrival_removal, deliver_next, entry, move_to, posted, stay, write }
import ./support/clock { today }
import ./support/races { CampRace, camp_race }
import ./visits

// This fails if a user can see or change what's another's, or use what's only for a higher role. It
// finds each export by itself.
test "each route keeps users apart" with scenarios {
  set_time_limit(5m)
  access_test.run(play, set_up_users, [
    :shared("/_calls/account/join"),
    :shared("/_calls/reset/*"),
    :shared("/_calls/race/details"),
    :shared("/_calls/tracking/*"),
    :shared_input("/_calls/notes/write", "runner_id"),  // Anyone may write to any runner.
    :shared_input("/_calls/notes/move", "runner_id"),
  ])
}

// The test above lets a `:shared` route send anything. This one plays a scene twice, changing only
// a secret, and fails if any route then sends an outsider something different.
test "only an organizer can tell what someone's email address is" with scenarios {
  set_time_limit(5m)
  two_worlds.run(play, worlds => {
    (race, (bo, _)) = (camp_race(), invited("bo"))
    (organizer, mo) = (race.organizer, posted(race.organizer, "mo", race.well))
    race.arrive(race.rosa, race.well, "08:00")
    _ = worlds.secretly_either(
      owner: organizer,
      outsiders: [bo, mo, anonymous()],
      () => organizer.post_call(Server.people.invite("Ann", "ann@example.com", :supporter)),
      () => organizer.post_call(Server.people.invite("Ann", "amy@example.com", :supporter)),
    )

    try_calls(race, bo)
    try_calls(race, mo)
  })
}

test "other supporters and other desks can't tell what a note says, or whom it's for"
    with scenarios {
  set_time_limit(5m)
  two_worlds.run(play, worlds => {
    (race, ann, bo) = (camp_race(), joined("ann"), joined("bo"))
    mo = posted(race.organizer, "mo", race.well)
    race.arrive(race.rosa, race.well, "08:00")
    _ = write(bo, race.rosa, "Go on, Rosa")
    first = Letter { text: "Marry me", signature: "Ann", hold: 60.0 }
    second = Letter { text: "The cat is fine", signature: "Mum", hold: 10.1 }
    _ = worlds.secretly_either(
      owner: ann,
      outsiders: [bo, mo, anonymous()],
      () => ann.post_call(Server.notes.write(race.rosa, first)),
      () => ann.post_call(Server.notes.write(race.kofi, second)),
    )

    try_calls(race, bo)
    try_calls(race, mo)
  })
}

test "other supporters and other desks can't tell that a note was written at all" with scenarios {
  set_time_limit(5m)
  two_worlds.run(play, worlds => {
    (race, ann, bo) = (camp_race(), joined("ann"), joined("bo"))
    mo = posted(race.organizer, "mo", race.well)
    race.arrive(race.rosa, race.well, "08:00")
    _ = write(ann, race.kofi, "So that Ann has something to read")
    letter = Letter { text: "Marry me", signature: "Ann", hold: 10.1 }
    _ = worlds.secretly(
      owner: ann,
      outsiders: [bo, mo, anonymous()],
      () => ann.post_call(Server.notes.write(race.rosa, letter)),
    )

    _ = write(bo, race.rosa, "Go on, Rosa")
    deliver_next(mo, race.well, race.rosa)
    try_calls(race, bo)
    try_calls(race, mo)
  })
}

test "other supporters and other desks can't tell what a note on paper says" with scenarios {
  set_time_limit(5m)
  two_worlds.run(play, worlds => {
    (race, ann, bo) = (camp_race(), joined("ann"), joined("bo"))
    (organizer, mo) = (race.organizer, posted(race.organizer, "mo", race.well))
    race.arrive(race.rosa, race.well, "08:00")
    first = Letter { text: "Marry me", signature: "Ann", hold: 10.1 }
    second = Letter { text: "The cat is fine", signature: "Mum", hold: 25.0 }
    _ = worlds.secretly_either(
      owner: ann,
      outsiders: [bo, mo, anonymous()],
      () => ann.post_call(Server.notes.write(race.rosa, first)),
      () => ann.post_call(Server.notes.write(race.rosa, second)),
    )

    _ = write(bo, race.rosa, "Go on, Rosa", hold: 25.0)
    pack_ids = [organizer.send(Server.packs.make(race.camp)), mo.send(Server.packs.make(race.well))]
    for outsider in [copy bo, copy mo] {
      try_calls(race, outsider)
      for place in [copy race.well, copy race.camp] {
        for pack_id in pack_ids {
          _ = outsider.post_call(Server.printout.of_pack(place, pack_id))
          _ = outsider.post_call(Server.entries.find(place, pack_id, 17))
        }
      }
    }
  })
}

// two_worlds can't make up the arguments of these, so a scene has its outsiders send them. Rosa has
// to have arrived at Well at 08:00.
fn try_calls(race: CampRace, outsider: TestClient) {
  _ = outsider.post_call(Server.runners.add_pasted("8, Yuki"))
  (was, now) =
    (Visit { arrived: today("08:00") }, Visit { arrived: today("08:00"), left: today("08:30") })
  may_correct = not outsider.send(Server.posts.mine()).is_empty()
  for change in [Edit.of(was, now), Edit.of(now, was)] {
    reply = outsider.post_call(Server.visits.correct(race.well, race.rosa, change))
    expect reply.status() == if may_correct { 200 } else { 403 }
  }

  own_id = write(outsider, race.kofi, "Oops")
  outsider.send(move_to(race.rosa, own_id))
  outsider.send(Server.notes.take_back(own_id, Seen.of(Letter { text: "Oops", signature: "Mum" })))

  deleting = Server.moderation.delete_undelivered(id_of(race.organizer, "bo"), Seen.of(1))
  expect outsider.post_call(deleting).status() == 403
  for place in [copy race.well, copy race.camp, copy race.coast] {
    for runner in [copy race.rosa, copy race.kofi] {
      _ = outsider.post_call(Server.desk.notes_for(place, runner))
      _ = outsider.post_call(Server.desk.on_paper(place, runner))
      _ = outsider.post_call(Server.visits.marks(place, runner))
      expect outsider.post_call(Server.moderation.writers(place, runner)).status() == 403
    }
  }
}

// The first test can't repeat these calls, since each works only once.
test "only an organizer can add a checkpoint or a runner, or withdraw an invitation"
    with scenarios {
  play(() => {
    (person, _) = invited("mo", each(:supporter, :marshal))
    adding_checkpoint = Server.checkpoints.add(checkpoints.Details { name: "Well", distance: 10.0 })
    adding_runner = Server.runners.add(runners.Details { bib: 17, name: "Rosa" })
    expect person.send(adding_checkpoint) fails e and e.kind is :forbidden
    expect person.send(adding_runner) fails e and e.kind is :forbidden
    expect person.send(Server.runners.add_pasted("17, Rosa")) fails e and e.kind is :forbidden

    organizer = signed_in("admin")
    organizer.send(Server.people.invite("cy", "cy@example.com", :supporter))
    withdrawing = Server.people.withdraw(id_of(organizer, "cy"))
    expect person.send(withdrawing) fails e and e.kind is :forbidden
    organizer.send(withdrawing)
    expect organizer.send(Server.people.list()).all(listed => listed.name != "cy")
  })
}

// What a marshal may use comes after `except`, so a route that's added later is refused too.
const not_for_marshals = """
  /_calls/* except /_calls/account/* /_calls/reset/* /_calls/session /_calls/sign_out
  /_calls/race/details /_calls/posts/mine /_calls/visits/* /_calls/tracking/* /_calls/notes/* /_calls/desk/* /_calls/roster/*
  /_calls/packs/at_desk /_calls/packs/make /_calls/packs/close /_calls/printout/* /_calls/entries/*
  """

// This is called for each of two supporters, on one server.
fn set_up_users(name: Str) -> Customer {
  (user, signed_out, organizer) = (joined(name), joined("old-{name}"), signed_in("admin"))
  expect signed_out.post("/_calls/sign_out", "").status() == 204
  ((marshal, marshal_id), (leaver, leaver_id)) =
    (invited("marshal-{name}", :marshal), invited("left-{name}", :organizer))
  number = if name == access_test.names[0] { 1 } else { 2 }
  runner_id = organizer.send(Server.runners.add(runners.Details { bib: number, name: "Rosa" }))
  well = organizer.send(Server.checkpoints.add(checkpoints.Details {
    name: "Well",
    distance: Km.units(number),
  }))

  _ = organizer.send(Server.runners.add_pasted("{number + 10}, Kofi"))
  organizer.send(Server.people.invite("spare", "spare-{name}@example.com", :marshal))
  spare_id = id_of(organizer, "spare-{name}")
  organizer.send(Server.posts.add(well, spare_id))
  organizer.send(Server.posts.add(well, marshal_id))
  for text in ["Love from {name}", "More from {name}"] { _ = write(user, runner_id, text) }
  _ = write(leaver, runner_id, "Goodbye from {name}")
  marshal.send(Server.visits.arrive(well, runner_id, today("08:00")))
  slip = copy marshal.send(Server.desk.notes_for(well, runner_id))[0].slip
  marshal.send(Server.desk.deliver(well, runner_id, Seen.of(slip)))
  arrival = Visit { arrived: today("08:00") }
  _ = marshal.send(Server.visits.correct(well, runner_id, Edit.of(arrival, Visit {
    arrived: today("07:50"),
  })))

  // One arrival is removed with no question about notes, and one with an answer.
  other_id = organizer.send(Server.runners.add(runners.Details { bib: number + 20, name: "Omar" }))
  _ = write(marshal, other_id, "Hello from {name}")
  marshal.send(Server.visits.arrive(well, other_id, today("08:00")))
  marshal.send(arrival_removal(marshal, well, other_id))
  marshal.send(Server.visits.arrive(well, other_id, today("08:00")))
  deliver_next(marshal, well, other_id)
  marshal.send(arrival_removal(marshal, well, other_id, :someone_else))

  (abuser, abuser_id) = invited("abuser-{name}")
  _ = write(abuser, runner_id, "Give up, says {name}")
  organizer.send(Server.people.set_disabled(abuser_id, true))
  _ = organizer.send(Server.moderation.delete_undelivered(abuser_id, Seen.of(1)))

  // The user is left with one note on paper, and two that they can still change.
  marshal.send(Server.visits.arrive(well, other_id, today("08:00")))
  pack_id = marshal.send(Server.packs.make(well))
  unread = marshal.send(Server.notes.mine())[0].notes.map(note => note.id)
  _ = marshal.send(
    entry(well, pack_id, other_id, stay("08:00", "08:10"), unread: unread, was: stay("08:00"))
  )
  _ = write(user, runner_id, "Later from {name}")
  user.send(move_to(runner_id, write(user, other_id, "Moved by {name}")))

  Customer {
    people: [user],
    staff: [copy organizer, copy marshal],
    staff_only: [
      "/_calls/people/*", "/_calls/checkpoints/*", "/_calls/posts/add", "/_calls/posts/remove",
      "/_calls/race/update", "/_calls/runners/*", "/_calls/visits/*", "/_calls/desk/*",
      "/_calls/roster/*", "/_calls/removals/*", "/_calls/moderation/*", "/_calls/packs/*",
      "/_calls/printout/*", "/_calls/entries/*",
    ],
    refused: [(signed_out, "/_calls/account/me"), (marshal, not_for_marshals)],
    leavers: [(leaver, organizer.new_call(Server.people.set_disabled(leaver_id, true)))],
  }
}

test "no request breaks a rule or panics" (seed: request_search.Seed) with scenarios {
  set_time_limit(5m)
  request_search.run(play, seed, set_up_users)
}
