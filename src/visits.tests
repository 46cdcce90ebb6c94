import tasks
import server/scenarios { wait }
import ./checkpoints
import ./main { play }
import ./runners
import ./support/actions { arrival_removal, deliver_next, posted, set_start, write }
import ./support/clock { today }
import ./support/races { camp_race }
import ./tracking

test "two marshals who record the same arrival together save it once" with scenarios {
  play(() => {
    race = camp_race()
    marshals = [posted(race.organizer, "mo", race.well), posted(race.organizer, "nia", race.well)]
    arriving = Server.visits.arrive(race.well, race.rosa)
    replies = tasks.map_index(2, i => marshals[i].post_call(arriving))
    expect replies.count(reply => reply.status() == 200) == 1
    expect replies.count(reply => reply.contains("has already been recorded")) == 1
  })
}

test "a marshal can't touch the times at another checkpoint" with scenarios {
  play(() => {
    race = camp_race()
    (mo, camp, rosa) = (posted(race.organizer, "mo", race.well), race.camp, race.rosa)
    race.organizer.send(Server.visits.arrive(camp, rosa, today("08:00")))
    seen = Visit { arrived: today("08:00") }
    expect mo.send(Server.visits.arrive(camp, race.kofi)) fails e and e.kind is :forbidden
    expect mo.send(Server.visits.leave(camp, [copy rosa])) fails e and e.kind is :forbidden
    expect mo.send(Server.visits.remove(camp, rosa, Seen.of(seen))) fails e and e.kind is :forbidden
    correcting = Server.visits.correct(camp, rosa, Edit.of(seen, Visit { arrived: today("08:30") }))
    expect mo.send(correcting) fails e and e.kind is :forbidden
  })
}

test "an arrival can be entered late, but only at a time that's possible" with scenarios {
  play(() => {
    race = camp_race()
    (office, well, rosa) = (race.organizer, race.well, race.rosa)
    set_start(race.organizer, today("06:00"))
    office.send(Server.visits.arrive(race.camp, rosa, today("08:30")))

    expect office.send(Server.visits.arrive(well, rosa, today("09:05"))) fails e
      and e.message == "That time is in the future."
    expect office.send(Server.visits.arrive(well, rosa, today("05:59"))) fails e
      and e.message == "That's before the race starts."
    expect office.send(Server.visits.arrive(well, rosa)) fails e
      and e.message == "Rosa has been recorded at Camp, so their time here has to be before that."
    expect office.send(Server.visits.arrive(race.dunes, rosa, today("08:29"))) fails e
      and e.message == "Rosa has been recorded at Camp, so their time here has to be after that."
    office.send(Server.visits.arrive(well, rosa, today("07:00")))
  })
}

test "a runner has to arrive before leaving, and leaving twice keeps the first time"
    with scenarios {
  play(() => {
    race = camp_race()
    (office, well, rosa) = (race.organizer, race.well, race.rosa)
    leaving = Server.visits.leave(well, [copy rosa])
    expect office.send(leaving) fails e
      and e.message == "Rosa hasn't been recorded as arriving here."
    office.send(Server.visits.arrive(well, rosa, today("08:00")))
    office.send(leaving)
    wait(5m)
    office.send(leaving)

    // A removal only goes through if it has seen the times as they're saved.
    stale = Visit { arrived: today("08:00") }
    expect office.send(Server.visits.remove(well, rosa, Seen.of(stale))) fails e
      and e.message.contains("changed")
    office.send(Server.visits.remove(well, rosa, Seen.of(Visit { ..stale, left: today("09:00") })))
  })
}

test "a runner who has withdrawn can't arrive anywhere" with scenarios {
  play(() => {
    race = camp_race()
    race.organizer.send(Server.runners.set_withdrawn(race.rosa, true))
    expect race.organizer.send(Server.visits.arrive(race.well, race.rosa)) fails e
      and e.message.starts_with("Rosa has withdrawn.")
  })
}

test "the organizer can't change the race in a way that contradicts its times" with scenarios {
  play(() => {
    race = camp_race()
    office = race.organizer
    office.send(Server.visits.arrive(race.well, race.rosa, today("07:00")))
    office.send(Server.visits.arrive(race.camp, race.rosa, today("08:30")))

    well = checkpoints.Details { name: "Well", distance: 10.0 }
    moving = Server.checkpoints.update(race.well, Edit.of(well, checkpoints.Details {
      ..well,
      distance: 30.0,
    }))

    expect office.send(moving) fails e
      and e.message == "That doesn't fit the times that have already been recorded."
    expect office.send(Server.checkpoints.remove(race.well, Seen.of(well))) fails e
      and e.message.starts_with("Well can't be removed")

    rosa = runners.Details { bib: 17, name: "Rosa", country: "Peru" }
    expect office.send(Server.runners.remove(race.rosa, Seen.of(rosa))) fails e
      and e.message.contains("mark them as withdrawn instead")
  })
}

test "a time that's sent with seconds is recorded to the minute" with scenarios {
  play(() => {
    race = camp_race()
    (office, well, rosa) = (race.organizer, race.well, race.rosa)
    office.send(Server.visits.arrive(well, rosa, today("08:00") + 40s))
    saved = Visit { arrived: today("08:00") }
    expect office.send(Server.tracking.runner(rosa)).journey.stops[0].visit == saved

    typed = Visit { arrived: today("08:10") + 20s, left: today("08:15") + 59s }
    corrected = Visit { arrived: today("08:10"), left: today("08:15") }
    expect office.send(Server.visits.correct(well, rosa, Edit.of(saved, typed))) == corrected
    expect office.send(Server.tracking.runner(rosa)).journey.stops[0].visit == corrected
  })
}

test "a note stays under its arrival through a correction, and isn't under the next"
    with scenarios {
  play(() => {
    race = camp_race()
    (office, well, rosa) = (race.organizer, race.well, race.rosa)
    id = write(office, rosa, "Hello")
    race.arrive(rosa, well, "08:00")
    deliver_next(office, well, rosa)
    wait(10m)
    (first, later) = (Visit { arrived: today("08:00") }, Visit { arrived: today("09:05") })
    _ = office.send(Server.visits.correct(well, rosa, Edit.of(first, later)))
    expect office.send(Server.visits.marks(well, rosa)).map(mark => mark.note_id) == [id]

    office.send(arrival_removal(office, well, rosa, :this_runner))
    race.arrive(rosa, well, "08:00")
    expect office.send(Server.visits.marks(well, rosa)).is_empty()
  })
}
