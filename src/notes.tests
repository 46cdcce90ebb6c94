import server/scenarios { anonymous, kill, start }
import ./account { joined }
import ./checkpoints
import ./desk
import ./main { play }
import ./runners
import ./support/actions { write }
import ./support/answers { places }
import ./support/races { camp_race }
import ./visits

test "notes follow their runner down the course, and come back after the finish" with scenarios {
  play(() => {
    (race, ann) = (camp_race(), joined("ann"))
    (office, rosa) = (race.organizer, race.rosa)
    _ = write(ann, rosa, "Past the marathon!", hold: 42.2)
    _ = write(ann, rosa, "Good luck")
    race.arrive(rosa, race.well, "07:00")
    race.arrive(race.kofi, race.coast, "07:00")
    expect places(ann) == ["Well", "Dunes"]

    office.send(Server.visits.leave(race.well, [copy rosa]))
    _ = write(ann, rosa, "Keep going")
    expect places(ann) == ["Camp", "Camp, missed Well", "Dunes"]

    office.send(Server.visits.arrive(race.coast, rosa))
    expect places(ann) == ["Coast, missed Camp", "Coast, missed Well", "Coast, missed Dunes"]
    office.send(Server.visits.leave(race.coast, [copy rosa]))
    expect places(ann) == ["returned", "returned", "returned"]
  })
}

test "a note follows changes to the course, and a withdrawal that's taken back" with scenarios {
  play(() => {
    (race, ann) = (camp_race(), joined("ann"))
    office = race.organizer
    _ = write(ann, race.rosa, "Halfway", hold: 30.0)
    oasis = checkpoints.Details { name: "Oasis", distance: 30.0 }
    oasis_id = office.send(Server.checkpoints.add(oasis))
    expect places(ann) == ["Oasis"]
    office.send(Server.checkpoints.remove(oasis_id, Seen.of(oasis)))
    expect places(ann) == ["Dunes"]
    office.send(Server.runners.set_withdrawn(race.rosa, true))
    expect places(ann) == ["returned"]
    office.send(Server.runners.set_withdrawn(race.rosa, false))
    expect places(ann) == ["Dunes"]

    rosa = runners.Details { bib: 17, name: "Rosa", country: "Peru" }
    expect office.send(Server.runners.remove(race.rosa, Seen.of(rosa))) fails e
      and e.message.contains("has times or notes")
  })
}

test "nobody else can see, change or take back a note, even the organizer" with scenarios {
  play(() => {
    (race, ann) = (camp_race(), joined("ann"))
    (id, letter) = (write(ann, race.rosa, "Hello"), Letter { text: "Hello", signature: "Mum" })
    for other in [joined("bo"), copy race.organizer] {
      expect places(other).is_empty()
      expect other.send(Server.notes.take_back(id, Seen.of(letter))) fails e
        and e.kind is :not_found
      expect other.send(Server.notes.rewrite(id, Edit.of(letter, Letter {
        ..letter,
        text: "Give up",
      }))) fails e and e.kind is :not_found
    }

    expect anonymous().send(Server.notes.write(race.rosa, letter)) fails e and e.kind is :signed_out
    expect ann.send(Server.notes.mine())[0].notes[0].letter == letter
  })
}

test "a note is saved once, even if it's sent again after the server is killed" with scenarios {
  play(() => {
    (race, ann) = (camp_race(), joined("ann"))
    same_call = ann.with_header("idempotency-key", "k1")
    _ = write(same_call, race.rosa, "Hello")
    kill()
    start([])
    _ = write(same_call, race.rosa, "Hello")
    expect places(ann) == ["Well"]
  })
}

test "one person can't write more than 100 notes to a runner" with scenarios {
  play(() => {
    (race, ann) = (camp_race(), joined("ann"))
    for number in 1..=100 { _ = write(ann, race.rosa, "Note {number}") }
    expect write(ann, race.rosa, "One more") fails e
      and e.message == "You can't write more than 100 notes to Rosa."
    _ = write(ann, race.kofi, "Hello")
    _ = write(joined("bo"), race.rosa, "Hello")
  })
}

test "one person can't write more than 2,000 notes in all, whoever they're to" with scenarios {
  set_time_limit(5m)
  play(() => {
    (race, ann) = (camp_race(), joined("ann"))
    field = List.filled_by(20, i => "{201 + i}, Runner {i}").join("\n")
    _ = race.organizer.send(Server.runners.add_pasted(field))
    var last = ""
    for runner in race.organizer.send(Server.runners.list()) {
      if runner.details.bib < 201 { continue }
      for _ in 0..100 { last = write(ann, runner.id, "Hello") }
    }

    expect write(ann, race.rosa, "One more") fails e
      and e.message == "You can't have more than 2,000 notes in all."
    _ = write(joined("bo"), race.rosa, "Hello")

    // She can still change a note, and taking one back makes room for another.
    (first, second) =
      (Letter { text: "Hello", signature: "Mum" }, Letter { text: "Hi", signature: "Mum" })
    _ = ann.send(Server.notes.rewrite(last, Edit.of(first, second)))
    ann.send(Server.notes.take_back(last, Seen.of(second)))
    _ = write(ann, race.rosa, "One more")
  })
}

test "a note that moves because its checkpoint was remeasured hasn't missed anyone" with scenarios {
  play(() => {
    (race, ann) = (camp_race(), joined("ann"))
    _ = write(ann, race.rosa, "Ten down!", hold: 10.0)
    well = checkpoints.Details { name: "Well", distance: 10.0 }
    shortening = Edit.of(well, checkpoints.Details { ..well, distance: 9.8 })
    _ = race.organizer.send(Server.checkpoints.update(race.well, shortening))
    expect places(ann) == ["Camp"]
  })
}

test "a note that's given a new distance starts afresh from there" with scenarios {
  play(() => {
    (race, ann) = (camp_race(), joined("ann"))
    id = write(ann, race.rosa, "Hello", hold: 60.0)
    held = Letter { text: "Hello", signature: "Mum", hold: 60.0 }
    _ = ann.send(Server.notes.rewrite(id, Edit.of(held, Letter { ..held, hold: none })))
    expect places(ann) == ["Well"]
    race.arrive(race.rosa, race.camp, "08:00")
    expect places(ann) == ["Camp, missed Well"]
  })
}

test "a change to any part of a note reaches both its writer and the desk" with scenarios {
  play(() => {
    (race, ann) = (camp_race(), joined("ann"))
    (id, first) = (write(ann, race.rosa, "Hello"), Letter { text: "Hello", signature: "Mum" })
    second = each(
      Letter { ..first, text: "Hi" },
      Letter { ..first, signature: "Mum and Dad" },
      Letter { ..first, hold: 10.0 },
    )

    expect ann.send(Server.notes.rewrite(id, Edit.of(first, second))) == second
    expect ann.send(Server.notes.mine())[0].notes[0].letter == second
    at_desk = race.organizer.send(Server.desk.notes_for(race.well, race.rosa))[0]
    expect Letter { text: at_desk.slip.text, signature: at_desk.slip.signature, hold: at_desk.hold }
      == second
  })
}

test "a note's revision counts a change that's undone, but not a save that changes nothing"
    with scenarios {
  play(() => {
    (race, ann) = (camp_race(), joined("ann"))
    (id, first) = (write(ann, race.rosa, "Hello"), Letter { text: "Hello", signature: "Mum" })
    second = Letter { ..first, text: "Hi" }
    for revision, change in [
      Edit.of(first, first),
      Edit.of(first, second),
      Edit.of(second, first),
    ] {
      _ = ann.send(Server.notes.rewrite(id, change))
      expect ann.send(Server.notes.mine())[0].notes[0].revision == revision
    }
  })
}
