// A writer moves a note to another runner.
import calls { Edit, Seen }
import tasks
import server/scenarios { TestClient, kill, start }
import ./main { play }
import ./notes { Letter }
import ./packs
import ./runners
import ./support/actions { arrival_removal, deliver_next, marking, move_to, pass_through, write }
import ./support/answers { addressees, count_on_paper, places, printed_notes, unread_at, words_at }
import ./support/clock { today }
import ./support/races { Misaddressed, Staffed, misaddressed_race }
import ./visits
import ./printout

test "a moved note takes its place by when it was written, and stays once it's delivered"
    with scenarios {
  play(() => {
    Misaddressed { race, a, .. } = misaddressed_race()
    Staffed { mo, ann, well, rosa, omar, .. } = race
    ann.send(move_to(omar, a))
    if each(false, true) {
      kill()
      start([])
    }

    expect addressees(ann) == ["Note C for Rosa", "Note A for Omar"]
    expect ann.send(Server.notes.mine())[1].notes[0].written.round_down(1m) == today("09:30")
    expect words_at(mo, well, omar) == ["Note A", "Note B"] and words_at(mo, well, rosa).is_empty()

    mo.send(Server.visits.arrive(well, omar))
    mo.send(marking(well, omar, a, "Note A"))
    expect ann.send(move_to(rosa, a, revision: 1)) fails e
      and e.message.contains("already been read out")
    expect places(ann) == ["Ridge", "delivered at Well"]
  })
}

test "a moved note starts afresh, and can then miss its new runner" with scenarios {
  play(() => {
    Misaddressed { race, a, c } = misaddressed_race()
    Staffed { mo, ann, well, rosa, omar, .. } = race
    pass_through(mo, well, rosa)
    expect places(ann) == ["Ridge", "Ridge, missed Well"]
    for id in [copy a, copy c] { ann.send(move_to(omar, id)) }
    expect addressees(ann) == ["Note C for Omar", "Note A for Omar"]
    expect places(ann) == ["Ridge", "Well"]
    pass_through(mo, well, omar)
    expect places(ann) == ["Ridge", "Ridge, missed Well"]
  })
}

test "a moved note hasn't missed its new runner where they'd already left" with scenarios {
  play(() => {
    Misaddressed { race, a, .. } = misaddressed_race()
    pass_through(race.mo, race.well, race.omar)
    race.ann.send(move_to(race.omar, a))
    expect places(race.ann) == ["Ridge", "Ridge"]
  })
}

test "only its writer can move a note, and only to another runner on the start list"
    with scenarios {
  play(() => {
    Misaddressed { race, a, .. } = misaddressed_race()
    Staffed { organizer, mo, ann, bo, rosa, omar, .. } = race
    for other in [copy bo, copy mo, copy organizer] {
      expect other.send(move_to(omar, a)) fails e and e.kind is :not_found
    }

    expect ann.send(move_to(rosa, a)) fails e
      and e.message == "That note is already for that runner."
    expect ann.send(move_to("nobody", a)) fails e and e.kind is :not_found
    expect addressees(ann) == ["Note C for Rosa", "Note A for Rosa"]
  })
}

test "a move is refused after any other change or move, even one that was undone" with scenarios {
  play(() => {
    Misaddressed { race, a, .. } = misaddressed_race()
    Staffed { organizer, ann, rosa, omar, .. } = race
    yuki = organizer.send(Server.runners.add(runners.Details { bib: 8, name: "Yuki" }))
    first = Letter { text: "Note A", signature: "Mum" }
    rewritten: Letter? = each(
      none,
      Letter { ..first, text: "Hi" },
      Letter { ..first, signature: "Dad" },
      Letter { ..first, hold: 5.0 },
    )

    for is_undoing in [false, true] {
      if rewritten is some(second) {
        change = if is_undoing { Edit.of(second, first) } else { Edit.of(first, second) }
        _ = ann.send(Server.notes.rewrite(a, change))
      } else {
        ann.send(if is_undoing { move_to(rosa, a, revision: 1) } else { move_to(omar, a) })
      }

      expect ann.send(move_to(yuki, a)) fails e and e.message.contains("changed or moved")
    }

    expect addressees(ann) == ["Note C for Rosa", "Note A for Rosa"]
  })
}

test "a moved note still says that it was read to the wrong runner" with scenarios {
  play(() => {
    Misaddressed { race, a, .. } = misaddressed_race()
    Staffed { mo, ann, well, rosa, omar, .. } = race
    mo.send(Server.visits.arrive(well, rosa))
    deliver_next(mo, well, rosa)
    mo.send(arrival_removal(mo, well, rosa, :someone_else))
    ann.send(move_to(omar, a))
    thread = copy ann.send(Server.notes.mine())[1]
    expect thread.runner.id == omar and thread.notes[0].was_misread
  })
}

test "a note on paper can't be moved, and a moved note doesn't join an open pack" with scenarios {
  play(() => {
    Misaddressed { race, a, .. } = misaddressed_race()
    Staffed { mo, ann, well, rosa, omar, .. } = race
    pack_id = mo.send(Server.packs.make(well))
    expect ann.send(move_to(omar, a)) fails e and e.message.contains("is on paper")
    ann.send(move_to(omar, write(ann, rosa, "Note D")))
    expect count_on_paper(mo, well) == 2 and words_at(mo, well, omar) == ["Note D"]

    mo.send(Server.packs.close(well, pack_id, Seen.of(2)))
    ann.send(move_to(omar, a))
    expect words_at(mo, well, omar) == ["Note A", "Note B", "Note D"]
  })
}

test "moving can't give one person more than 100 notes to a runner" with scenarios {
  play(() => {
    Misaddressed { race, a, c } = misaddressed_race()
    Staffed { ann, rosa, omar, .. } = race
    for _ in 0..99 { _ = write(ann, omar, "Hello") }
    ann.send(move_to(omar, a))
    expect ann.send(move_to(omar, c)) fails e and e.message.contains("100 notes to Omar")
    ann.send(move_to(rosa, a, revision: 1))
    ann.send(move_to(omar, c))
  })
}

test "a note that's marked as it's moved is delivered to its old runner, or unread for its new one"
    with scenarios {
  set_time_limit(5m)
  simulate(only: [], () => play(() => {
    Misaddressed { race, a, .. } = misaddressed_race()
    Staffed { mo, ann, well, rosa, omar, .. } = race
    for runner in [copy rosa, copy omar] { mo.send(Server.visits.arrive(well, runner)) }
    (is_marked, is_moved) = tasks.all(
      () => mo.post_call(marking(well, rosa, a, "Note A")).status() == 200,
      () => ann.post_call(move_to(omar, a)).status() == 200,
    )
    expect is_marked != is_moved
    if is_marked {
      expect addressees(ann)[1] == "Note A for Rosa" and places(ann)[1] == "delivered at Well"
    } else {
      expect addressees(ann)[1] == "Note A for Omar" and unread_at(mo, well, omar) == 2
    }
  }))
}

test "a note that's moved as a pack is made is printed under the runner whom it's for"
    with scenarios {
  set_time_limit(5m)
  simulate(only: [], () => play(() => {
    Misaddressed { race, a, .. } = misaddressed_race()
    Staffed { mo, ann, well, omar, .. } = race
    (pack_id, is_moved) = tasks.all(
      () => mo.send(Server.packs.make(well)),
      () => ann.post_call(move_to(omar, a)).status() == 200,
    )
    pages = mo.send(Server.printout.of_pack(well, pack_id)).pages
    expect pages.map(page => page.runner.name).join(", ")
      == if is_moved { "Omar" } else { "Rosa, Omar" }
    expect printed_notes(mo, well, pack_id) == ["1 Note A", "2 Note B"]
  }))
}
