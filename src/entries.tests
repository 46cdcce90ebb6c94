import calls { Seen }
import tasks
import server/scenarios { TestClient, kill, start, wait }
import ./main { play }
import ./notes { Letter }
import ./packs
import ./runners
import ./support/actions { arrival_removal, deliver_next, entry, stay }
import ./support/answers {
  count_on_paper, notes_of, places, printed_notes, unread_at, visit_to_well,
}
import ./support/clock { today, wait_until }
import ./support/races { Packable, Staffed, packable_race }
import ./tracking

fn receipts(writer: TestClient) -> List<(Text, Text, Text, Moment)> {
  notes_of(writer).filter_map(note => {
    :delivered(receipt) = note.status else return none
    some((Text(note.letter.text), receipt.place, receipt.marshal, receipt.at))
  })
}

test "a note that was read is delivered at its pack's checkpoint, and one that wasn't moves on"
    with scenarios {
  play(() => {
    packable = packable_race()
    Packable { race: Staffed { mo, pat, nia, ann, well, ridge, rosa, .. }, b, c, .. } = packable
    id = packable.make_pack()
    wait_until(today("13:00"))
    nia.send(Server.visits.arrive(ridge, rosa))
    expect printed_notes(nia, ridge, nia.send(Server.packs.make(ridge))) == ["1 Note D"]
    wait_until(today("15:00"))
    _ = pat.send(entry(well, id, rosa, stay("10:00", "10:10"), read: [copy b], unread: [copy c]))
    expect receipts(ann) == [("Note B", "Well", "pat", today("10:00"))]
    expect visit_to_well(ann, rosa) == Visit { arrived: today("10:00"), left: today("10:10") }
    expect printed_notes(mo, well, id) == ["3 Note A"] and unread_at(nia, ridge, rosa) == 1
    deliver_next(nia, ridge, rosa)

    kill()
    start([])
    expect mo.send(entry(well, id, rosa, stay("10:00"), read: [copy b, copy c])) fails e
      and e.message == "Rosa has already been entered for this pack."
    expect places(ann)[1..3] == ["delivered at Ridge, missed Well", "delivered at Well"]
  })
}

test "an entry that's refused saves nothing, and a note that wasn't read needs no times"
    with scenarios {
  play(() => {
    packable = packable_race()
    Packable { race: Staffed { mo, nia, well, ridge, rosa, omar, .. }, a, b, c, .. } = packable
    id = packable.make_pack()
    wait_until(today("13:00"))
    nia.send(Server.visits.arrive(ridge, rosa))
    wait_until(today("15:00"))
    for (times, reason) in [
      (Stay {}, "without an arrival"),
      (stay("14:00"), "recorded at Ridge"),
      (stay("12:00", "13:01"), "recorded at Ridge"),
      (stay("07:59"), "before the race"),
      (stay("15:01"), "in the future"),
      (stay("10:00", "09:59"), "can't leave before"),
      (Stay { left: today("10:00") }, "needs an arrival"),
    ] {
      expect mo.send(entry(well, id, rosa, times, read: [copy b], unread: [copy c])) fails e
        and e.message.contains(reason)
    }

    expect count_on_paper(mo, well) == 3 and visit_to_well(mo, rosa) is none
    _ = mo.send(entry(well, id, omar, Stay {}, unread: [copy a]))
    expect unread_at(mo, well, omar) == 1 and visit_to_well(mo, omar) is none
  })
}

test "an entry has to answer for just the runner's notes in that pack" with scenarios {
  play(() => {
    packable = packable_race()
    Packable { race: Staffed { mo, nia, ann, well, ridge, rosa, .. }, a, b, c, d } = packable
    id = packable.make_pack()
    read: List<Text> = each([], [b], [b, b], [b, a], [b, c, d])
    expect mo.send(entry(well, id, rosa, stay("09:00"), read)) fails e and e.kind is :invalid

    (times, both) = (stay("09:00"), [copy b, copy c])
    for outsider in [copy nia, copy ann] {
      expect outsider.send(entry(well, id, rosa, times, both)) fails e and e.kind is :forbidden
      expect outsider.send(Server.entries.find(well, id, 17)) fails e and e.kind is :forbidden
    }

    at_ridge = nia.send(Server.packs.make(ridge))
    expect nia.send(entry(ridge, at_ridge, rosa, times, both)) fails e and e.kind is :invalid
    expect count_on_paper(mo, well) == 3
  })
}

test "a runner who has withdrawn can be entered, and stays withdrawn" with scenarios {
  play(() => {
    packable = packable_race()
    Staffed { organizer, mo, nia, ann, well, ridge, omar, .. } = packable.race
    id = packable.make_pack()
    wait_until(today("12:00"))
    organizer.send(Server.runners.set_withdrawn(omar, true))
    expect places(ann)[3] == "returned, in Well's pack"
    wait_until(today("15:00"))
    _ = mo.send(entry(well, id, omar, stay("10:30"), read: [copy packable.a]))
    expect receipts(ann) == [("Note A", "Well", "mo", today("10:30"))]
    expect ann.send(Server.tracking.runner(omar)).journey.is_withdrawn
    expect nia.send(Server.visits.arrive(ridge, omar)) fails e and e.message.contains("withdrawn")
  })
}

test "no note is read before its pack was made" with scenarios {
  play(() => {
    packable = packable_race()
    Packable { race: Staffed { mo, ann, well, rosa, omar, .. }, a, b, c, .. } = packable
    wait_until(today("11:00"))
    id = packable.make_pack()
    wait_until(today("15:00"))
    times = stay("10:00", "10:10")
    expect mo.send(entry(well, id, rosa, times, read: [copy b], unread: [copy c])) fails e
      and e.message.starts_with("They had left before")
    _ = mo.send(entry(well, id, rosa, times, unread: [copy b, copy c]))
    expect places(ann)[..3] == ["Ridge", "Ridge, missed Well", "Ridge, missed Well"]
    _ = mo.send(entry(well, id, omar, stay("10:30", "11:20"), read: [copy a]))
    expect receipts(ann) == [("Note A", "Well", "mo", today("11:00"))]
  })
}

test "a runner may have left in the pack's minute, as a departure or a later arrival shows"
    with scenarios {
  play(() => {
    packable = packable_race()
    Staffed { mo, nia, ann, well, finish, omar, .. } = packable.race
    wait_until(today("11:00"))
    wait(40s)
    id = packable.make_pack()
    (gone, is_seen_later) = (each("10:59", "11:00"), each(true, false))
    if is_seen_later { nia.send(Server.visits.arrive(finish, omar, today(gone))) }
    times = if is_seen_later { stay("10:00") } else { stay("10:00", gone) }
    reply = mo.post_call(entry(well, id, omar, times, read: [copy packable.a]))
    if gone == "11:00" {
      expect receipts(ann) == [("Note A", "Well", "mo", today("11:00"))]
    } else {
      expect reply.contains("They had left before") and receipts(ann).is_empty()
    }
  })
}

test "an entry can correct times that it has seen, but can't remove an arrival" with scenarios {
  play(() => {
    Staffed { organizer, finish, omar, .. } = packable_race().race
    id = organizer.send(Server.packs.make(finish))
    organizer.send(Server.visits.arrive(finish, omar, today("08:30")))
    (was, now) = (stay("08:30"), stay("08:20", "08:40"))
    expect organizer.send(entry(finish, id, omar, now)) fails _
    expect organizer.send(entry(finish, id, omar, Stay {}, was: was)) fails e
      and e.message.contains("can only be removed at the desk")
    expect organizer.send(entry(finish, id, omar, now, was: was)) == now
  })
}

test "a note from paper is marked under its arrival, and can go in another pack" with scenarios {
  play(() => {
    packable = packable_race()
    Packable { race: Staffed { mo, ann, well, rosa, omar, .. }, a, b, c, .. } = packable
    id = packable.make_pack()
    wait_until(today("15:00"))
    _ = mo.send(entry(well, id, rosa, stay("10:00"), read: [copy b, copy c]))
    mo.send(Server.packs.close(well, id, Seen.of(1)))
    expect unread_at(mo, well, omar) == 1
    letter = Letter { text: "Note A", signature: "Mum" }
    _ = ann.send(Server.notes.rewrite(a, Edit.of(letter, Letter { ..letter, text: "New A" })))
    late = entry(well, id, omar, stay("10:00"), read: [copy a])
    expect mo.send(late) fails e and e.message == "That pack has been closed."

    expect mo.send(Server.visits.marks(well, rosa)).size == 2
    mo.send(arrival_removal(mo, well, rosa, :someone_else))
    expect unread_at(mo, well, rosa) == 2
    next_id = packable.make_pack()
    expect printed_notes(mo, well, next_id) == ["1 Note B", "2 Note C", "3 New A"]
    expect mo.send(late) fails e and e.message == "That pack has been closed."
    _ = mo.send(entry(well, next_id, rosa, stay("14:00"), read: [copy b, copy c]))
  })
}

test "of two entries and a closing that come at once, only one goes through" with scenarios {
  set_time_limit(5m)
  simulate(only: [], () => play(() => {
    packable = packable_race()
    Staffed { organizer, mo, pat, ann, well, omar, .. } = packable.race
    id = packable.make_pack()
    entering = entry(well, id, omar, stay("09:00"), read: [copy packable.a])
    (by_mo, by_pat, is_closed) = tasks.all(
      () => mo.post_call(entering).status() == 200,
      () => pat.post_call(entering).status() == 200,
      () => organizer.post_call(Server.packs.close(well, id, Seen.of(3))).status() == 200,
    )
    expect [by_mo, by_pat, is_closed].count(it => it) == 1
    readers: List<Text> = if is_closed { [] } else if by_mo { ["mo"] } else { ["pat"] }
    expect receipts(ann).map(it => it.2) == readers
  }))
}

test "a late answer can't undo a later delivery from paper that has the same time" with scenarios {
  play(() => {
    packable = packable_race()
    Staffed { mo, pat, ann, well, omar, .. } = packable.race
    first = packable.make_pack()
    _ = mo.send(entry(well, first, omar, stay("09:00"), read: [copy packable.a]))
    late = arrival_removal(mo, well, omar, :someone_else)
    pat.send(arrival_removal(pat, well, omar, :someone_else))
    pat.send(Server.packs.close(well, first, Seen.of(2)))
    _ = pat.send(entry(well, packable.make_pack(), omar, stay("09:00"), read: [copy packable.a]))
    expect mo.send(late) fails e and e.message.starts_with("A note has just been marked")
    expect receipts(ann) == [("Note A", "Well", "pat", today("09:00"))]
  })
}
