// What a writer, a desk and an organizer are told of a note that's on paper.
import test_tabs { css }
import server/scenarios
import ./example { column, places, write }
import ./main { play }
import ./packed { wait_until, written_race }
import ./packs
import ./runners
import ./staffed { Staffed, unread_at }
import ./visits

test "a writer is told which notes are on paper, and can change only the others"
    with scenarios, test_tabs {
  play(() => {
    written = written_race()
    _ = written.make_pack()
    wait_until("09:30")

    // They're D, C, B and A.
    home = written.race.ann.open_tab("/notes")
    expect home.texts(css(".note")).map(it => it.contains("On paper for Well since Mon 9:00 AM"))
      == [false, true, true, true]
    expect home.texts(css(".note")).map(it => it.contains("Take back"))
      == [true, false, false, false]
    expect home.texts(css(".note button")) == ["Edit", "Move", "Take back"]
  })
}

test "a note on paper moves on or is returned, and isn't said to have missed its own pack"
    with scenarios {
  play(() => {
    written = written_race()
    Staffed { organizer, nia, ann, bo, ridge, rosa, omar, .. } = written.race
    _ = written.make_pack()
    _ = write(bo, rosa, "Note E")
    nia.send(Server.visits.arrive(ridge, rosa))
    _ = nia.send(Server.packs.make(ridge))
    organizer.send(Server.runners.set_withdrawn(omar, true))
    expect places(ann) == [
      "Ridge, in Ridge's pack",
      "Ridge, in Well's pack",
      "Ridge, in Well's pack",
      "returned, in Well's pack",
    ]
    expect places(bo) == ["Ridge, missed Well, in Ridge's pack"]
  })
}

test "a pack's own desk counts only a later note as unread" with scenarios, test_tabs {
  play(() => {
    written = written_race()
    Staffed { mo, bo, well, rosa, omar, .. } = written.race
    _ = written.make_pack()
    desk = mo.open_tab("/desk/{well}?show=expected")
    expect desk.is_visible("10 km · 0 notes waiting")
    expect column(desk, 4) == ["2 in Well's pack", "1 in Well's pack"]

    _ = write(bo, rosa, "Note E")
    expect unread_at(mo, well, rosa) == 1
    desk.visit("/desk/{well}/{rosa}")
    expect desk.texts(css("blockquote")) == ["Note E"]
    desk.visit("/desk/{well}/{omar}")
    expect desk.is_visible("1 note is in Well's pack.")
    expect not desk.has_text(css("main"), "No notes")
  })
}

test "a later desk is told whose pack has a note, and is sent none of its words"
    with scenarios, test_tabs {
  play(() => {
    written = written_race()
    Staffed { organizer, nia, ridge, rosa, .. } = written.race
    _ = written.make_pack()
    nia.send(Server.visits.arrive(ridge, rosa))
    expect unread_at(nia, ridge, rosa) == 1
    for (person, is_organizer) in [(copy nia, false), (copy organizer, true)] {
      desk = person.open_tab("/desk/{ridge}/{rosa}")
      expect desk.texts(css("blockquote")) == ["Note D"] and desk.count("Mark as delivered") == 1
      expect desk.is_visible("2 notes are in Well's pack.")
      expect not desk.received_text().contains("Note B")
      expect desk.is_visible("Number 2 in Well's pack was sent by ann, ann@example.com")
        == is_organizer
    }
  })
}
