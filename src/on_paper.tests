// What a writer, a desk and an organizer are told of a note that's on paper.
import test_tabs { css }
import server/scenarios
import ./main { play }
import ./packs
import ./runners
import ./support/actions { write }
import ./support/answers { column, places, unread_at }
import ./support/clock { today, wait_until }
import ./support/races { Staffed, packable_race }
import ./visits

test "a writer is told which notes are on paper, and can change only the others"
    with scenarios, test_tabs {
  play(() => {
    packable = packable_race()
    _ = packable.make_pack()
    wait_until(today("09:30"))

    // They're D, C, B and A.
    home = packable.race.ann.open_tab("/notes")
    expect home.texts(css(".note")).map(it => it.contains("On paper for Well since Mon 9:00 AM"))
      == [false, true, true, true]
    expect home.texts(css(".note")).map(it => it.contains("Take back"))
      == [true, false, false, false]
    expect home.texts(css(".note button")) == ["Edit", "Move", "Take back"]
  })
}

test "a note on paper moves on or is returned, and isn't said to have missed its own pack"
    with scenarios {
  play(() => {
    packable = packable_race()
    Staffed { organizer, nia, ann, bo, ridge, rosa, omar, .. } = packable.race
    _ = packable.make_pack()
    _ = write(bo, rosa, "Note E")
    nia.send(Server.visits.arrive(ridge, rosa))
    _ = nia.send(Server.packs.make(ridge))
    organizer.send(Server.runners.set_withdrawn(omar, true))
    expect places(ann) == [
      "Ridge, in Ridge's pack",
      "Ridge, in Well's pack",
      "Ridge, in Well's pack",
      "returned, in Well's pack",
    ]
    expect places(bo) == ["Ridge, missed Well, in Ridge's pack"]
  })
}

test "a pack's own desk counts only a later note as unread" with scenarios, test_tabs {
  play(() => {
    packable = packable_race()
    Staffed { mo, bo, well, rosa, omar, .. } = packable.race
    _ = packable.make_pack()
    desk = mo.open_tab("/desk/{well}?show=expected")
    expect desk.is_visible("10 km · 0 notes waiting")
    expect column(desk, 4) == ["2 in Well's pack", "1 in Well's pack"]

    _ = write(bo, rosa, "Note E")
    expect unread_at(mo, well, rosa) == 1
    desk.visit("/desk/{well}/{rosa}")
    expect desk.texts(css("blockquote")) == ["Note E"]
    desk.visit("/desk/{well}/{omar}")
    expect desk.is_visible("1 note is in Well's pack.")
    expect not desk.has_text(css("main"), "No notes")
  })
}

test "a later desk is told whose pack has a note, and is sent none of its words"
    with scenarios, test_tabs {
  play(() => {
    packable = packable_race()
    Staffed { organizer, nia, ridge, rosa, .. } = packable.race
    _ = packable.make_pack()
    nia.send(Server.visits.arrive(ridge, rosa))
    expect unread_at(nia, ridge, rosa) == 1
    for (person, is_organizer) in [(copy nia, false), (copy organizer, true)] {
      desk = person.open_tab("/desk/{ridge}/{rosa}")
      expect desk.texts(css("blockquote")) == ["Note D"] and desk.count("Mark as delivered") == 1
      expect desk.is_visible("2 notes are in Well's pack.")
      expect not desk.received_text().contains("Note B")
      expect desk.is_visible("Number 2 in Well's pack was sent by ann, ann@example.com")
        == is_organizer
    }
  })
}
