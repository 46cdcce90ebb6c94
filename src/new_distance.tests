// An organizer gives a checkpoint a new distance, and is first told what that does to the notes.
import test_tabs { BrowserTab, css }
import server/scenarios { TestClient }
import ../share/course { Distance }
import ./checkpoints { Effect }
import ./main { play }
import ./support/actions { deliver_next, write }
import ./support/answers { column, notes_of, places }
import ./support/clock { today }
import ./support/races { HeldNotes, Staffed, held_notes_race }
import ./visits
import ./packs

fn change(tab: BrowserTab, checkpoint: Str, field: Str, text: Str) {
  tab.click("Edit {checkpoint}")
  tab.type(field, text)
  tab.click("Save")
}

// What the organizer is being warned of.
fn warning(tab: BrowserTab) -> Text { tab.texts(css("dialog[role=alertdialog] p")).join(" ") }

test "an organizer is told that a new distance would return a note, and cancels or confirms"
    with scenarios, test_tabs {
  set_time_limit(2m)
  play(() => {
    Staffed { organizer, ann, .. } = held_notes_race().race
    tab = organizer.open_tab("/organize")
    change(tab, "Finish", "Distance (km)", "39.8")
    expect warning(tab) == "1 note would be returned."
    tab.click(css("dialog[role=alertdialog] button", text: "Cancel"))
    expect column(tab, 2) == ["10 km", "25 km", "40 km"] and places(ann)[0] == "Finish"

    tab.click("Save")
    tab.click("Change the distance")
    expect column(tab, 2)[2] == "39.8 km" and places(ann) == ["returned", "Ridge", "Well"]

    change(tab, "Finish", "Distance (km)", "40")
    expect tab.count(css("dialog")) == 0 and places(ann) == ["Finish", "Ridge", "Well"]
  })
}

test "an organizer is told that a note would wait elsewhere, and otherwise isn't asked"
    with scenarios, test_tabs {
  set_time_limit(2m)
  play(() => {
    Staffed { organizer, ann, .. } = held_notes_race().race
    tab = organizer.open_tab("/organize")
    change(tab, "Ridge", "Distance (km)", "24.9")
    expect warning(tab) == "1 note would wait at a different checkpoint."
    tab.click("Change the distance")
    expect places(ann) == ["Finish", "Finish", "Well"]

    change(tab, "Well", "Distance (km)", "9")
    change(tab, "Finish", "Name", "End")
    expect tab.count(css("dialog")) == 0 and column(tab, 2) == ["9 km", "24.9 km", "40 km"]
    expect places(ann) == ["End", "End", "Well"]
  })
}

// Where each of a writer's notes is waiting, in an order that doesn't change.
fn waiting_places(writer: TestClient) -> List<Text?> {
  notes_of(writer).map(note => {
    if note.status is :waiting(stop) { some(Text(stop.name)) } else { none }
  })
}

test "whatever the new distance, the warning says just what writers then see"
    with scenarios, test_tabs {
  set_time_limit(5m)
  play(() => {
    HeldNotes { race, kofi, .. } = held_notes_race()
    Staffed { organizer, nia, ann, ridge, omar, .. } = race
    holds: List<Distance> = [20.0, 40.0, 45.0]
    for hold in holds { _ = write(ann, omar, "For Omar", hold: hold) }
    for _ in 0..2 { _ = write(ann, kofi, "For Kofi") }
    nia.send(Server.visits.arrive(ridge, kofi))
    deliver_next(nia, ridge, kofi)
    nia.send(Server.visits.leave(ridge, [copy kofi]))

    before = waiting_places(ann)
    tab = organizer.open_tab("/organize")
    (checkpoint, distance) = each(
      ("Well", "9"),
      ("Well", "22"),
      ("Well", "50"),
      ("Ridge", "5"),
      ("Ridge", "41"),
      ("Finish", "24"),
      ("Finish", "45"),
    )
    change(tab, checkpoint, "Distance (km)", distance)
    told = warning(tab)
    if not told.is_empty() {
      expect waiting_places(ann) == before
      tab.click("Change the distance")
    }

    expect column(tab, 2).has("{distance} km")
    var returned = 0, moved = 0
    for index, place in waiting_places(ann) {
      if before[index] is none or before[index] == place { continue }
      if place is none { returned += 1 } else { moved += 1 }
    }

    expect told
      == [(returned, "be returned"), (moved, "wait at a different checkpoint")]
        .filter(((count, _)) => count > 0)
        .map(((count, fate)) => "{count.with_noun("note", "notes")} would {fate}.")
        .join(" ")
  })
}

test "a distance that can't be saved is refused with no question" with scenarios, test_tabs {
  set_time_limit(2m)
  play(() => {
    Staffed { organizer, mo, nia, well, ridge, finish, omar, .. } = held_notes_race().race
    mo.send(Server.visits.arrive(well, omar, today("08:10")))
    nia.send(Server.visits.arrive(ridge, omar, today("08:50")))
    _ = nia.send(Server.packs.make(finish))
    tab = organizer.open_tab("/organize")
    for (checkpoint, distance, place, reason) in [
      ("Ridge", "10", ".field-error", "Well is already at 10 km."),
      ("Ridge", "5", ".form-error", "That doesn't fit the times that have already been recorded."),
      ("Finish", "39", ".field-error", "It can't be moved while it has an open pack."),
    ] {
      change(tab, checkpoint, "Distance (km)", distance)
      expect warning(tab) == "" and tab.texts(css(place)) == [Text(reason)]
      tab.click("Cancel")
    }
  })
}

test "a new distance is saved even if more notes are affected by the time that it's confirmed"
    with scenarios, test_tabs {
  set_time_limit(2m)
  play(() => {
    Staffed { organizer, ann, bo, omar, .. } = held_notes_race().race
    tab = organizer.open_tab("/organize")
    change(tab, "Finish", "Distance (km)", "39.8")
    _ = write(bo, omar, "Well done", hold: 40.0)
    scenarios.wait(5s)
    tab.click("Change the distance")
    expect places(ann)[0] == "returned" and places(bo) == ["returned"]
  })
}

test "only an organizer learns how many notes a new distance would affect" with scenarios {
  play(() => {
    Staffed { organizer, mo, nia, ann, finish, .. } = held_notes_race().race
    asking = Server.checkpoints.effect_of_distance(finish, 39.8)
    expect organizer.send(asking) == Effect { returned: 1 }
    for outsider in [copy ann, copy mo, copy nia] {
      expect outsider.send(asking) fails e and e.kind is :forbidden
    }
  })
}

test "a note on paper is counted, and stays on paper when it comes to wait elsewhere"
    with scenarios, test_tabs {
  set_time_limit(2m)
  play(() => {
    Staffed { organizer, mo, ann, well, .. } = held_notes_race(has_start: false).race
    _ = mo.send(Server.packs.make(well))
    tab = organizer.open_tab("/organize")
    change(tab, "Ridge", "Distance (km)", "5")
    expect warning(tab) == "2 notes would wait at a different checkpoint."
    tab.click("Change the distance")
    expect places(ann) == ["Finish", "Finish", "Ridge, in Well's pack"]
  })
}
