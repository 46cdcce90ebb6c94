import test_tabs { css }
import server/scenarios { TestClient }
import ./account { joined, signed_in }
import ./main { play }
import ./support/actions { deliver_next, write }
import ./support/answers { column, places }
import ./support/races { Staffed, camp_race, held_notes_race }

fn start_list(organizer: TestClient) -> List<Text> {
  organizer.send(Server.runners.list()).map(it => "{it.details.bib} {it.details.name}")
}

test "runners are listed by bib, and no two share one" with scenarios {
  play(() => {
    (organizer, jun) = (signed_in("admin"), Details { bib: 21, name: "Jun" })
    id = organizer.send(Server.runners.add(jun))
    _ = organizer.send(Server.runners.add(Details { bib: 7, name: "Lena" }))
    expect organizer.send(Server.runners.add(Details { bib: 7, name: "Yuki" })) fails e
      and e.message == "Lena already has bib 7."
    expect organizer.send(Server.runners.update(id, Edit.of(jun, Details {
      ..jun,
      bib: 7,
    }))) fails e and e.message == "Lena already has bib 7."

    expect start_list(organizer) == ["7 Lena", "21 Jun"]
  })
}

test "an organizer adds a runner, withdraws them, renames them and removes them"
    with scenarios, test_tabs {
  play(() => {
    tab = signed_in("admin").open_tab("/organize/runners")
    tab.type("Bib number", "7")
    tab.type("Runner's name", "Lena")
    tab.type("Country (optional)", "Peru")
    tab.click("Add runner")
    expect tab.texts(css("tbody td"))[..3] == ["Lena", "7", "Peru"]

    tab.click("Change Lena")
    tab.click("Mark as withdrawn")
    tab.click("Withdraw")
    tab.click("Change Lena")
    tab.click("Edit")
    tab.type("Name", "Lena Quispe")
    tab.click("Save")
    expect tab.texts(css("tbody td"))[..3] == ["Lena Quispe Withdrawn", "7", "Peru"]

    tab.click("Change Lena Quispe")
    tab.click("Remove from the list")
    tab.click("Remove")
    expect start_list(signed_in("admin")).is_empty()
  })
}

test "a pasted list is added whole or not at all" with scenarios, test_tabs {
  play(() => {
    organizer = signed_in("admin")
    tab = organizer.open_tab("/organize/runners")
    tab.click("Paste a list")
    tab.type("One runner on each line", "7, Lena\n21, Jun\n7, Yuki")
    tab.click("Add them")
    expect tab.is_visible("Lena already has bib 7. Nobody was added.")
    expect start_list(organizer).is_empty()
    tab.type("One runner on each line", "7, Lena\n21, Jun\n8, Yuki")
    tab.click("Add them")
    expect tab.is_visible("Added 3 runners.")
    expect start_list(organizer) == ["7 Lena", "8 Yuki", "21 Jun"]
  })
}

test "the start list counts each runner's notes" with scenarios, test_tabs {
  play(() => {
    race = camp_race()
    for name in ["ann", "bo", "cy"] { _ = write(joined(name), race.kofi, "Hello") }
    race.arrive(race.kofi, race.well, "08:00")
    deliver_next(race.organizer, race.well, race.kofi)
    tab = race.organizer.open_tab("/organize/runners")
    expect column(tab, 1) == ["Rosa", "Kofi"]
    expect column(tab, 4) == ["0", "3"] and column(tab, 5) == ["0", "1"]
  })
}

test "withdrawing a runner returns their notes, until they're put back in the race"
    with scenarios, test_tabs {
  play(() => {
    Staffed { organizer, ann, .. } = held_notes_race(has_start: false).race
    tab = organizer.open_tab("/organize/runners")
    tab.click("Change Rosa")
    tab.click("Mark as withdrawn")
    tab.click("Withdraw")
    expect places(ann) == ["returned", "returned", "returned"]
    tab.click("Change Rosa")
    tab.click("Put back in the race")
    expect places(ann) == ["Finish", "Ridge", "Well"]
  })
}
