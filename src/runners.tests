import test_tabs { css }
import server/scenarios { TestClient }
import ./account { joined, signed_in }
import ./main { play }
import ./support/actions { deliver_next, write }
import ./support/answers { column }
import ./support/races { example_race }

fn start_list(organizer: TestClient) -> List<Text> {
  organizer.send(Server.runners.list()).map(it => "{it.details.bib} {it.details.name}")
}

test "runners are listed by bib, and no two share one" with scenarios {
  play(() => {
    (organizer, kofi) = (signed_in("admin"), Details { bib: 21, name: "Kofi" })
    id = organizer.send(Server.runners.add(kofi))
    _ = organizer.send(Server.runners.add(Details { bib: 7, name: "Rosa" }))
    expect organizer.send(Server.runners.add(Details { bib: 7, name: "Yuki" })) fails e
      and e.message == "Rosa already has bib 7."
    expect organizer.send(Server.runners.update(id, Edit.of(kofi, Details {
      ..kofi,
      bib: 7,
    }))) fails e and e.message == "Rosa already has bib 7."

    expect start_list(organizer) == ["7 Rosa", "21 Kofi"]
  })
}

test "an organizer adds a runner, withdraws them, renames them and removes them"
    with scenarios, test_tabs {
  play(() => {
    tab = signed_in("admin").open_tab("/organize/runners")
    tab.type("Bib number", "7")
    tab.type("Runner's name", "Rosa")
    tab.type("Country (optional)", "Peru")
    tab.click("Add runner")
    expect tab.texts(css("tbody td"))[..3] == ["Rosa", "7", "Peru"]

    tab.click("Change Rosa")
    tab.click("Mark as withdrawn")
    tab.click("Withdraw")
    tab.click("Change Rosa")
    tab.click("Edit")
    tab.type("Name", "Rosa Quispe")
    tab.click("Save")
    expect tab.texts(css("tbody td"))[..3] == ["Rosa Quispe Withdrawn", "7", "Peru"]

    tab.click("Change Rosa Quispe")
    tab.click("Remove from the list")
    tab.click("Remove")
    expect start_list(signed_in("admin")).is_empty()
  })
}

test "a pasted list is added whole or not at all" with scenarios, test_tabs {
  play(() => {
    organizer = signed_in("admin")
    tab = organizer.open_tab("/organize/runners")
    tab.click("Paste a list")
    tab.type("One runner on each line", "7, Rosa\n21, Kofi\n7, Yuki")
    tab.click("Add them")
    expect tab.is_visible("Rosa already has bib 7. Nobody was added.")
    expect start_list(organizer).is_empty()
    tab.type("One runner on each line", "7, Rosa\n21, Kofi\n8, Yuki")
    tab.click("Add them")
    expect tab.is_visible("Added 3 runners.")
    expect start_list(organizer) == ["7 Rosa", "8 Yuki", "21 Kofi"]
  })
}

test "the start list counts each runner's notes" with scenarios, test_tabs {
  play(() => {
    example = example_race()
    for name in ["ann", "bo", "cy"] { _ = write(joined(name), example.kofi, "Hello") }
    example.arrive(example.kofi, example.well, "08:00")
    deliver_next(example.organizer, example.well, example.kofi)
    tab = example.organizer.open_tab("/organize/runners")
    expect column(tab, 1) == ["Rosa", "Kofi"]
    expect column(tab, 4) == ["0", "3"] and column(tab, 5) == ["0", "1"]
  })
}
