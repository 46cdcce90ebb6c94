import test_tabs { css }
import server/scenarios { TestClient }
import ./account { joined, signed_in }
import ./main { play }
import ./support/actions { arrival_removal, deliver_next, write }
import ./support/answers { places }
import ./support/races { camp_race }

fn course_names(organizer: TestClient) -> List<Text> {
  organizer.send(Server.checkpoints.list()).map(listed => listed.details.name)
}

test "checkpoints are listed by distance, and no two share one" with scenarios {
  play(() => {
    organizer = signed_in("admin")
    _ = organizer.send(Server.checkpoints.add(Details { name: "Oasis", distance: 100.0 }))
    _ = organizer.send(Server.checkpoints.add(Details { name: "Well", distance: 9.5 }))
    same_distance = Details { name: "Spring", distance: 9.5 }
    expect organizer.send(Server.checkpoints.add(same_distance)) fails e
      and e.message == "Well is already at 9.5 km."
    expect course_names(organizer) == ["Well", "Oasis"]
  })
}

test "an organizer adds a checkpoint, changes it and removes it" with scenarios, test_tabs {
  play(() => {
    tab = signed_in("admin").open_tab("/organize")
    tab.type("Checkpoint name", "Well")
    tab.type("Distance from the start (km)", "0")
    tab.click("Add checkpoint")
    expect tab.is_visible("Enter a distance from 0.1 to 10,000 km.")
    tab.type("Distance from the start (km)", "12.5")
    tab.click("Add checkpoint")
    expect tab.texts(css("tbody td"))[..2] == ["Well", "12.5 km"]

    tab.click("Edit Well")
    tab.type("Name", "Old Well")
    tab.click(css("dialog input[type=checkbox]"))
    tab.click("Save")
    expect tab.texts(css("tbody td"))[..2] == ["Old Well Camp", "12.5 km"]

    tab.click("Remove Old Well")
    tab.click("Remove")
    expect course_names(signed_in("admin")).is_empty()
  })
}

test "a checkpoint isn't changed or removed from a screen that's out of date" with scenarios {
  play(() => {
    (organizer, seen) = (signed_in("admin"), Details { name: "Well", distance: 10.0 })
    id = organizer.send(Server.checkpoints.add(seen))
    _ = organizer.send(Server.checkpoints.update(id, Edit.of(seen, Details {
      ..seen,
      name: "Oasis",
    })))

    moving = Server.checkpoints.update(id, Edit.of(seen, Details { ..seen, distance: 11.0 }))
    expect organizer.send(moving) fails e and e.message.contains("changed")
    expect organizer.send(Server.checkpoints.remove(id, Seen.of(seen))) fails e
      and e.message.contains("changed")
    expect course_names(organizer) == ["Oasis"]
  })
}

test "a checkpoint where a note was delivered stays, even once its only arrival is removed"
    with scenarios {
  play(() => {
    (race, ann) = (camp_race(), joined("ann"))
    (office, well, rosa) = (race.organizer, race.well, race.rosa)
    _ = write(ann, rosa, "Hello")
    race.arrive(rosa, well, "08:00")
    deliver_next(office, well, rosa)
    office.send(arrival_removal(office, well, rosa, :this_runner))
    removing = Server.checkpoints.remove(well, Seen.of(Details { name: "Well", distance: 10.0 }))
    expect office.send(removing) fails e and e.message.starts_with("Well can't be removed")
    expect places(ann) == ["delivered at Well"]
  })
}
