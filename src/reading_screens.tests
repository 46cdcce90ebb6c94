// What a marshal sees and does on the page, once they've picked a runner.
import test_tabs { css }
import server/scenarios { becomes_true, wait }
import ./account { joined }
import ./main { play }
import ./support/actions { posted, write }
import ./support/answers { places }
import ./support/clock { today }
import ./support/races { Staffed, camp_race, held_notes_race }
import ./visits
import ./runners

test "a marshal meets a runner, reads them their note and sends them on" with scenarios, test_tabs {
  play(() => {
    (race, ann) = (camp_race(), joined("ann"))
    _ = write(ann, race.rosa, "We're so proud of you", hold: 5.0)
    _ = write(ann, race.rosa, "For later", hold: 25.0)
    tab = posted(race.organizer, "mo", race.well).open_tab("/desk/{race.well}?show=expected")
    tab.click("Rosa")
    expect tab.texts(css(".note-paper")) == ["We're so proud of you", "From Mum"]
    expect not tab.is_visible("Mark as delivered")

    tab.click("Record arrival")
    tab.click("Mark as delivered")
    expect tab.texts(css(".note .badge")) == ["Delivered by mo, Mon 9:00 AM"]
    tab.click("Record departure")
    expect tab.is_visible("10 km · 0 notes waiting")
    expect places(ann) == ["Camp", "delivered at Well"]
  })
}

test "a second marshal's screen shows the delivery, or refuses theirs if it's late"
    with scenarios, test_tabs {
  play(() => {
    (race, ann) = (camp_race(), joined("ann"))
    _ = write(ann, race.rosa, "Hello")
    race.arrive(race.rosa, race.well, "08:55")
    address: Text = "/desk/{race.well}/{race.rosa}"
    [first, watching, behind] = ["mo", "nia", "oz"].map(
      name => posted(race.organizer, name, race.well).open_tab(address)
    ) else panic("there are three")
    behind.set_network(:offline)
    behind.click("Mark as delivered")
    first.click("Mark as delivered")
    expect becomes_true(2s, () => not watching.is_visible("Mark as delivered"))
    behind.set_network(:ok)
    wait(20s)
    expect behind.has_text(css("body"), "mo has already delivered that note, at Well.")
    expect behind.texts(css(".note .badge")) == ["Delivered by mo, Mon 9:00 AM"]
  })
}

test "a marshal whose reply is lost isn't told that someone else delivered it"
    with scenarios, test_tabs {
  play(() => {
    (race, ann) = (camp_race(), joined("ann"))
    _ = write(ann, race.rosa, "Hello")
    race.arrive(race.rosa, race.well, "08:55")
    tab = posted(race.organizer, "mo", race.well).open_tab("/desk/{race.well}/{race.rosa}")
    tab.set_network(:lost_reply(1))
    tab.click("Mark as delivered")
    wait(10s)
    expect not tab.has_text(css("body"), "already delivered")
    expect tab.texts(css(".note .badge")) == ["Delivered by mo, Mon 9:00 AM"]
  })
}

test "undoing a departure brings back the note that had moved on" with scenarios, test_tabs {
  play(() => {
    (race, ann) = (camp_race(), joined("ann"))
    _ = write(ann, race.rosa, "Hello")
    race.arrive(race.rosa, race.well, "08:30")
    race.organizer.send(Server.visits.leave(race.well, [copy race.rosa]))
    tab = posted(race.organizer, "mo", race.well).open_tab("/desk/{race.well}/{race.rosa}")
    expect tab.is_visible("No notes are waiting here for Rosa.")

    tab.click("Fix a mistake")
    tab.click("Correct the times")
    tab.type("Left", "2027-03-01T08:00")
    tab.click("Save")
    expect tab.has_text(css("dialog"), "They can't leave before they arrive.")
    tab.click("They haven't left yet")
    tab.click("Save")
    expect tab.is_visible("Here since Mon 8:30 AM.") and tab.is_visible("Hello")
    expect places(ann) == ["Well"]
  })
}

test "an arrival is entered late for the wrong runner, and removed again"
    with scenarios, test_tabs {
  play(() => {
    (race, ann) = (camp_race(), joined("ann"))
    _ = write(ann, race.rosa, "Hello")
    tab = posted(race.organizer, "mo", race.dunes).open_tab("/desk/{race.dunes}/{race.rosa}")
    tab.click("Enter an earlier arrival")
    tab.type("Arrived", "2027-03-01T18:15")
    tab.click("Save")
    expect tab.has_text(css("dialog"), "That time is in the future.")
    tab.type("Arrived", "2027-03-01T08:15")
    tab.click("Save")
    expect tab.is_visible("Here since Mon 8:15 AM.") and places(ann) == ["Dunes, missed Well"]

    tab.click("Fix a mistake")
    tab.click("Remove the arrival")
    tab.click("Remove")
    expect places(ann) == ["Well"]
  })
}

test "a desk says when a runner has been seen further on, or has withdrawn"
    with scenarios, test_tabs {
  play(() => {
    Staffed { organizer, mo, nia, well, ridge, rosa, omar, .. } =
      held_notes_race(has_start: false).race
    mo.send(Server.visits.arrive(well, rosa, today("08:20")))
    for runner in [copy rosa, copy omar] {
      nia.send(Server.visits.arrive(ridge, runner, today("08:50")))
    }

    tab = mo.open_tab("/desk/{well}/{rosa}")
    expect tab.is_visible("Arrived Mon 8:20 AM, and has since been seen further on.")
    tab.visit("/desk/{well}/{omar}")
    expect tab.is_visible("Has been seen further on, with no time recorded here.")
    organizer.send(Server.runners.set_withdrawn(omar, true))
    expect becomes_true(2s, () => tab.is_visible("Has withdrawn from the race."))
  })
}
