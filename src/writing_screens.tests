// What a supporter sees and does on the page.
import test_tabs { BrowserTab, css }
import server/scenarios { becomes_true, wait }
import ./account { joined, signed_in }
import ./main { play }
import ./runners
import ./support/actions { add_checkpoint, deliver_next, pass_through, posted, set_start, write }
import ./support/answers { news, places, position_of }
import ./support/clock { today }
import ./support/races { camp_race }
import ./visits

test "a supporter is told where a note will wait before they send it" with scenarios, test_tabs {
  play(() => {
    (race, ann) = (camp_race(), joined("ann"))
    tab = ann.open_tab("/runners/{race.rosa}")
    expect tab.texts(css(".destination")) == ["It will wait at Well, 10 km."]
    tab.type("Your note", "Past the marathon!")
    tab.type("Hold until km (optional)", "61")
    expect tab.texts(css(".destination"))
      == ["It would be returned. It's held until after the finish."]
    tab.type("Hold until km (optional)", "42.2")
    expect tab.texts(css(".destination")) == ["It will wait at Dunes, 42.5 km."]
    tab.click("Send note")

    expect news(tab) == ["Waiting at Dunes", "Further along the course, at 42.5 km."]
    expect tab.is_visible("Signed ann · Mon 9:00 AM · held until 42.2 km")
    expect position_of(tab, "Waiting at Dunes: 1 note of yours") == "68.3%"
    expect tab.value("Your note") == "" and tab.value("Signed") == "ann"
  })
}

test "a supporter who holds a note until \"40 km\" isn't told that it will wait at 10"
    with scenarios, test_tabs {
  play(() => {
    (race, ann) = (camp_race(), joined("ann"))
    tab = ann.open_tab("/runners/{race.rosa}")
    tab.type("Hold until km (optional)", "40 km")
    expect tab.texts(css(".destination")).is_empty()
  })
}

test "whatever distance is typed, the form foretells just what sending it does"
    with scenarios, test_tabs {
  play(() => {
    (race, ann) = (camp_race(), joined("ann"))
    tab = ann.open_tab("/runners/{race.rosa}")
    tab.type("Your note", "Hello")
    typed = each(
      "",
      " ",
      "10",
      " 25 ",
      "25.1",
      "61",
      "1,000",
      "0",
      "-5",
      "42,2",
      "42.195",
      "20000",
      "far",
    )
    tab.type("Hold until km (optional)", typed)
    foretold = tab.texts(css(".destination"))
    tab.click("Send note")
    sent = places(ann)
    expect foretold.size == sent.size
    if sent is [place] { expect foretold[0].contains(place) }
  })
}

test "a writer watches a note miss its runner, move on and be delivered" with scenarios, test_tabs {
  play(() => {
    (race, ann) = (camp_race(), joined("ann"))
    mo = posted(race.organizer, "mo", race.camp)
    set_start(race.organizer, today("08:00"))
    _ = write(ann, race.rosa, "Hello")
    tab = ann.open_tab("/runners/{race.rosa}")
    expect news(tab) == ["Waiting at Well", "Their next arrival, about Mon 10:00 AM."]

    race.arrive(race.rosa, race.well, "09:00")
    expect becomes_true(2s, () => news(tab) == ["Waiting at Well", "Rosa is there now."])
    race.organizer.send(Server.visits.leave(race.well, [copy race.rosa]))
    missed: Text = "Sent on after missing them at Well."
    expect becomes_true(
      2s,
      () => news(tab)
        == ["Waiting at Camp", "Their next arrival, about Mon 10:30 AM.", copy missed],
    )
    expect tab.is_visible("Take back")

    wait(5m)
    mo.send(Server.visits.arrive(race.camp, race.rosa))
    deliver_next(mo, race.camp, race.rosa)
    expect becomes_true(
      2s,
      () => news(tab) == ["Delivered at Camp", "Read out by mo, Mon 9:05 AM.", copy missed],
    )
    expect not tab.is_visible("Take back") and not tab.is_visible("Edit")
  })
}

test "a writer rescues a returned note by changing its distance, and takes it back"
    with scenarios, test_tabs {
  play(() => {
    (race, ann) = (camp_race(), joined("ann"))
    _ = write(ann, race.rosa, "Hello", hold: 600.0)
    tab = ann.open_tab("/runners/{race.rosa}")
    expect news(tab) == ["Returned", "It's held until after the finish."]
    tab.click("Edit")
    tab.type(css("dialog input[inputmode]"), "60")
    tab.click("Save")
    expect places(ann) == ["Coast"]
    tab.click("Take back")
    tab.click("Delete it")
    expect places(ann).is_empty() and news(tab).is_empty()
  })
}

test "a note that's too long is refused, and one whose reply is lost is sent once"
    with scenarios, test_tabs {
  play(() => {
    (race, ann) = (camp_race(), joined("ann"))
    tab = ann.open_tab("/runners/{race.rosa}")
    tab.type("Your note", "é".repeat(801))
    tab.click("Send note")
    expect tab.is_visible("801 / 800") and tab.is_visible("Write a note of up to 800 characters.")
    tab.type("Your note", "é".repeat(800))
    tab.set_network(:lost_reply(1))
    tab.click("Send note")
    wait(10s)
    expect places(ann) == ["Well"] and tab.count(css(".note")) == 1
  })
}

test "a writer's own notes are counted and sorted by what became of them"
    with scenarios, test_tabs {
  play(() => {
    (race, ann) = (camp_race(), joined("ann"))
    tab = ann.open_tab("/notes")
    expect tab.is_visible("You haven't written any notes yet.")

    for text in ["One", "Two", "Three"] { _ = write(ann, race.rosa, text) }
    for text in ["Four", "Five", "Six"] { _ = write(ann, race.kofi, text) }
    _ = write(joined("bo"), race.rosa, "Not Ann's")
    race.arrive(race.rosa, race.well, "08:00")
    deliver_next(race.organizer, race.well, race.rosa)
    race.organizer.send(Server.runners.set_withdrawn(race.kofi, true))
    tab.reload()
    expect tab.texts(css("[role=tab]")) == ["All 6", "Waiting 2", "Delivered 1", "Returned 3"]
    expect tab.texts(css("blockquote")) == ["Six", "Five", "Four", "Three", "Two", "One"]
    tab.click("Waiting 2")
    expect tab.texts(css("h2")) == ["Rosa"] and tab.texts(css("blockquote")) == ["Three", "Two"]
    tab.click("Returned 3")
    expect tab.texts(css("h2")) == ["Kofi"]
    expect news(tab)[..2] == ["Returned", "The runner has withdrawn from the race."]
  })
}

test "a runner's page has just the notes to them, pinned where they wait"
    with scenarios, test_tabs {
  play(() => {
    (race, ann) = (camp_race(), joined("ann"))
    for text in ["One", "Two"] { _ = write(ann, race.rosa, text) }
    _ = write(ann, race.rosa, "Three", hold: 40.0)
    _ = write(ann, race.kofi, "For Kofi")
    tab = ann.open_tab("/")
    expect tab.texts(css("main a.button")) == ["Kofi", "Rosa"]
    tab.click(css("main a.button", text: "Rosa"))
    expect tab.texts(css("blockquote")) == ["Three", "Two", "One"]
    expect tab.texts(css(".pin.mail")) == ["2", "1"]
    expect position_of(tab, "Waiting at Well: 2 notes of yours") == "20.7%"
  })
}

test "a note that was written before there was a course waits once there is, and misses nobody"
    with scenarios, test_tabs {
  play(() => {
    (organizer, ann) = (signed_in("admin"), joined("ann"))
    rosa = organizer.send(Server.runners.add(runners.Details { bib: 17, name: "Rosa" }))
    _ = write(ann, rosa, "Note A")
    tab = ann.open_tab("/notes")
    expect news(tab) == ["Returned", "The organizer hasn't listed any checkpoints yet."]

    well = add_checkpoint(organizer, "Well", 10.0)
    _ = add_checkpoint(organizer, "Ridge", 25.0)
    expect places(ann) == ["Well"]
    pass_through(organizer, well, rosa)
    tab.reload()
    expect places(ann) == ["Ridge"]
    expect news(tab) == ["Waiting at Ridge", "Their next arrival, about Mon 12:00 PM."]
  })
}
