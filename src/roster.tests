import test_tabs { BrowserTab, css }
import server/scenarios { becomes_true }
import ./account { joined }
import ./main { play }
import ./runners
import ./support/actions { deliver_next, posted, set_start, write }
import ./support/answers { column, places }
import ./support/clock { today }
import ./support/races { camp_race }
import ./visits

fn tab_counts(tab: BrowserTab) -> List<Text> { tab.texts(css("[role=tab]")) }

test "a desk lists who's coming, soonest first, with the notes that wait there"
    with scenarios, test_tabs {
  play(() => {
    (race, ann) = (camp_race(), joined("ann"))
    _ = race.organizer.send(Server.runners.add(runners.Details { bib: 1, name: "Yuki" }))
    set_start(race.organizer, today("06:00"))
    race.arrive(race.rosa, race.well, "08:00")
    race.arrive(race.kofi, race.well, "07:00")
    race.organizer.send(Server.visits.leave(race.well, [copy race.kofi]))
    for text in ["One", "Two"] { _ = write(ann, race.kofi, text) }
    _ = write(ann, race.kofi, "Held for the dunes", hold: 40.0)
    _ = write(ann, race.rosa, "Still at the well")

    tab = posted(race.organizer, "mo", race.camp).open_tab("/desk")
    expect tab.texts(css(".desks b")) == ["Camp"]
    tab.click(css(".desks a"))
    expect tab.is_visible("25 km · 2 notes waiting")
    expect tab_counts(tab) == ["Here now 0", "Expected 3", "Gone 0"]
    tab.click("Expected 3")
    expect column(tab, 1) == ["Kofi", "Rosa", "Yuki"]
    expect column(tab, 3) == [
      "Left Well · about Mon 10:30 AM",
      "At Well · about Mon 11:00 AM plus any rest",
      "Yet to reach Well",
    ]
    expect column(tab, 4) == ["2 to read", "None", "None"]
  })
}

test "a marshal records an arrival by bib, and is warned before a note is missed"
    with scenarios, test_tabs {
  play(() => {
    (race, ann) = (camp_race(), joined("ann"))
    mo = posted(race.organizer, "mo", race.well)
    for text in ["One", "Two"] { _ = write(ann, race.rosa, text) }
    tab = mo.open_tab("/desk/{race.well}")
    tab.type("Bib number", "77")
    tab.click("Record arrival")
    expect tab.is_visible("No runner has that bib.")
    tab.type("Bib number", "17")
    expect tab.texts(css("output")) == ["Rosa"]
    tab.click("Record arrival")
    expect column(tab, 3) == ["Arrived Mon 9:00 AM"] and tab.value("Bib number") == ""

    deliver_next(mo, race.well, race.rosa)
    expect becomes_true(2s, () => column(tab, 4) == ["1 to read"])
    tab.click("Mark as left: Rosa")
    expect tab.has_text(css("dialog"), "1 unread note will move on")
    tab.click("Yes, they've left")
    expect tab_counts(tab) == ["Here now 0", "Expected 1", "Gone 1"]
    expect places(ann) == ["Camp, missed Well", "delivered at Well"]
  })
}

test "a whole camp is sent off with one button" with scenarios, test_tabs {
  play(() => {
    race = camp_race()
    for runner in [copy race.rosa, copy race.kofi] { race.arrive(runner, race.camp, "06:00") }

    ann = joined("ann")
    for runner in [copy race.rosa, copy race.rosa, copy race.kofi] { _ = write(ann, runner, "Hi") }

    tab = posted(race.organizer, "mo", race.camp).open_tab("/desk/{race.camp}")
    tab.click("Everyone has left")
    expect tab.has_text(css("dialog"), "Have all 2 runners left?")
    expect tab.has_text(css("dialog"), "3 unread notes will move on")
    tab.click("Yes, they've left")
    tab.click("Gone 2")
    expect column(tab, 3) == ["Left Mon 9:00 AM", "Left Mon 9:00 AM"]
  })
}

test "a desk is closed to a supporter, and to a marshal who's posted elsewhere"
    with scenarios, test_tabs {
  play(() => {
    race = camp_race()
    for person in [joined("ann"), posted(race.organizer, "mo", race.well)] {
      tab = person.open_tab("/desk/{race.camp}")
      expect tab.has_text(css("h1"), "You aren't posted to that checkpoint.")
    }
  })
}

test "the menu takes a marshal who has one post straight to its desk" with scenarios, test_tabs {
  play(() => {
    race = camp_race()
    expect joined("ann").open_tab("/").texts(css("nav a")) == ["Runners", "My notes"]
    tab = posted(race.organizer, "mo", race.dunes).open_tab("/")
    tab.click("Desk")
    expect tab.texts(css("h1")) == ["Dunes"]
  })
}
