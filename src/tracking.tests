import test_tabs { BrowserTab, css }
import server/scenarios { anonymous, becomes_true, wait }
import ./account { joined }
import ./main { play }
import ./runners
import ./support/actions { set_start, write }
import ./support/answers { column, position_of }
import ./support/clock { today, wait_until }
import ./support/races { Staffed, camp_race, held_notes_race, staffed_race }
import ./visits

test "the board shows where each runner is, and when they're next expected"
    with scenarios, test_tabs {
  play(() => {
    race = camp_race()
    set_start(race.organizer, today("06:00"))
    race.arrive(race.rosa, race.well, "07:00")
    race.arrive(race.kofi, race.well, "08:00")
    tab = joined("ann").open_tab("/")
    expect tab.is_visible("2 runners · 60 km · 4 checkpoints · started Mon 6:00 AM")
    expect column(tab, 1) == ["Rosa", "Kofi"] and column(tab, 4) == ["At Well", "At Well"]

    // Kofi takes 12 minutes a kilometer, so the next 15 take him three hours from when he leaves.
    race.organizer.send(Server.visits.leave(race.well, [copy race.kofi]))
    expect becomes_true(2s, () => column(tab, 4) == ["At Well", "Left Well"])
    expect column(tab, 5) == ["Camp, 1h 30m after setting off", "Camp, about Mon 12:00 PM"]

    // Rosa has run 25 km in 150 minutes, so the next 17.5 will take her 105.
    race.arrive(race.rosa, race.camp, "08:30")
    race.organizer.send(Server.runners.set_withdrawn(race.kofi, true))
    expect becomes_true(2s, () => column(tab, 4) == ["At Camp", "Withdrawn"])
    expect column(tab, 5) == ["Dunes, 1h 45m after setting off", ""]
  })
}

test "the board says when an estimate has passed, and who has finished" with scenarios, test_tabs {
  play(() => {
    race = camp_race()
    set_start(race.organizer, today("06:00"))
    race.arrive(race.rosa, race.coast, "09:00")
    tab = joined("ann").open_tab("/")
    expect column(tab, 4) == ["Finished", "Not seen yet"]
    expect column(tab, 5) == ["", "Well, expected since Mon 8:00 AM"]
  })
}

test "a visitor can't see the board, and a new server's is empty" with scenarios, test_tabs {
  play(() => {
    expect anonymous().send(Server.tracking.board()) fails e and e.kind is :signed_out
    expect anonymous().open_tab("/").texts(css("h1")) == ["Messages that meet a runner"]
    expect joined("ann").open_tab("/").is_visible("The organizer hasn't listed any runners yet.")
  })
}

test "the map draws the field to scale" with scenarios, test_tabs {
  play(() => {
    race = camp_race()
    for runner in [copy race.rosa, copy race.kofi] { race.arrive(runner, race.well, "08:00") }

    tab = joined("ann").open_tab("/")

    // The 60 km of the course run from 6% to 94%.
    expect position_of(tab, "Coast, 60 km") == "94%"
    expect position_of(tab, "At Well: 2 runners") == "20.7%"
    race.organizer.send(Server.visits.leave(race.well, [copy race.kofi]))
    expect becomes_true(2s, () => tab.texts(css(".pin")) == ["1", "1"])
    expect position_of(tab, "Left Well: 1 runner") == "31.7%"
  })
}

test "a runner's page has their pace, their next arrival and their times"
    with scenarios, test_tabs {
  play(() => {
    race = camp_race()
    set_start(race.organizer, today("05:00"))
    race.arrive(race.rosa, race.camp, "08:20")
    race.organizer.send(Server.visits.leave(race.camp, [copy race.rosa]))
    tab = joined("ann").open_tab("/")
    tab.click("Rosa")

    // 25 km in 200 minutes makes the next 17.5 km 140 minutes.
    expect tab.texts(css(".stats dd")) == [
      "Left Camp", "Seen at 25 km, Mon 9:00 AM",
      "Dunes", "about Mon 11:20 AM",
      "7.5 km/h", "Timed over 25 km",
    ]
    expect tab.texts(css(".splits small"))
      == ["Passed, with no time recorded", "Arrived Mon 8:20 AM, left Mon 9:00 AM"]
    tab.visit("/runners/nobody")
    expect tab.is_visible("That runner isn't on the start list.")
  })
}

// Opens the board, Rosa's page, Ridge's desk and a note that's waiting there for her.
fn screens_about_rosa(staffed: Staffed) -> List<BrowserTab> {
  Staffed { nia, ann, ridge, rosa, .. } = staffed
  _ = write(ann, rosa, "Hello", hold: 25.0)
  [
    ann.open_tab("/"),
    ann.open_tab("/runners/{rosa}"),
    nia.open_tab("/desk/{ridge}?show=expected"),
    ann.open_tab("/notes"),
  ]
}

fn expect_estimate(screens: [BrowserTab], estimate: Str) {
  expect column(screens[0], 5)[0] == "Ridge, {estimate}"
  expect screens[1].texts(css(".stats dd"))[3] == estimate
  expect column(screens[2], 3)[0].ends_with(" Well · {estimate}")
  expect screens[3].texts(css(".news small")) == ["Their next arrival, {estimate}."]
}

test "a runner who has rested past her estimate is expected after setting off"
    with scenarios, test_tabs {
  set_time_limit(2m)
  play(() => {
    staffed = staffed_race()
    wait_until(today("12:59"))
    staffed.mo.send(Server.visits.arrive(staffed.well, staffed.rosa, today("10:00")))
    screens = screens_about_rosa(staffed)
    expect_estimate(screens, "about Mon 1:00 PM plus any rest")
    wait_until(today("13:01"))
    expect_estimate(screens, "3h after setting off")

    wait_until(today("14:00"))
    staffed.mo.send(Server.visits.leave(staffed.well, [copy staffed.rosa]))
    wait(5s)
    expect_estimate(screens, "about Mon 5:00 PM")
  })
}

test "whatever her pace and however long her rest, no screen foretells a time that has passed"
    with scenarios, test_tabs {
  set_time_limit(2m)

  // When she reaches Well, and what that makes of the next 15 km.
  (arrival, travel, due) = each(("08:26", "39m", "09:05"), ("09:00", "1h 30m", "10:30"))
  late = each(-1m, 1m, 30h)
  play(() => {
    staffed = staffed_race()
    staffed.mo.send(Server.visits.arrive(staffed.well, staffed.rosa, today(arrival)))
    wait_until(today(due) + late)
    estimate = if late > 0s {
      "{travel} after setting off"
    } else {
      "about Mon {due.strip_prefix("0") else due} AM plus any rest"
    }

    expect_estimate(screens_about_rosa(staffed), estimate)
  })
}

test "with no start time, a runner who hasn't been seen is expected at a walking pace"
    with scenarios, test_tabs {
  play(() => {
    Staffed { ann, rosa, .. } = held_notes_race(has_start: false).race
    expect ann.open_tab("/runners/{rosa}").texts(css(".stats dd")) == [
      "Not seen yet",
      "Well",
      "2h after setting off",
      "Not timed yet",
      "Estimates assume 5 km/h",
    ]
  })
}
