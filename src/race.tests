import test_tabs { open_blank_tab }
import time
import server/scenarios
import ./account { sign_in_by_form, signed_in }
import ./main { play }
import ./support/clock { today }
import ./support/races { camp_race }
import ./visits

test "an organizer names the race, and types its start in their own time zone"
    with scenarios, test_tabs {
  play(() => {
    tab = open_blank_tab()
    tab.set_time_zone("Africa/Windhoek")
    tab.visit("/organize")
    sign_in_by_form(tab, "admin", "a-password")
    tab.type("Race name", "Namib Crossing")
    tab.type("Start", "2027-03-02T07:00")
    tab.click("Save race")
    expect signed_in("admin").send(Server.race.details())
      == Details { name: "Namib Crossing", start: time.parse("2027-03-02T05:00:00Z") }
  })
}

test "a start that's sent with seconds is recorded to the minute, like the times after it"
    with scenarios {
  play(() => {
    race = camp_race()
    (office, start) = (race.organizer, today("08:00") + 30s)
    before = office.send(Server.race.details())
    saved = office.send(Server.race.update(Edit.of(before, Details { ..before, start })))
    office.send(Server.visits.arrive(race.well, race.rosa, start + 10s))
    expect saved.start == today("08:00") and office.send(Server.race.details()) == saved
  })
}
