// Tests that cross every screen.
import test_tabs { BrowserTab, css, open_tab }
import server/scenarios
import ../share/course { Distance }
import ./account { join_by_form, sign_in_by_form }
import ./main { play }
import ./packs
import ./runners
import ./support/actions { arrival_removal, deliver_next, set_start, write }
import ./support/clock { today }
import ./support/answers { news }
import ./support/races { CampRace, camp_race }

// The organizer can open every screen, so they write the notes too.
fn busy_race() -> CampRace {
  race = camp_race()
  set_start(race.organizer, today("06:00"))
  long_word = "Wolfeschlegelsteinhausenbergerdorff".repeat(2)
  stray = race.organizer.send(Server.runners.add(runners.Details { bib: 999_999, name: long_word }))
  race.arrive(stray, race.well, "08:00")
  race.organizer.send(arrival_removal(race.organizer, race.well, stray))
  holds: List<Distance> = [5.0, 10.0, 30.0, 61.0]
  for hold in holds { _ = write(race.organizer, race.rosa, long_word, hold: hold) }

  race.arrive(race.rosa, race.well, "08:00")
  deliver_next(race.organizer, race.well, race.rosa)
  _ = race.organizer.send(Server.packs.make(race.dunes))
  race
}

fn CampRace.addresses(self) -> List<Text> {
  pack = @organizer.send(Server.packs.at_desk(@dunes)) else panic("Dunes has a pack")
  [
    "/",
    "/runners/{@rosa}",
    "/notes",
    "/desk",
    "/desk/{@well}",
    "/desk/{@well}?show=expected",
    "/desk/{@well}/{@rosa}",
    "/organize",
    "/organize/runners",
    "/organize/people",
    "/account",
    "/organize/removals",
    "/organize/packs",
    "/desk/{@dunes}?show=expected",
    "/desk/{@dunes}/{@rosa}",
    "/desk/{@dunes}/packs/{pack.id}?bib=17",
    "/desk/{@dunes}/packs/{pack.id}/print",
  ]
}

test "the first note in README.md misses its runner, and is delivered at the next checkpoint"
    with scenarios, test_tabs {
  set_time_limit(2m)
  play(() => {
    tab = open_tab("/")
    sign_in_by_form(tab, "admin", "a-password")
    tab.click("Organize")
    for (name, distance) in [("Well", "10"), ("Ridge", "25")] {
      tab.type("Checkpoint name", name)
      tab.type("Distance from the start (km)", distance)
      tab.click("Add checkpoint")
    }

    tab.click("Start list")
    tab.type("Bib number", "17")
    tab.type("Runner's name", "Rosa")
    tab.click("Add runner")

    tab.click("Runners")
    tab.click("Rosa")
    tab.type("Your note", "Keep going!")
    expect tab.texts(css(".destination")) == ["It will wait at Well, 10 km."]
    tab.click("Send note")
    expect news(tab)[0] == "Waiting at Well"

    record_rosa_at(tab, "Well")
    expect tab.is_visible("1 to read")
    tab.click("Mark as left: Rosa")
    expect tab.has_text(css("dialog"), "1 unread note will move on")
    tab.click("Yes, they've left")
    tab.click("My notes")
    missed: Text = "Sent on after missing them at Well."
    expect news(tab)[0] == "Waiting at Ridge" and news(tab).has(missed)

    record_rosa_at(tab, "Ridge")
    tab.click("1 to read")
    expect tab.texts(css("blockquote")) == ["Keep going!"]
    tab.click("Mark as delivered")
    tab.click("My notes")
    expect news(tab) == ["Delivered at Ridge", "Read out by Race Office, Mon 9:00 AM.", copy missed]
  })
}

fn record_rosa_at(tab: BrowserTab, checkpoint: Str) {
  tab.click("Desk")
  tab.click(css(".desks b", text: checkpoint))
  tab.type("Bib number", "17")
  tab.click("Record arrival")
}

test "someone joins, finds their runner and writes to them" with scenarios, test_tabs {
  play(() => {
    _ = camp_race()
    tab = open_tab("/")
    join_by_form(tab, "ann")
    tab.type(css("input[type=search]"), "peru")
    expect tab.texts(css(".row-link")) == ["Rosa"]
    tab.click("Rosa")
    tab.type("Your note", "Go on!")
    tab.click("Send note")
    tab.click("My notes")
    expect tab.is_visible("Waiting at Well") and tab.is_visible("Go on!")
    tab.click("Sign out")
    expect tab.is_visible("Sign in") and not tab.is_visible("Go on!")
  })
}

test "every screen fits a phone" with scenarios, test_tabs {
  set_time_limit(2m)
  play(() => {
    race = busy_race()
    tab = race.organizer.open_tab("/")
    tab.resize(360, 740)
    for address in race.addresses() {
      tab.visit(address)
      expect not tab.overflows_horizontally(css("html"))
    }
  })
}

test "no screen panics when it's used at random" with scenarios, test_tabs {
  set_time_limit(5m)
  play(() => {
    race = busy_race()
    race.organizer.open_tab(race.addresses()[each(0..17)]).run_random_steps(25)
  })
}
