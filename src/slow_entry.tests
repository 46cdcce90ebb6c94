// A marshal goes on to the next bib while an entry is still being saved.
import test_tabs { BrowserTab, css }
import server/scenarios { wait }
import ./example { places }
import ./main { play }
import ./packed { spread_race, wait_until }
import ./packs
import ./staffed { Staffed }

// At 11:00, Mo has filled in Rosa's entry for a pack that he made at 09:00.
fn fill_in_rosa(race: Staffed, arrived: Str) -> BrowserTab {
  pack_id = race.mo.send(Server.packs.make(race.well))
  wait_until("11:00")
  tab = race.mo.open_tab("/desk/{race.well}/packs/{pack_id}")
  tab.type("Bib number", "17")
  tab.type("Arrived at", arrived)
  tab.click("All were read")
  tab
}

fn enter_slowly(tab: BrowserTab) {
  tab.set_network(:late_request(1s))
  tab.click("Enter Rosa")
}

// Presses each key wherever the cursor is.
fn go_on_typing(tab: BrowserTab, keys: Str) {
  for key in keys.chars { tab.press("{key}") }
}

test "a bib that's begun during a save can be finished after it" with scenarios, test_tabs {
  play(() => {
    race = spread_race().race
    tab = fill_in_rosa(race, "10:00")
    enter_slowly(tab)
    (during, after) = each(("1", "71"), ("171", ""))
    tab.type("Bib number", during)
    wait(5s)
    go_on_typing(tab, after)
    expect tab.value("Bib number") == "171" and tab.texts(css("form h2")) == ["171 Kofi"]
    expect places(race.ann) == ["Finish", "Ridge", "delivered at Well"]
  })
}

test "a bib that hasn't been touched is cleared" with scenarios, test_tabs {
  play(() => {
    tab = fill_in_rosa(spread_race().race, "10:00")
    enter_slowly(tab)
    wait(5s)
    expect tab.value("Bib number") == "" and tab.is_focused("Bib number")
  })
}

test "a marshal who has gone on to another bib is told why an entry was refused"
    with scenarios, test_tabs {
  play(() => {
    race = spread_race().race
    tab = fill_in_rosa(race, "12:00")
    enter_slowly(tab)
    tab.type("Bib number", "1")
    wait(5s)
    go_on_typing(tab, "71")
    expect tab.value("Bib number") == "171" and tab.texts(css("form h2")) == ["171 Kofi"]
    expect tab.screen().contains("in the future")
    expect places(race.ann) == ["Finish", "Ridge", "Well, in Well's pack"]
  })
}
