// A marshal goes on to the next bib while an entry is still being saved.
import test_server { NetworkMode }
import test_tabs { BrowserTab, css }
import server/scenarios { becomes_true, wait }
import ./main { play }
import ./packs
import ./support/answers { places }
import ./support/races { Staffed, held_notes_race }

// At 11:00, Mo has filled in Rosa's entry for a pack that he made at 09:00 on Monday.
fn fill_in_rosa(race: Staffed, arrived: Str, days_later: Int = 0) -> BrowserTab {
  pack_id = race.mo.send(Server.packs.make(race.well))
  wait(2h + 24h * days_later)
  tab = race.mo.open_tab("/desk/{race.well}/packs/{pack_id}")
  tab.type("Bib number", "17")
  tab.type("Arrived on", "2027-03-01")
  tab.type("Arrived at", arrived)
  tab.click("All were read")
  tab
}

fn enter_slowly(tab: BrowserTab) {
  tab.set_network(:late_request(1s))
  tab.click("Enter Rosa")
}

// Presses each key wherever the cursor is.
fn go_on_typing(tab: BrowserTab, keys: Str) {
  for key in keys.chars { tab.press("{key}") }
}

test "a bib that's begun during a save can be finished after it" with scenarios, test_tabs {
  play(() => {
    race = held_notes_race().race
    tab = fill_in_rosa(race, "10:00")
    enter_slowly(tab)
    (during, after) = each(("1", "71"), ("171", ""))
    tab.type("Bib number", during)
    wait(5s)
    go_on_typing(tab, after)
    expect tab.value("Bib number") == "171" and tab.texts(css("form h2")) == ["171 Kofi"]
    expect places(race.ann) == ["Finish", "Ridge", "delivered at Well"]
  })
}

test "a bib that hasn't been touched is cleared" with scenarios, test_tabs {
  play(() => {
    tab = fill_in_rosa(held_notes_race().race, "10:00")
    enter_slowly(tab)
    wait(5s)
    expect tab.value("Bib number") == "" and tab.is_focused("Bib number")
  })
}

test "a marshal who has gone on to another bib is told why an entry was refused"
    with scenarios, test_tabs {
  play(() => {
    race = held_notes_race().race
    tab = fill_in_rosa(race, "12:00")
    enter_slowly(tab)
    tab.type("Bib number", "1")
    wait(5s)
    go_on_typing(tab, "71")
    expect tab.value("Bib number") == "171" and tab.texts(css("form h2")) == ["171 Kofi"]
    expect tab.screen().contains("in the future")
    expect places(race.ann) == ["Finish", "Ridge", "Well, in Well's pack"]
  })
}

type Delay = request | reply | lost_reply | refresh

table slow_down(delay: Delay) -> (NetworkMode, Str) {
  :request    => (:late_request(1s), "entries/enter")
  :reply      => (:late_reply(1s), "entries/enter")
  :lost_reply => (:lost_reply(1), "entries/enter")
  :refresh    => (:late_reply(1s), "entries/find")
}

// Any of the next bib's keys may come during the save, even if they only spell the last one again.
test "whenever the next bib is typed, a save leaves it and the cursor alone"
    with scenarios, test_tabs {
  set_time_limit(5m)
  play(() => {
    race = held_notes_race().race
    is_refused = each(false, true)
    tab = fill_in_rosa(race, if is_refused { "12:00" } else { "10:00" })
    (mode, call) = slow_down(each(Delay.all))
    tab.set_network(mode, only: call)
    tab.click("Enter Rosa")
    keys_during = each(0..=3)
    tab.type("Bib number", "171"[..keys_during])
    wait(10s)
    expect tab.value("Bib number") == "171"[..keys_during] and tab.is_focused("Bib number")
    go_on_typing(tab, "171"[keys_during..])
    expect tab.value("Bib number") == "171" and tab.texts(css("form h2")) == ["171 Kofi"]
    expect tab.has_text(css("body"), "Rosa's entry wasn't saved. That time is in the future.")
      == is_refused
    expect places(race.ann)[2]
      == if is_refused { "Well, in Well's pack" } else { "delivered at Well" }
  })
}

test "a form that's opened during a save has the saved arrival's date, and keeps what's typed in it"
    with scenarios, test_tabs {
  set_time_limit(5m)
  play(() => {
    race = held_notes_race().race

    // Each call changes the network's later delays, so the form comes before the save ends in some
    // runs, and after it in others.
    for _ in 0..each(0..6) { _ = race.mo.send(Server.packs.at_desk(race.well)) }
    tab = fill_in_rosa(race, "10:00", days_later: 1)
    (mode, call) = slow_down(each(Delay.all))
    tab.set_network(mode, only: call)
    tab.click("Enter Rosa")
    tab.type("Bib number", "171")
    expect becomes_true(10s, () => tab.is_visible("Enter Kofi"))
    tab.type("Arrived at", "10:30")
    wait(10s)
    expect (tab.value("Arrived on"), tab.value("Arrived at")) == ("2027-03-01", "10:30")
    expect tab.value("Bib number") == "171" and tab.is_focused("Arrived at")
  })
}

test "a save leaves the cursor in the middle of a bib" with scenarios, test_tabs {
  play(() => {
    tab = fill_in_rosa(held_notes_race().race, "10:00")
    enter_slowly(tab)
    tab.type("Bib number", "11")
    tab.press("left")
    wait(5s)
    go_on_typing(tab, "7")
    expect tab.value("Bib number") == "171"
  })
}

test "a save leaves a bib that was typed just before it, whose form hadn't come"
    with scenarios, test_tabs {
  play(() => {
    race = held_notes_race().race
    tab = fill_in_rosa(race, "10:00")
    tab.set_network(:late_reply(1s), only: "entries/find")
    tab.type("Bib number", "7")
    tab.click("Enter Rosa")
    wait(5s)
    expect tab.value("Bib number") == "7" and places(race.ann)[2] == "delivered at Well"
  })
}

test "a refusal's warning stays until it's dismissed, or its runner is tried again"
    with scenarios, test_tabs {
  play(() => {
    tab = fill_in_rosa(held_notes_race().race, "12:00")
    tab.click("Enter Rosa")
    expect tab.texts(css(".alert")).is_empty()
    tab.type("Bib number", "171")
    tab.click("Enter Kofi")
    expect tab.texts(css(".alert span"))
      == ["Rosa's entry wasn't saved. That time is in the future."]
    if each(true, false) {
      tab.click("Got it")
    } else {
      tab.type("Bib number", "17")
      tab.type("Arrived at", "10:00")
      tab.click("All were read")
      tab.click("Enter Rosa")
    }

    expect tab.texts(css(".alert")).is_empty()
  })
}
