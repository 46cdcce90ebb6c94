import calls { Edit, Seen }
import test_tabs { BrowserTab, css, open_blank_tab }
import server/scenarios { TestClient, wait }
import ../share/journey { Visit }
import ./main { play }
import ./moderation
import ./packs
import ./people { id_of }
import ./support/actions { entry, stay }
import ./support/answers { count_on_paper, places, visit_to_well }
import ./support/clock { today, wait_until }
import ./support/races { HeldNotes, Staffed, held_notes_race, packable_race, staffed_race }
import ./visits
import ./runners

fn find_runner(marshal: TestClient, checkpoint_id: Str, bib: Str) -> BrowserTab {
  tab = marshal.open_tab("/desk/{checkpoint_id}")
  tab.click("Enter")
  tab.type("Bib number", bib)
  tab
}

const sunday = "2027-02-28"
const monday = "2027-03-01"
const tuesday = "2027-03-02"

fn times_in(tab: BrowserTab) -> Text {
  ["Arrived", "Left"].map(label => "{tab.value("{label} on")} {tab.value("{label} at")}").join(", ")
}

test "a marshal enters one runner after another, and the writer is told" with scenarios, test_tabs {
  play(() => {
    packable = packable_race()
    Staffed { pat, ann, well, .. } = packable.race
    _ = packable.make_pack()
    wait_until(today("15:00"))
    tab = find_runner(pat, well, "18")
    expect tab.is_visible("No runner has that bib.")
    tab.type("Bib number", "17")
    expect tab.texts(css("legend")) == ["Number 1, from Mum", "Number 2, from Mum"]
    tab.type("Arrived at", "10:00")
    tab.type("Left at", "10:10")
    tab.click("Number 1 was read")
    tab.click("Number 2 wasn't read")
    tab.click("Enter Rosa")
    expect tab.is_visible("Made by mo, Mon 9:00 AM · 1 note on paper")
    expect tab.value("Bib number") == "" and tab.is_focused("Bib number")

    tab.type("Bib number", "71")
    expect tab.value("Arrived at") == "" and tab.count(css("input:checked")) == 0
    tab.click("Number 3 wasn't read")
    tab.click("Enter Omar")
    tab.type("Bib number", "17")
    expect tab.is_visible("Rosa has already been entered for this pack.")

    expect places(ann) == ["Ridge", "Ridge, missed Well", "delivered at Well", "Well"]
    expect ann.open_tab("/notes").is_visible("Read out by pat, Mon 10:00 AM.")
  })
}

test "no answer is chosen beforehand, and one press chooses read for all"
    with scenarios, test_tabs {
  play(() => {
    packable = packable_race()
    Staffed { mo, ann, well, rosa, .. } = packable.race
    mo.send(Server.visits.arrive(well, rosa, today("08:50")))
    _ = packable.make_pack()
    tab = find_runner(mo, well, "17")
    expect times_in(tab) == "{monday} 08:50, {monday} "
    tab.click("Number 1 wasn't read")
    tab.click("Enter Rosa")
    expect tab.is_visible("Say whether number 2 was read.") and count_on_paper(mo, well) == 3

    tab.reload()
    expect tab.count(css("input:checked")) == 0
    tab.click("Number 1 wasn't read")
    tab.click("All were read")
    expect tab.is_checked("Number 1 was read") and tab.is_checked("Number 2 was read")
    tab.set_network(each(:ok, :lost_reply(1)))
    tab.click("Enter Rosa")
    wait(1m)
    expect places(ann)[1..3] == ["delivered at Well", "delivered at Well"]
    expect tab.is_visible("Type a bib from the time sheet.")
  })
}

test "one runner's times and answers aren't left in the next one's form" with scenarios, test_tabs {
  play(() => {
    packable = packable_race()
    _ = packable.make_pack()
    tab = find_runner(packable.race.mo, packable.race.well, "17")
    tab.type("Arrived at", "09:00")
    tab.click("All were read")
    tab.type("Bib number", "71")
    if each(false, true) { tab.reload() }
    expect tab.value("Arrived at") == "" and tab.count(css("input:checked")) == 0
  })
}

test "a refused entry keeps what was typed" with scenarios, test_tabs {
  play(() => {
    packable = packable_race()
    Staffed { mo, well, .. } = packable.race
    _ = packable.make_pack()
    tab = find_runner(mo, well, "71")
    tab.click("All were read")
    tab.click("Enter Omar")
    expect tab.is_visible("A note can't have been read without an arrival.")
    tab.type("Arrived at", "09:00")
    tab.click("Enter Omar")
    expect count_on_paper(mo, well) == 2
  })
}

test "an entry from a screen that was opened before someone else's is refused"
    with scenarios, test_tabs {
  play(() => {
    packable = packable_race()
    Staffed { mo, pat, ann, well, rosa, .. } = packable.race
    id = packable.make_pack()
    tab = find_runner(mo, well, "17")
    tab.type("Arrived at", "09:00")
    tab.click("All were read")
    tab.set_network(:late_request(5s))
    tab.click("Enter Rosa")
    _ = pat.send(entry(well, id, rosa, stay("09:00"), read: [copy packable.b], unread: [
      copy packable.c,
    ]))
    wait(1m)
    expect tab.has_text(css("main"), "Rosa has already been entered for this pack.")
    expect places(ann)[1..3] == ["Well", "delivered at Well"]
  })
}

test "a note that has been deleted isn't asked about" with scenarios, test_tabs {
  play(() => {
    packable = packable_race(is_b_from_bo: true)
    Staffed { organizer, mo, well, .. } = packable.race
    _ = packable.make_pack()
    bo_id = id_of(organizer, "bo")
    organizer.send(Server.people.set_disabled(bo_id, true))
    _ = organizer.send(Server.moderation.delete_undelivered(bo_id, Seen.of(1)))
    tab = find_runner(mo, well, "17")
    expect tab.texts(css("legend")) == ["Number 2, from Mum"]
    expect tab.texts(css("blockquote")) == ["Note C"]
  })
}

test "dates start as today's, and then as that of the last arrival entered"
    with scenarios, test_tabs {
  play(() => {
    packable = packable_race()
    Staffed { organizer, mo, ann, well, rosa, omar, .. } = packable.race
    _ = organizer.send(Server.runners.add_pasted("8, Yuki"))
    _ = packable.make_pack()
    wait(22h)
    tab = find_runner(mo, well, "17")
    expect times_in(tab) == "{tuesday} , {tuesday} "
    tab.type("Arrived on", monday)
    tab.type("Arrived at", "23:50")
    tab.type("Left at", "00:10")
    tab.type("Left on", tuesday)
    tab.click("All were read")
    tab.set_network(each(:ok, :lost_reply(1)))
    tab.click("Enter Rosa")
    wait(1m)
    expect visit_to_well(mo, rosa) == Visit { arrived: today("23:50"), left: today("00:10") + 24h }
    expect ann.open_tab("/notes").count(css("small", text: "Read out by mo, Mon 11:50 PM.")) == 2

    // An entry with no arrival doesn't change the next one's dates.
    tab.type("Bib number", "8")
    tab.type("Arrived on", tuesday)
    tab.click("Enter Yuki")
    expect tab.is_visible("Yuki has been entered.")

    tab.type("Bib number", "71")
    expect times_in(tab) == "{monday} , {monday} "
    tab.type("Arrived at", "23:55")
    tab.click("All were read")
    tab.click("Enter Omar")
    expect visit_to_well(mo, omar) == Visit { arrived: today("23:55") }
    expect places(ann)[3] == "delivered at Well"
  })
}

test "dates and times of day are in the device's time zone" with scenarios, test_tabs {
  play(() => {
    packable = packable_race()
    Staffed { mo, well, rosa, omar, .. } = packable.race
    mo.send(Server.visits.arrive(well, omar, today("08:50")))
    mo.open_tab("/").close()  // so that his browser is signed in
    tab = open_blank_tab(browser: "mo")
    tab.set_time_zone("Pacific/Honolulu")
    tab.visit("/desk/{well}/packs/{packable.make_pack()}?bib=17")
    expect times_in(tab) == "2027-02-28 , 2027-02-28 "
    tab.type("Arrived at", "22:45")
    tab.click("All were read")
    tab.click("Enter Rosa")
    expect visit_to_well(mo, rosa) == Visit { arrived: today("08:45") }
    tab.type("Bib number", "71")
    expect times_in(tab) == "2027-02-28 22:50, 2027-02-28 "
  })
}

test "a recorded time keeps its date, needs one, and is blank without its time of day"
    with scenarios, test_tabs {
  play(() => {
    packable = packable_race()
    Staffed { mo, well, omar, .. } = packable.race
    _ = packable.make_pack()
    mo.send(Server.visits.arrive(well, omar, today("08:50")))
    mo.send(Server.visits.leave(well, [copy omar]))
    wait(22h)
    tab = find_runner(mo, well, "71")
    expect times_in(tab) == "{monday} 08:50, {monday} 09:00"
    tab.click("All were read")
    tab.type("Left on", "")
    tab.click("Enter Omar")
    expect tab.texts(css(".field-error")) == ["Enter a date and a time."]
      and count_on_paper(mo, well) == 3

    tab.type("Left on", monday)
    tab.type("Left at", "")
    tab.click("Enter Omar")
    expect visit_to_well(mo, omar) == Visit { arrived: today("08:50") }
  })
}

test "an entry is stopped if an arrival is recorded while it's being typed"
    with scenarios, test_tabs {
  play(() => {
    packable = packable_race()
    Staffed { mo, pat, well, omar, .. } = packable.race
    _ = packable.make_pack()
    wait(22h)
    tab = find_runner(mo, well, "71")
    tab.type("Arrived at", "06:00")
    tab.click("All were read")

    // The screen may have heard of it by the time that he presses.
    has_heard = each(true, false)
    if not has_heard {
      tab.set_network(:late_request(5s))
      tab.click("Enter Omar")
    }

    pat.send(Server.visits.arrive(well, omar, today("23:00")))
    wait(10s)
    if has_heard { tab.click("Enter Omar") }
    expect visit_to_well(mo, omar) == Visit { arrived: today("23:00") }
    expect times_in(tab) == "{tuesday} 06:00, {tuesday} " and count_on_paper(mo, well) == 3
    tab.click("Use theirs")
    expect times_in(tab) == "{monday} 23:00, {monday} "
  })
}

test "a reload doesn't put a typed time of day back under another date" with scenarios, test_tabs {
  play(() => {
    packable = packable_race()
    _ = packable.make_pack()
    wait(48h)
    tab = find_runner(packable.race.mo, packable.race.well, "17")
    tab.type("Arrived on", tuesday)
    tab.type("Arrived at", "06:00")
    tab.click("All were read")
    tab.click("Enter Rosa")
    tab.type("Bib number", "71")
    tab.type("Arrived at", "06:05")
    tab.reload()
    expect times_in(tab) == "2027-03-03 , 2027-03-03 " and tab.screen().contains("06:05")
  })
}

test "a departure has its arrival's date, so a stay over midnight needs that changed"
    with scenarios, test_tabs {
  play(() => {
    race = held_notes_race().race
    Staffed { mo, nia, well, ridge, rosa, omar, .. } = race
    _ = mo.send(Server.packs.make(well))
    wait(30h)
    tab = find_runner(mo, well, "17")
    expect times_in(tab) == "{tuesday} , {tuesday} "
    tab.type("Arrived on", monday)
    expect times_in(tab) == "{monday} , {monday} "
    tab.type("Arrived at", "10:00")
    tab.type("Left at", "10:10")
    tab.click("All were read")
    tab.click("Enter Rosa")
    expect visit_to_well(mo, rosa) == Visit { arrived: today("10:00"), left: today("10:10") }
    nia.send(Server.visits.arrive(ridge, rosa, today("13:00")))

    tab.type("Bib number", "71")
    expect times_in(tab) == "{monday} , {monday} "
    tab.type("Arrived at", "23:50")
    tab.type("Left at", "00:10")
    tab.click("Enter Omar")
    expect tab.is_visible("They can't leave before they arrive.")
    tab.type("Left on", tuesday)
    tab.click("Enter Omar")
    expect visit_to_well(mo, omar) == Visit { arrived: today("23:50"), left: today("23:50") + 20m }
  })
}

test "a departure has a recorded arrival's date, and keeps one that the marshal gave it"
    with scenarios, test_tabs {
  play(() => {
    HeldNotes { race, kofi, .. } = held_notes_race()
    Staffed { mo, well, .. } = race
    _ = mo.send(Server.packs.make(well))
    wait(30h)
    mo.send(Server.visits.arrive(well, kofi, today("10:00")))
    tab = find_runner(mo, well, "171")
    expect times_in(tab) == "{monday} 10:00, {monday} "
    tab.type("Left at", "10:05")
    tab.click("Enter Kofi")
    expect visit_to_well(mo, kofi) == Visit { arrived: today("10:00"), left: today("10:05") }

    tab.type("Bib number", "71")
    expect times_in(tab) == "{monday} , {monday} "
    tab.type("Left on", tuesday)
    tab.type("Arrived on", sunday)
    expect times_in(tab) == "{sunday} , {tuesday} "
  })
}

test "a departure that has been typed follows an arrival that's recorded meanwhile"
    with scenarios, test_tabs {
  play(() => {
    race = staffed_race()
    Staffed { mo, pat, well, omar, .. } = race
    _ = mo.send(Server.packs.make(well))
    wait(22h)
    tab = find_runner(mo, well, "71")
    tab.type("Left at", "23:30")
    pat.send(Server.visits.arrive(well, omar, today("23:00")))
    wait(10s)
    expect times_in(tab) == "{monday} 23:00, {monday} 23:30"
    tab.click("Enter Omar")
    expect visit_to_well(mo, omar) == Visit { arrived: today("23:00") }
    wait(5s)
    tab.click("Enter Omar")
    expect visit_to_well(mo, omar) == Visit { arrived: today("23:00"), left: today("23:30") }
  })
}

// Days count from Monday, and the entry is typed on Thursday.
type Day = Int where 0 <= it <= 2
type Typing = arrival_day(Day) | arrival_time | departure_day(Day) | departure_time(Bool)
type Recorded = nothing | arrival | both

fn date_of(day: Int) -> Text { "2027-03-0{day + 1}" }

test "in whatever order times are typed, a stay only changes days if someone said that it does" (
  recorded: Recorded,
  steps: [Typing; 6],
) with scenarios, test_tabs {
  set_time_limit(5m)
  play(() => {
    race = staffed_race()
    Staffed { mo, well, rosa, .. } = race
    _ = mo.send(Server.packs.make(well))
    wait(72h)
    var arrival_day = 3, has_arrived = false, own_day: Int? = none, has_left = false
    if recorded is not :nothing {
      (arrival_day, has_arrived) = (1, true)
      mo.send(Server.visits.arrive(well, rosa, today("08:30") + 24h))
    }

    if recorded is :both {
      (own_day, has_left) = (1, true)
      was = Visit { arrived: today("08:30") + 24h }
      now = Visit { ..was, left: today("08:40") + 24h }
      _ = mo.send(Server.visits.correct(well, rosa, Edit.of(was, now)))
    }

    tab = find_runner(mo, well, "17")
    for step in steps {
      match step {
        :arrival_day(day) => {
          arrival_day = day
          tab.type("Arrived on", date_of(day))
        }
        :arrival_time => {
          has_arrived = true
          tab.type("Arrived at", "08:30")
        }
        :departure_day(day) => {
          if day == (own_day else arrival_day) { continue }
          own_day = day
          tab.type("Left on", date_of(day))
        }
        :departure_time(is_given) => {
          has_left = is_given
          tab.type("Left at", if is_given { "08:40" } else { "" })
        }
      }

      expect (tab.value("Arrived on"), tab.value("Left on"))
        == (date_of(arrival_day), date_of(own_day else arrival_day))
    }

    if not has_arrived { tab.type("Arrived at", "08:30") }
    before = visit_to_well(mo, rosa)
    tab.click("Enter Rosa")
    arrived = today("08:30") + 24h * arrival_day
    left: Moment? = if has_left { today("08:40") + 24h * (own_day else arrival_day) } else { none }
    if (left else arrived) < arrived {
      expect visit_to_well(mo, rosa) == before
      expect tab.is_visible("They can't leave before they arrive.")
    } else {
      expect visit_to_well(mo, rosa) == Visit { arrived, left }
    }
  })
}

test "a runner can be entered in a pack that expected nobody and has no notes"
    with scenarios, test_tabs {
  set_time_limit(2m)
  play(() => {
    HeldNotes { race, kofi, .. } = held_notes_race(has_start: false)
    Staffed { mo, nia, well, ridge, rosa, omar, .. } = race
    for runner in [copy rosa, copy omar, copy kofi] {
      nia.send(Server.visits.arrive(ridge, runner, today("08:50")))
    }

    pack_id = mo.send(Server.packs.make(well))
    expect mo.open_tab("/desk/{well}/packs/{pack_id}/print").is_visible("Nobody was expected.")

    tab = find_runner(mo, well, "17")
    expect tab.is_visible("They have no notes in this pack.")
    tab.type("Arrived at", "08:10")
    tab.type("Left at", "08:20")
    tab.click("Enter Rosa")
    expect tab.is_visible("Rosa has been entered.")
    expect visit_to_well(mo, rosa) == Visit { arrived: today("08:10"), left: today("08:20") }

    tab.click("Back to the desk")
    tab.click("Close")
    expect tab.has_text(css("dialog"), "No notes are still on paper.")
  })
}
