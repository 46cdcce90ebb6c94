import calls { Seen }
import test_tabs { BrowserTab, css }
import server/scenarios { TestClient, wait }
import ./example { places, today }
import ./main { play }
import ./moderation
import ./packed { count_on_paper, entry, stay, wait_until, written_race }
import ./people { id_of }
import ./staffed { Staffed }
import ./visits

fn find_runner(marshal: TestClient, checkpoint_id: Str, bib: Str) -> BrowserTab {
  tab = marshal.open_tab("/desk/{checkpoint_id}")
  tab.click("Enter")
  tab.type("Bib number", bib)
  tab
}

test "a marshal enters one runner after another, and the writer is told" with scenarios, test_tabs {
  play(() => {
    written = written_race()
    Staffed { pat, ann, well, .. } = written.race
    _ = written.make_pack()
    wait_until("15:00")
    tab = find_runner(pat, well, "18")
    expect tab.is_visible("No runner has that bib.")
    tab.type("Bib number", "17")
    expect tab.texts(css("legend")) == ["Number 1, from Mum", "Number 2, from Mum"]
    tab.type("Arrived", "2027-03-01T10:00")
    tab.type("Left", "2027-03-01T10:10")
    tab.click("Number 1 was read")
    tab.click("Number 2 wasn't read")
    tab.click("Enter Rosa")
    expect tab.is_visible("Made by mo, Mon 9:00 AM · 1 note on paper")
    expect tab.value("Bib number") == "" and tab.is_focused("Bib number")

    tab.type("Bib number", "71")
    expect tab.value("Arrived") == "" and tab.count(css("input:checked")) == 0
    tab.click("Number 3 wasn't read")
    tab.click("Enter Omar")
    tab.type("Bib number", "17")
    expect tab.is_visible("Rosa has already been entered for this pack.")

    expect places(ann) == ["Ridge", "Ridge, missed Well", "delivered at Well", "Well"]
    expect ann.open_tab("/notes").is_visible("Read out by pat, Mon 10:00 AM.")
  })
}

test "no answer is chosen beforehand, and one press chooses read for all"
    with scenarios, test_tabs {
  play(() => {
    written = written_race()
    Staffed { mo, ann, well, rosa, .. } = written.race
    mo.send(Server.visits.arrive(well, rosa, today("08:50")))
    _ = written.make_pack()
    tab = find_runner(mo, well, "17")
    expect tab.value("Arrived") == "2027-03-01T08:50" and tab.value("Left") == ""
    tab.click("Number 1 wasn't read")
    tab.click("Enter Rosa")
    expect tab.is_visible("Say whether number 2 was read.") and count_on_paper(mo, well) == 3

    tab.reload()
    expect tab.count(css("input:checked")) == 0
    tab.click("Number 1 wasn't read")
    tab.click("All were read")
    expect tab.is_checked("Number 1 was read") and tab.is_checked("Number 2 was read")
    tab.set_network(each(:ok, :lost_reply(1)))
    tab.click("Enter Rosa")
    wait(1m)
    expect places(ann)[1..3] == ["delivered at Well", "delivered at Well"]
    expect tab.is_visible("Type a bib from the time sheet.")
  })
}

test "one runner's times and answers aren't left in the next one's form" with scenarios, test_tabs {
  play(() => {
    written = written_race()
    _ = written.make_pack()
    tab = find_runner(written.race.mo, written.race.well, "17")
    tab.type("Arrived", "2027-03-01T09:00")
    tab.click("All were read")
    tab.type("Bib number", "71")
    if each(false, true) { tab.reload() }
    expect tab.value("Arrived") == "" and tab.count(css("input:checked")) == 0
  })
}

test "a refused entry keeps what was typed" with scenarios, test_tabs {
  play(() => {
    written = written_race()
    Staffed { mo, well, .. } = written.race
    _ = written.make_pack()
    tab = find_runner(mo, well, "71")
    tab.click("All were read")
    tab.click("Enter Omar")
    expect tab.is_visible("A note can't have been read without an arrival.")
    tab.type("Arrived", "2027-03-01T09:00")
    tab.click("Enter Omar")
    expect count_on_paper(mo, well) == 2
  })
}

test "an entry from a screen that was opened before someone else's is refused"
    with scenarios, test_tabs {
  play(() => {
    written = written_race()
    Staffed { mo, pat, ann, well, rosa, .. } = written.race
    id = written.make_pack()
    tab = find_runner(mo, well, "17")
    tab.type("Arrived", "2027-03-01T09:00")
    tab.click("All were read")
    tab.set_network(:late_request(5s))
    tab.click("Enter Rosa")
    _ = pat.send(entry(well, id, rosa, stay("09:00"), read: [copy written.b], unread: [
      copy written.c,
    ]))
    wait(1m)
    expect tab.has_text(css("main"), "Rosa has already been entered for this pack.")
    expect places(ann)[1..3] == ["Well", "delivered at Well"]
  })
}

test "a note that has been deleted isn't asked about" with scenarios, test_tabs {
  play(() => {
    written = written_race(is_b_from_bo: true)
    Staffed { organizer, mo, well, .. } = written.race
    _ = written.make_pack()
    bo_id = id_of(organizer, "bo")
    organizer.send(Server.people.set_disabled(bo_id, true))
    _ = organizer.send(Server.moderation.delete_undelivered(bo_id, Seen.of(1)))
    tab = find_runner(mo, well, "17")
    expect tab.texts(css("legend")) == ["Number 2, from Mum"]
    expect tab.texts(css("blockquote")) == ["Note C"]
  })
}
