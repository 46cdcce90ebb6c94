// What a writer and a marshal see when a note is moved.
import test_tabs { BrowserTab, css, in_row }
import server/scenarios { TestClient, becomes_true, wait }
import ./main { play }
import ./runners
import ./support/actions { arrival_removal, deliver_next, move_to }
import ./support/answers { addressees, places, unread_at }
import ./support/races { HeldNotes, Misaddressed, Staffed, held_notes_race, misaddressed_race }
import ./visits

// Presses a button on the card of the note that has these words.
fn press(tab: BrowserTab, words: Str, button: Str) { tab.click(in_row(words, button)) }

fn start_moving(tab: BrowserTab, words: Str, search: Str) {
  press(tab, words, "Move")
  tab.type("Move it to", search)
  tab.press("enter")
}

test "a writer finds a runner by bib, is told where the note would wait, and moves it"
    with scenarios, test_tabs {
  play(() => {
    tab = misaddressed_race().race.ann.open_tab("/notes")
    start_moving(tab, "Note A", "71")
    expect tab.texts(css(".destination")) == ["It will wait at Well, 10 km."]
    tab.set_network(each(:ok, :lost_reply(1)))
    tab.click("Move it")
    expect becomes_true(1m, () => tab.is_visible("Your note has been moved."))
    expect tab.texts(css("h2, blockquote")) == ["Rosa", "Note C", "Omar", "Note A"]
    expect tab.is_visible("Signed Mum · Mon 9:30 AM")

    start_moving(tab, "Note C", "71")
    expect tab.texts(css(".destination")) == ["It will wait at Ridge, 25 km."]
    tab.click("Cancel")
    expect tab.texts(css("h2, blockquote")) == ["Rosa", "Note C", "Omar", "Note A"]
  })
}

test "a writer is warned that a note would be returned, moves it anyway, and moves it back"
    with scenarios, test_tabs {
  play(() => {
    Staffed { organizer, ann, omar, .. } = misaddressed_race().race
    organizer.send(Server.runners.set_withdrawn(omar, true))
    tab = ann.open_tab("/notes")
    start_moving(tab, "Note A", "omar")
    expect tab.texts(css(".destination"))
      == ["It would be returned. The runner has withdrawn from the race."]
    tab.click("Move it")
    expect places(ann) == ["Ridge", "returned"]
    start_moving(tab, "Note A", "Rosa")
    tab.click("Move it")
    expect places(ann) == ["Ridge", "Well"] and tab.texts(css("h2")) == ["Rosa"]
  })
}

test "every other runner is offered, and a move waits until its outcome has been shown"
    with scenarios, test_tabs {
  play(() => {
    Staffed { organizer, ann, .. } = misaddressed_race().race
    _ = organizer.send(Server.runners.add_pasted("171, Rosalía\n7, Yuki"))
    tab = ann.open_tab("/notes")
    press(tab, "Note A", "Move")
    for (search, found) in [
      ("7", "7 Yuki, 71 Omar, 171 Rosalía"),
      (" rosa", "171 Rosalía"),
      ("zz", ""),
    ] {
      tab.type("Move it to", search)
      expect tab.texts(css("[role=option]")).join(", ") == found and tab.is_disabled("Move it")
    }

    tab.type("Move it to", "rosalia")
    tab.set_network(:late_request(5s), only: "tracking/runner")
    tab.press("enter")
    expect tab.is_disabled("Move it")
    wait(10s)
    expect tab.is_enabled("Move it") and tab.count(css(".destination")) == 1

    // Words that are nobody's don't move it to the runner who was chosen before.
    tab.set_network(:ok)
    tab.type("Move it to", "zz")
    tab.click("Move it")
    expect addressees(ann) == ["Note C for Rosa", "Note A for Rosa"]
  })
}

test "a move is refused if the note's words have been changed on another screen"
    with scenarios, test_tabs {
  play(() => {
    ann = misaddressed_race().race.ann
    (first, second) = (ann.open_tab("/notes"), ann.open_tab("/notes"))
    start_moving(first, "Note A", "71")

    // The first screen may have heard of the change by the time that she confirms.
    has_heard = each(true, false)
    if not has_heard {
      first.set_network(:late_request(5s))
      first.click("Move it")
    }

    press(second, "Note A", "Edit")
    second.type("Your note", "New words")
    second.click("Save")
    first.set_network(:ok)
    wait(10s)
    if has_heard { first.click("Move it") }
    expect first.has_text(css("dialog .form-error"), "changed")
    expect addressees(ann) == ["Note C for Rosa", "New words for Rosa"]

    expect first.texts(css("dialog blockquote")) == ["New words"]
    wait(5s)
    first.click("Move it")
    expect addressees(ann) == ["Note C for Rosa", "New words for Omar"]
  })
}

test "a marshal who marks a note that has just been moved is told why it wasn't delivered"
    with scenarios, test_tabs {
  play(() => {
    Misaddressed { race, a, .. } = misaddressed_race()
    Staffed { mo, ann, well, rosa, omar, .. } = race
    for runner in [copy rosa, copy omar] { mo.send(Server.visits.arrive(well, runner)) }
    desk = mo.open_tab("/desk/{well}/{rosa}")
    desk.set_network(:late_request(5s))
    desk.click("Mark as delivered")
    ann.send(move_to(omar, a))
    expect becomes_true(1m, () => desk.screen().contains("may have taken it back, moved it"))
    wait(10s)
    expect unread_at(mo, well, omar) == 2
  })
}

// Moves a note as another of Ann's screens would, and lets this one hear of it.
fn move_elsewhere(ann: TestClient, id: Str, runner_id: Str, revision: Int) {
  ann.send(move_to(runner_id, id, revision: revision))
  wait(5s)
}

test "an edit and a taking back can be finished after a move on another screen"
    with scenarios, test_tabs {
  play(() => {
    HeldNotes { race, kofi, a } = held_notes_race()
    Staffed { ann, rosa, omar, .. } = race
    is_in_my_notes = each(true, false)
    tab = ann.open_tab(if is_in_my_notes { "/notes" } else { "/runners/{rosa}" })
    press(tab, "Note A", "Edit")
    tab.type(css("dialog textarea"), "New words")
    move_elsewhere(ann, a, omar, 0)
    expect tab.count(css("dialog")) == 1 and tab.value(css("dialog textarea")) == "New words"
    tab.click("Save")
    expect addressees(ann) == ["Note C for Rosa", "Note B for Rosa", "New words for Omar"]

    if not is_in_my_notes { tab.visit("/runners/{omar}") }
    press(tab, "New words", "Take back")
    move_elsewhere(ann, a, kofi, 2)
    tab.click("Delete it")
    expect addressees(ann) == ["Note C for Rosa", "Note B for Rosa"]
  })
}

// What a writer's page says about notes that were read to the wrong runner.
fn misreading_notices(tab: BrowserTab) -> List<Text> {
  tab.texts(css(".news small")).filter(it => it.contains("wrong runner"))
}

fn misread_note_a(race: Staffed) {
  Staffed { mo, well, rosa, .. } = race
  mo.send(Server.visits.arrive(well, rosa))
  deliver_next(mo, well, rosa)
  mo.send(arrival_removal(mo, well, rosa, :someone_else))
}

test "a writer who moves a misread note to Omar isn't told that he hasn't heard it"
    with scenarios, test_tabs {
  play(() => {
    HeldNotes { race, a, .. } = held_notes_race()
    misread_note_a(race)
    move_elsewhere(race.ann, a, race.omar, 0)
    expect misreading_notices(race.ann.open_tab("/notes")).map(it => it.contains("Omar")) == [false]
  })
}

test "a misread note's notice says only what was recorded, whoever the note is for"
    with scenarios, test_tabs {
  play(() => {
    HeldNotes { race, kofi, a } = held_notes_race()
    Staffed { organizer, ann, rosa, omar, .. } = race
    misread_note_a(race)
    runner_id = each(copy rosa, copy omar, copy kofi)
    if runner_id != rosa { ann.send(move_to(runner_id, a)) }
    organizer.send(Server.runners.set_withdrawn(runner_id, each(false, true)))
    for address in ["/notes", "/runners/{runner_id}"] {
      expect misreading_notices(ann.open_tab(address)) == ["It was read to the wrong runner."]
    }
  })
}

test "a note's own runner isn't offered, by bib or by name" with scenarios, test_tabs {
  play(() => {
    tab = held_notes_race(has_start: false).race.ann.open_tab("/notes")
    press(tab, "Note A", "Move")
    tab.type("Move it to", "17")
    expect tab.texts(css("[role=option]")) == ["171 Kofi"]
    tab.type("Move it to", "Rosa")
    expect tab.count(css("[role=option]")) == 0
    expect tab.is_visible("No other runner has that name or bib.")
  })
}
