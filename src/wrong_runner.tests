// What becomes of the notes that were marked under an arrival, when that's removed.
import calls { Edit, Seen }
import tasks
import test_tabs { BrowserTab, css }
import server/scenarios { wait }
import ./desk { Slip }
import ./main { play }
import ./notes { Letter }
import ./removals
import ./support/actions { arrival_removal, deliver_next, write }
import ./support/answers { places, unread_at }
import ./support/races { Staffed, staffed_race }
import ./visits

fn ask_to_remove(tab: BrowserTab) {
  tab.click("Fix a mistake")
  tab.click("Remove the arrival")
}

fn answer(tab: BrowserTab, choice: Str) {
  tab.click(choice)
  tab.click("Remove")
}

test "a note that was read to the wrong runner waits again, and its writer is told"
    with scenarios, test_tabs {
  play(() => {
    Staffed { mo, nia, ann, well, ridge, rosa, .. } = staffed_race()
    for text in ["First", "Second"] { _ = write(ann, rosa, text) }
    mo.send(Server.visits.arrive(well, rosa))
    deliver_next(mo, well, rosa)
    desk = mo.open_tab("/desk/{well}/{rosa}")
    ask_to_remove(desk)
    expect desk.has_text(css("dialog"), "1 note was marked")
    answer(desk, "Someone else heard it")
    expect places(ann) == ["Well", "Well"]

    // The newest is at the top.
    home = ann.open_tab("/notes")
    expect home.texts(css(".note")).map(it => it.contains("read to the wrong runner"))
      == [false, true]
    expect home.texts(css(".note button"))
      == ["Edit", "Move", "Take back", "Edit", "Move", "Take back"]

    nia.send(Server.visits.arrive(ridge, rosa))
    expect unread_at(nia, ridge, rosa) == 2
    for _ in 0..2 { deliver_next(nia, ridge, rosa) }
    home.reload()
    expect home.texts(css(".news .badge")) == ["Delivered at Ridge", "Delivered at Ridge"]
    expect home.texts(css(".news")).all(it => it.contains("Read out by nia"))
    expect not home.has_text(css("main"), "wrong runner")
  })
}

test "a note that was read to the wrong runner can be changed, returned and taken back"
    with scenarios {
  play(() => {
    Staffed { mo, ann, well, rosa, .. } = staffed_race()
    id = write(ann, rosa, "Hello")
    mo.send(Server.visits.arrive(well, rosa))
    deliver_next(mo, well, rosa)
    mo.send(arrival_removal(mo, well, rosa, :someone_else))

    first = Letter { text: "Hello", signature: "Mum" }
    second = Letter { ..first, text: "Hi", hold: 50.0 }
    _ = ann.send(Server.notes.rewrite(id, Edit.of(first, second)))
    expect places(ann) == ["returned"] and ann.send(Server.notes.mine())[0].notes[0].was_misread
    ann.send(Server.notes.take_back(id, Seen.of(second)))
    expect places(ann).is_empty()
  })
}

test "a note that its runner heard stays delivered, whatever becomes of a later arrival"
    with scenarios, test_tabs {
  play(() => {
    Staffed { mo, ann, bo, well, rosa, .. } = staffed_race()
    desk = mo.open_tab("/desk/{well}/{rosa}")
    for (writer, choice) in [(copy ann, "Rosa heard it"), (copy bo, "Someone else heard it")] {
      _ = write(writer, rosa, "Hello")
      desk.click("Record arrival")
      desk.click("Mark as delivered")
      ask_to_remove(desk)
      expect desk.has_text(css("dialog"), "1 note was marked")
      answer(desk, choice)
      expect places(ann) == ["delivered at Well"]
    }

    expect places(bo) == ["Well"]
  })
}

test "neither answer is chosen beforehand, and nothing is removed without one"
    with scenarios, test_tabs {
  play(() => {
    Staffed { mo, ann, well, rosa, .. } = staffed_race()
    _ = write(ann, rosa, "Hello")
    mo.send(Server.visits.arrive(well, rosa))
    deliver_next(mo, well, rosa)
    expect mo.send(arrival_removal(mo, well, rosa)) fails e and e.kind is :invalid

    desk = mo.open_tab("/desk/{well}/{rosa}")
    ask_to_remove(desk)
    desk.click("Rosa heard it")
    desk.click("Cancel")
    ask_to_remove(desk)
    expect not desk.is_checked("Rosa heard it") and not desk.is_checked("Someone else heard it")
    desk.click("Remove")
    expect mo.send(Server.visits.marks(well, rosa)).size == 1
  })
}

test "only those who work a desk can see its marks, or answer for them" with scenarios {
  play(() => {
    Staffed { mo, nia, ann, well, rosa, .. } = staffed_race()
    _ = write(ann, rosa, "Hello")
    mo.send(Server.visits.arrive(well, rosa))
    deliver_next(mo, well, rosa)
    undoing = arrival_removal(mo, well, rosa, :someone_else)
    for outsider in [copy nia, copy ann] {
      expect outsider.send(Server.visits.marks(well, rosa)) fails e and e.kind is :forbidden
      expect outsider.send(undoing) fails e and e.kind is :forbidden
    }
  })
}

test "a removal is refused if another note was marked since the question was shown"
    with scenarios, test_tabs {
  play(() => {
    Staffed { organizer, mo, pat, ann, well, rosa, .. } = staffed_race()
    for text in ["First", "Second"] { _ = write(ann, rosa, text) }
    mo.send(Server.visits.arrive(well, rosa))
    deliver_next(mo, well, rosa)
    desk = mo.open_tab("/desk/{well}/{rosa}")
    ask_to_remove(desk)
    deliver_next(pat, well, rosa)
    wait(each(0s, 5s))  // so that Mo's screen hasn't heard of that, or has
    expect desk.has_text(css("dialog"), "1 note was marked")
    answer(desk, "Someone else heard it")
    expect desk.has_text(css("body"), "A note has just been marked, so the arrival wasn't removed.")
    expect desk.is_visible("Here since Mon 9:00 AM.")
    expect places(ann) == ["delivered at Well", "delivered at Well"]
    expect organizer.send(Server.removals.list()).is_empty()

    ask_to_remove(desk)
    expect desk.has_text(css("dialog"), "2 notes were marked")
    answer(desk, "Someone else heard them")
    expect places(ann) == ["Well", "Well"]
    expect organizer.send(Server.removals.list()).map(it => it.unread_again) == [2]
  })
}

test "a late answer can't undo a second delivery of the same note, in the same minute"
    with scenarios {
  play(() => {
    Staffed { mo, pat, ann, well, rosa, .. } = staffed_race()
    _ = write(ann, rosa, "Hello")
    mo.send(Server.visits.arrive(well, rosa))
    deliver_next(mo, well, rosa)
    late = arrival_removal(mo, well, rosa, :someone_else)
    pat.send(arrival_removal(pat, well, rosa, :someone_else))
    pat.send(Server.visits.arrive(well, rosa))
    deliver_next(pat, well, rosa)
    expect mo.send(late) fails e and e.message.starts_with("A note has just been marked")
    expect places(ann) == ["delivered at Well"]
  })
}

test "of two marshals who answer differently at once, one is told that theirs wasn't used"
    with scenarios {
  set_time_limit(5m)
  simulate(only: [], () => play(() => {
    Staffed { mo, pat, ann, well, rosa, .. } = staffed_race()
    _ = write(ann, rosa, "Hello")
    mo.send(Server.visits.arrive(well, rosa))
    deliver_next(mo, well, rosa)
    undoing = arrival_removal(mo, well, rosa, :someone_else)
    keeping = arrival_removal(pat, well, rosa, :this_runner)
    (undone, kept) = tasks.all(() => mo.post_call(undoing), () => pat.post_call(keeping))
    if undone.status() == 200 {
      expect places(ann) == ["Well"] and kept.contains("your answer wasn't used")
    } else {
      expect places(ann) == ["delivered at Well"] and undone.contains("your answer wasn't used")
    }
  }))
}

test "a note that's marked as its arrival is removed is never left delivered unasked"
    with scenarios {
  set_time_limit(5m)
  simulate(only: [], () => play(() => {
    Staffed { mo, pat, ann, well, rosa, .. } = staffed_race()
    slip = Slip { id: write(ann, rosa, "Hello"), text: "Hello", signature: "Mum" }
    mo.send(Server.visits.arrive(well, rosa))
    removing = arrival_removal(mo, well, rosa)
    (is_removed, is_marked) = tasks.all(
      () => mo.post_call(removing).status() == 200,
      () => pat.post_call(Server.desk.deliver(well, rosa, Seen.of(slip))).status() == 200,
    )
    expect is_removed != is_marked
    expect places(ann).join("") == if is_marked { "delivered at Well" } else { "Well" }
  }))
}
