// What becomes of the notes that were marked under an arrival, when that's removed.
import test_tabs { BrowserTab, css }
import server/scenarios
import ./example { deliver_next, places, write }
import ./main { play }
import ./staffed { Staffed, staffed_race, unread_at }
import ./visits

fn ask_to_remove(tab: BrowserTab) {
  tab.click("Fix a mistake")
  tab.click("Remove the arrival")
}

fn answer(tab: BrowserTab, choice: Str) {
  tab.click(choice)
  tab.click("Remove")
}

test "a note that was read to the wrong runner waits again, and its writer is told"
    with scenarios, test_tabs {
  play(() => {
    Staffed { mo, nia, ann, well, ridge, rosa, .. } = staffed_race()
    for text in ["First", "Second"] { _ = write(ann, rosa, text) }
    mo.send(Server.visits.arrive(well, rosa))
    deliver_next(mo, well, rosa)
    desk = mo.open_tab("/desk/{well}/{rosa}")
    ask_to_remove(desk)
    expect desk.has_text(css("dialog"), "1 note was marked")
    answer(desk, "Someone else heard it")
    expect places(ann) == ["Well", "Well"]

    // The newest is at the top.
    home = ann.open_tab("/notes")
    expect home.texts(css(".note")).map(it => it.contains("read to the wrong runner"))
      == [false, true]
    expect home.texts(css(".note button")) == ["Edit", "Take back", "Edit", "Take back"]

    nia.send(Server.visits.arrive(ridge, rosa))
    expect unread_at(nia, ridge, rosa) == 2
    for _ in 0..2 { deliver_next(nia, ridge, rosa) }
    home.reload()
    expect home.texts(css(".news .badge")) == ["Delivered at Ridge", "Delivered at Ridge"]
    expect home.texts(css(".news")).all(it => it.contains("Read out by nia"))
    expect not home.has_text(css("main"), "wrong runner")
  })
}
