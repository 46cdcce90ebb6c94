// An organizer gives a checkpoint a new distance, and is first told what that does to the notes.
import test_tabs { BrowserTab, css }
import server/scenarios
import ./example { column, places }
import ./main { play }
import ./packed { spread_race }
import ./staffed { Staffed }

fn change(tab: BrowserTab, checkpoint: Str, field: Str, text: Str) {
  tab.click("Edit {checkpoint}")
  tab.type(field, text)
  tab.click("Save")
}

// What the organizer is being warned of.
fn warning(tab: BrowserTab) -> Text { tab.texts(css("dialog[role=alertdialog] p")).join(" ") }

test "an organizer is told that a new distance would return a note, and cancels or confirms"
    with scenarios, test_tabs {
  set_time_limit(2m)
  play(() => {
    Staffed { organizer, ann, .. } = spread_race().race
    tab = organizer.open_tab("/organize")
    change(tab, "Finish", "Distance (km)", "39.8")
    expect warning(tab) == "1 note would be returned."
    tab.click(css("dialog[role=alertdialog] button", text: "Cancel"))
    expect column(tab, 2) == ["10 km", "25 km", "40 km"] and places(ann)[0] == "Finish"

    tab.click("Save")
    tab.click("Change the distance")
    expect column(tab, 2)[2] == "39.8 km" and places(ann) == ["returned", "Ridge", "Well"]

    change(tab, "Finish", "Distance (km)", "40")
    expect tab.count(css("dialog")) == 0 and places(ann) == ["Finish", "Ridge", "Well"]
  })
}

test "an organizer is told that a note would wait elsewhere, and otherwise isn't asked"
    with scenarios, test_tabs {
  set_time_limit(2m)
  play(() => {
    Staffed { organizer, ann, .. } = spread_race().race
    tab = organizer.open_tab("/organize")
    change(tab, "Ridge", "Distance (km)", "24.9")
    expect warning(tab) == "1 note would wait at a different checkpoint."
    tab.click("Change the distance")
    expect places(ann) == ["Finish", "Finish", "Well"]

    change(tab, "Well", "Distance (km)", "9")
    change(tab, "Finish", "Name", "End")
    expect tab.count(css("dialog")) == 0 and column(tab, 2) == ["9 km", "24.9 km", "40 km"]
    expect places(ann) == ["End", "End", "Well"]
  })
}
