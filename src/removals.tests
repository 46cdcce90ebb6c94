import test_tabs { css }
import server/scenarios { wait }
import ./main { play }
import ./staffed { Staffed, staffed_race }

test "the organizer sees who removed an arrival, and when" with scenarios, test_tabs {
  play(() => {
    Staffed { organizer, nia, finish, omar, .. } = staffed_race()
    desk = nia.open_tab("/desk/{finish}/{omar}")
    desk.click("Record arrival")
    wait(7m)
    desk.click("Fix a mistake")
    desk.click("Remove the arrival")
    expect not desk.has_text(css("dialog"), "note")
    desk.click("Remove")

    office = organizer.open_tab("/organize")
    office.click("Removals")
    expect office.texts(css("tbody td")) == ["Omar", "71", "Finish", "nia", "Mon 9:07 AM", "0"]
  })
}
