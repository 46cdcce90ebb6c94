import test_tabs { css }
import server/scenarios
import ./account { signed_in }
import ./example { deliver_next, places, write }
import ./main { play }
import ./staffed { Staffed, staffed_race, unread_at }
import ./visits

// Bo has a note that was delivered to Rosa at Well, one that's waiting there for Omar, and one
// that's returned. Ann has one waiting for Omar. All are signed "Mum".
fn troubled_race() -> Staffed {
  staffed = staffed_race()
  Staffed { mo, ann, bo, well, rosa, omar, .. } = staffed
  _ = write(bo, rosa, "Too slow")
  mo.send(Server.visits.arrive(well, rosa))
  deliver_next(mo, well, rosa)
  _ = write(bo, omar, "give up")
  _ = write(bo, omar, "Go home", hold: 50.0)
  _ = write(ann, omar, "Keep going")
  staffed
}

test "at a desk, an organizer sees who wrote each note, and a marshal only its signature"
    with scenarios, test_tabs {
  play(() => {
    Staffed { organizer, mo, well, rosa, omar, .. } = troubled_race()
    office = organizer.open_tab("/desk/{well}/{omar}")
    expect office.texts(css(".writer"))
      == ["Sent by bo, bo@example.com", "Sent by ann, ann@example.com"]
    office.visit("/desk/{well}/{rosa}")
    expect office.texts(css(".writer")) == ["Sent by bo, bo@example.com"]

    desk = mo.open_tab("/desk/{well}/{omar}")
    expect desk.texts(css(".signature")) == ["From Mum", "From Mum"]
    expect desk.count(css(".writer")) == 0
  })
}

test "an organizer deletes a disabled account's waiting and returned notes"
    with scenarios, test_tabs {
  play(() => {
    Staffed { organizer, mo, well, omar, .. } = troubled_race()
    office = organizer.open_tab("/organize/people")
    office.click("Change bo@example.com")
    expect not office.is_visible("Delete undelivered notes")
    office.click("Disable")
    expect unread_at(mo, well, omar) == 2

    office.click("Change bo@example.com")
    office.click("Delete undelivered notes")
    expect office.has_text(css("dialog"), "Delete bo's 2 undelivered notes?")
    office.click("Delete")
    expect unread_at(mo, well, omar) == 1

    office.click("Change bo@example.com")
    office.click("Enable")
    expect places(signed_in("bo")) == ["delivered at Well"]
  })
}
