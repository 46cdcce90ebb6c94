import calls { Seen }
import test_tabs { css }
import server/scenarios { kill, start, wait }
import ./checkpoints
import ./main { play }
import ./runners
import ./support/actions { arrival_removal }
import ./support/races { Staffed, staffed_race }
import ./visits

test "the organizer sees who removed an arrival, and when" with scenarios, test_tabs {
  play(() => {
    Staffed { organizer, nia, finish, omar, .. } = staffed_race()
    desk = nia.open_tab("/desk/{finish}/{omar}")
    desk.click("Record arrival")
    wait(7m)
    desk.click("Fix a mistake")
    desk.click("Remove the arrival")
    expect not desk.has_text(css("dialog"), "note")
    desk.click("Remove")

    office = organizer.open_tab("/organize")
    office.click("Removals")
    expect office.texts(css("tbody td")) == ["Omar", "71", "Finish", "nia", "Mon 9:07 AM", "0"]
  })
}

test "a removal's record is only for organizers, and outlasts its runner, its checkpoint and a restart"
    with scenarios {
  play(() => {
    Staffed { organizer, nia, ann, finish, omar, .. } = staffed_race()
    nia.send(Server.visits.arrive(finish, omar))
    nia.send(arrival_removal(nia, finish, omar))
    for outsider in [copy nia, copy ann] {
      expect outsider.send(Server.removals.list()) fails e and e.kind is :forbidden
    }

    listed = organizer.send(Server.removals.list())
    expect listed.map(it => "{it.runner} at {it.checkpoint}") == ["Omar at Finish"]
    organizer.send(Server.runners.remove(omar, Seen.of(runners.Details { bib: 71, name: "Omar" })))
    details = checkpoints.Details { name: "Finish", distance: 40.0 }
    organizer.send(Server.checkpoints.remove(finish, Seen.of(details)))
    kill()
    start([])
    expect organizer.send(Server.removals.list()) == listed
  })
}
