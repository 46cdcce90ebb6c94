import calls { Seen }
import tasks
import test_tabs { css }
import server/scenarios
import ./account { signed_in }
import ./desk
import ./main { play }
import ./people { id_of }
import ./roster
import ./support/actions { deliver_next, write }
import ./support/answers { places, unread_at }
import ./support/races { Staffed, held_notes_race, staffed_race }
import ./visits

// Bo has a note that was delivered to Rosa at Well, one that's waiting there for Omar, and one
// that's returned. Ann has one waiting for Omar. All are signed "Mum".
fn troubled_race() -> Staffed {
  staffed = staffed_race()
  Staffed { mo, ann, bo, well, rosa, omar, .. } = staffed
  _ = write(bo, rosa, "Too slow")
  mo.send(Server.visits.arrive(well, rosa))
  deliver_next(mo, well, rosa)
  _ = write(bo, omar, "give up")
  _ = write(bo, omar, "Go home", hold: 50.0)
  _ = write(ann, omar, "Keep going")
  staffed
}

test "at a desk, an organizer sees who wrote each note, and a marshal only its signature"
    with scenarios, test_tabs {
  play(() => {
    Staffed { organizer, mo, well, rosa, omar, .. } = troubled_race()
    office = organizer.open_tab("/desk/{well}/{omar}")
    expect office.texts(css(".writer"))
      == ["Sent by bo, bo@example.com", "Sent by ann, ann@example.com"]
    office.visit("/desk/{well}/{rosa}")
    expect office.texts(css(".writer")) == ["Sent by bo, bo@example.com"]

    desk = mo.open_tab("/desk/{well}/{omar}")
    expect desk.texts(css(".signature")) == ["From Mum", "From Mum"]
    expect desk.count(css(".writer")) == 0
  })
}

test "an organizer deletes a disabled account's waiting and returned notes"
    with scenarios, test_tabs {
  play(() => {
    Staffed { organizer, mo, well, omar, .. } = troubled_race()
    office = organizer.open_tab("/organize/people")
    office.click("Change bo@example.com")
    expect not office.is_visible("Delete undelivered notes")
    office.click("Disable")
    expect unread_at(mo, well, omar) == 2

    office.click("Change bo@example.com")
    office.click("Delete undelivered notes")
    expect office.has_text(css("dialog"), "Delete bo's 2 undelivered notes?")
    office.click("Delete")
    expect unread_at(mo, well, omar) == 1

    office.click("Change bo@example.com")
    office.click("Enable")
    expect places(signed_in("bo")) == ["delivered at Well"]
  })
}

test "a marshal is sent neither a writer's name nor their address" with scenarios {
  play(() => {
    Staffed { organizer, mo, well, omar, .. } = troubled_race()
    expect mo.send(Server.moderation.writers(well, omar)) fails e and e.kind is :forbidden
    at_desk = mo.post_call(Server.desk.notes_for(well, omar))
    expect at_desk.contains("Mum")
    for reply in [at_desk, mo.post_call(Server.roster.for_checkpoint(well))] {
      expect not reply.contains(`"bo"`) and not reply.contains("@")
      expect not reply.contains(id_of(organizer, "bo"))
    }
  })
}

test "deleting is refused for an enabled account, and to anyone but an organizer" with scenarios {
  play(() => {
    Staffed { organizer, mo, ann, well, omar, .. } = troubled_race()
    bo_id = id_of(organizer, "bo")
    deleting = Server.moderation.delete_undelivered(bo_id, Seen.of(2))
    expect organizer.send(deleting) fails e and e.message.starts_with("Only a disabled account's")
    organizer.send(Server.people.set_disabled(bo_id, true))
    for outsider in [copy mo, copy ann] {
      expect outsider.send(deleting) fails e and e.kind is :forbidden
      expect outsider.send(Server.moderation.count_undelivered(bo_id)) fails e
        and e.kind is :forbidden
    }

    expect unread_at(mo, well, omar) == 2
  })
}

test "a note that's delivered as it's deleted is one or the other" with scenarios {
  set_time_limit(5m)
  simulate(only: [], () => play(() => {
    Staffed { organizer, mo, well, omar, .. } = troubled_race()
    bo_id = id_of(organizer, "bo")
    organizer.send(Server.people.set_disabled(bo_id, true))
    mo.send(Server.visits.arrive(well, omar))
    slip = copy mo.send(Server.desk.notes_for(well, omar))[0].slip
    deleting = Server.moderation.delete_undelivered(bo_id, Seen.of(2))
    (is_deleted, is_delivered) = tasks.all(
      () => organizer.post_call(deleting).status() == 200,
      () => mo.post_call(Server.desk.deliver(well, omar, Seen.of(slip))).status() == 200,
    )
    expect is_deleted != is_delivered
    expect organizer.send(Server.moderation.count_undelivered(bo_id))
      == if is_deleted { 0 } else { 1 }
  }))
}

test "an organizer isn't asked about deleting the notes of someone who has none"
    with scenarios, test_tabs {
  play(() => {
    office = held_notes_race(has_start: false).race.organizer.open_tab("/organize/people")
    office.click("Change mo@example.com")
    office.click("Disable")
    office.click("Change mo@example.com")
    office.click("Delete undelivered notes")
    expect office.is_visible("mo has no undelivered notes.") and office.count(css("dialog")) == 0
  })
}
