// What an organizer sees of packs, and may do while they're open.
import calls { Edit, Seen }
import test_tabs { css }
import server/scenarios
import ./checkpoints
import ./main { play }
import ./packs
import ./people { id_of }
import ./support/answers { column, count_on_paper, places }
import ./support/clock { today, wait_until }
import ./support/races { Staffed, packable_race }

test "an organizer sees every open pack, oldest first" with scenarios, test_tabs {
  set_time_limit(2m)
  play(() => {
    packable = packable_race(is_b_from_bo: true)
    Staffed { organizer, mo, nia, ann, ridge, finish, .. } = packable.race
    office = organizer.open_tab("/organize")
    office.click("Packs")
    expect office.is_visible("No pack is open.")

    // Well's and Finish's are made in the same minute.
    _ = packable.make_pack()
    _ = nia.send(Server.packs.make(finish))
    wait_until(today("09:20"))
    _ = nia.send(Server.packs.make(ridge))
    office.reload()
    expect office.texts(css("tbody td"))[..4] == ["Well", "mo", "Mon 9:00 AM", "3"]
    expect column(office, 1) == ["Well", "Finish", "Ridge"] and column(office, 4) == ["3", "0", "1"]
    for outsider in [copy mo, copy ann] {
      expect outsider.send(Server.packs.list()) fails e and e.kind is :forbidden
    }
  })
}

test "a checkpoint with an open pack can be renamed, but not moved or removed" with scenarios {
  play(() => {
    packable = packable_race()
    Staffed { organizer, mo, ann, well, .. } = packable.race
    id = packable.make_pack()
    was = checkpoints.Details { name: "Well", distance: 10.0 }
    renamed = checkpoints.Details { ..was, name: "Spring" }
    _ = organizer.send(Server.checkpoints.update(well, Edit.of(was, renamed)))
    expect places(ann)[1] == "Spring, in Spring's pack"

    moved = checkpoints.Details { ..renamed, distance: each(9.0, 11.0) }
    moving = Server.checkpoints.update(well, Edit.of(renamed, moved))
    expect organizer.send(moving) fails e and e.message.contains("open pack")
    expect organizer.send(Server.checkpoints.remove(well, Seen.of(renamed))) fails e
      and e.message.contains("open pack")

    mo.send(Server.packs.close(well, id, Seen.of(3)))
    _ = organizer.send(moving)
    organizer.send(Server.checkpoints.remove(well, Seen.of(moved)))
  })
}

test "deleting a disabled account's notes takes those on paper, and says who has them"
    with scenarios, test_tabs {
  play(() => {
    packable = packable_race(is_b_from_bo: true)
    Staffed { organizer, mo, well, .. } = packable.race
    organizer.send(Server.people.set_disabled(id_of(organizer, "bo"), true))
    is_packed_first = each(true, false)
    if is_packed_first { _ = packable.make_pack() }
    office = organizer.open_tab("/organize/people")
    office.click("Change bo@example.com")
    office.click("Delete undelivered notes")
    expect office.has_text(css("dialog"), "Delete bo's 1 undelivered note?")
    expect office.has_text(css("dialog"), "On paper at Well.") == is_packed_first

    if not is_packed_first { _ = packable.make_pack() }
    office.click("Delete")
    expect office.has_text(css(".toast"), "On paper at Well.") and count_on_paper(mo, well) == 2
  })
}
