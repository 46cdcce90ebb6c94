import calls { Edit, Seen }
import test_tabs { css }
import server/scenarios { kill, start }
import ./main { play }
import ./moderation
import ./people { id_of }
import ./runners
import ./support/actions { write }
import ./support/answers { column, printed_notes }
import ./support/races { Staffed, packable_race, staffed_race }
import ./visits

test "a pack prints as a time sheet, and then each runner's numbered notes on a new page"
    with scenarios, test_tabs {
  set_time_limit(2m)
  play(() => {
    packable = packable_race()
    Staffed { organizer, well, .. } = packable.race
    _ = packable.make_pack()
    tab = organizer.open_tab("/desk/{well}")
    tab.click("Print")
    tab.set_printing(true)
    expect tab.texts(css("th")) == ["Bib", "Runner", "Arrived", "Left"]
    expect tab.texts(css("tbody td")) == ["17", "Rosa", "", "", "71", "Omar", "", ""]
    expect tab.texts(css(".runner-notes h2")) == ["17 Rosa", "71 Omar"]
    expect tab.texts(css(".runner-notes hgroup p")).all(it => it.starts_with("Well · pack made"))
    expect tab.texts(css(".printed-note b")) == ["Number 1", "Number 2", "Number 3"]
    expect tab.texts(css("blockquote")) == ["Note B", "Note C", "Note A"]
    expect tab.texts(css(".signature")) == ["From Mum", "From Mum", "From Mum"]
    expect tab.count(css(".tick")) == 3
    for unprinted in ["Message Desk", "My notes", "Sign out", "Back to", "Print", "ann"] {
      expect not tab.screen().contains(unprinted)
    }
  })
}

test "a long time sheet prints whole" with scenarios, test_tabs {
  set_time_limit(2m)
  play(() => {
    packable = packable_race()
    Staffed { organizer, mo, well, .. } = packable.race
    start_list = List.filled_by(300, index => "{index + 100}, Runner").join("\n")
    _ = organizer.send(Server.runners.add_pasted(start_list))
    tab = mo.open_tab("/desk/{well}/packs/{packable.make_pack()}/print")
    tab.set_printing(true)
    expect column(tab, 1) == ["17", "71"] + List.filled_by(300, index => "{index + 100}")
  })
}

// A browser may print without giving the page a turn to draw, so nothing can wait for that.
test "a pack of any size is all drawn before printing starts, on any screen"
    with scenarios, test_tabs {
  set_time_limit(5m)
  play(() => {
    Staffed { organizer, mo, ann, well, .. } = staffed_race()
    start_list = List.filled_by(each(1, 90, 1_000), index => "{index + 100}, Runner").join("\n")
    _ = organizer.send(Server.runners.add_pasted(start_list))
    listed = organizer.send(Server.runners.list())
    written_to = listed[..min(listed.size, 100)]
    for runner in written_to { _ = write(ann, runner.id, "For {runner.details.bib}") }

    tab = mo.open_tab("/desk/{well}/packs/{mo.send(Server.packs.make(well))}/print")
    for width in [1280, 390] {
      tab.resize(width, 800)
      expect column(tab, 1) == listed.map(it => "{it.details.bib}")
      expect tab.texts(css("blockquote")) == written_to.map(it => "For {it.details.bib}")
    }
  })
}

test "the time sheet has those who were there or expected when the pack was made" with scenarios {
  play(() => {
    packable = packable_race()
    Staffed { organizer, mo, nia, well, ridge, rosa, omar, .. } = packable.race
    _ = organizer.send(Server.runners.add_pasted("1, Left\n2, Passed\n3, Withdrew\n4, Removed"))
    ids = organizer.send(Server.runners.list()).map(it => it.id)
    for id in [copy ids[0], copy omar] { mo.send(Server.visits.arrive(well, id)) }
    mo.send(Server.visits.leave(well, [copy ids[0]]))
    nia.send(Server.visits.arrive(ridge, ids[1]))
    organizer.send(Server.runners.set_withdrawn(ids[2], true))
    printing = Server.printout.of_pack(well, packable.make_pack())
    expect mo.send(printing).time_sheet.map(it => it.name) == ["Removed", "Rosa", "Omar"]

    nia.send(Server.visits.arrive(ridge, rosa))
    _ = organizer.send(Server.runners.add(runners.Details { bib: 5, name: "Late" }))
    organizer.send(Server.runners.remove(ids[3], Seen.of(runners.Details {
      bib: 4,
      name: "Removed",
    })))

    expect mo.send(printing).time_sheet.map(it => it.name) == ["Rosa", "Omar"]
  })
}

test "a reprint has the notes that are still on paper, with the same numbers" with scenarios {
  play(() => {
    packable = packable_race(is_b_from_bo: true)
    Staffed { organizer, pat, nia, ann, well, ridge, rosa, omar, .. } = packable.race
    id = packable.make_pack()
    _ = write(ann, rosa, "Note E")
    nia.send(Server.visits.arrive(ridge, rosa))
    kill()
    start([])
    expect printed_notes(pat, well, id) == ["1 Note B", "2 Note C", "3 Note A"]

    bo_id = id_of(organizer, "bo")
    organizer.send(Server.people.set_disabled(bo_id, true))
    _ = organizer.send(Server.moderation.delete_undelivered(bo_id, Seen.of(1)))
    expect printed_notes(pat, well, id) == ["2 Note C", "3 Note A"]

    was = runners.Details { bib: 71, name: "Omar" }
    _ = organizer.send(Server.runners.update(omar, Edit.of(was, runners.Details { ..was, bib: 1 })))
    expect printed_notes(pat, well, id) == ["3 Note A", "2 Note C"]
  })
}

test "only those who work its desk can print a pack, and only while it's open"
    with scenarios, test_tabs {
  play(() => {
    packable = packable_race()
    Staffed { mo, nia, ann, well, ridge, .. } = packable.race
    id = packable.make_pack()
    for outsider in [copy nia, copy ann] {
      expect outsider.send(Server.printout.of_pack(well, id)) fails e and e.kind is :forbidden
    }

    _ = nia.send(Server.packs.make(ridge))
    expect nia.send(Server.printout.of_pack(ridge, id)) fails e and e.kind is :not_found

    tab = mo.open_tab("/desk/{well}/packs/{id}/print")
    mo.send(Server.packs.close(well, id, Seen.of(3)))
    _ = packable.make_pack()
    expect test_tabs.becomes_true(10s, () => tab.is_visible("That pack has been closed."))
    expect not tab.is_visible("Note B")
  })
}
