import calls { Edit, Seen }
import tasks
import test_tabs { css }
import server/scenarios { kill, start }
import ./main { play }
import ./notes { Letter }
import ./support/actions { deliver_next, marking, write }
import ./support/answers { count_on_paper, places, printed_notes, unread_at }
import ./support/clock { today }
import ./support/races { Packable, Staffed, packable_race, staffed_race }

test "a pack takes the notes that are waiting, and no later one, and outlasts a restart"
    with scenarios {
  play(() => {
    packable = packable_race()
    Staffed { mo, pat, nia, ann, bo, well, rosa, .. } = packable.race
    expect mo.send(Server.packs.at_desk(well)) is none
    id = packable.make_pack()
    _ = write(bo, rosa, "Note E")
    if each(false, true) {
      kill()
      start([])
    }

    expect pat.send(Server.packs.at_desk(well)) == OpenPack {
      id,
      checkpoint_id: well,
      checkpoint: "Well",
      maker: "mo",
      made: today("09:00"),
      notes: 3,
    }

    in_pack: Text = "Well, in Well's pack"
    expect places(ann) == ["Ridge", copy in_pack, copy in_pack, copy in_pack]
      and places(bo) == ["Well"]
    expect pat.send(Server.packs.make(well)) fails e
      and e.message == "Well already has an open pack."
    for outsider in [copy nia, copy ann] {
      expect outsider.send(Server.packs.at_desk(well)) fails e and e.kind is :forbidden
      expect outsider.send(Server.packs.make(well)) fails e and e.kind is :forbidden
    }
  })
}

test "a pack can be empty, and leaves out a note that's delivered or in another pack"
    with scenarios {
  play(() => {
    packable = packable_race()
    Staffed { mo, nia, well, ridge, finish, rosa, .. } = packable.race
    mo.send(Server.visits.arrive(well, rosa))
    deliver_next(mo, well, rosa)
    _ = packable.make_pack()
    nia.send(Server.visits.arrive(ridge, rosa))
    for place in [copy ridge, copy finish] { _ = nia.send(Server.packs.make(place)) }
    expect (count_on_paper(mo, well), count_on_paper(nia, ridge), count_on_paper(nia, finish))
      == (some(2), some(1), some(0))
  })
}

test "a note on paper can't be changed, taken back or marked at any desk" with scenarios {
  play(() => {
    packable = packable_race()
    Packable { race: Staffed { organizer, mo, nia, ann, well, ridge, rosa, .. }, b, d, .. } =
      packable
    _ = packable.make_pack()
    letter = Letter { text: "Note B", signature: "Mum" }
    rewriting = Server.notes.rewrite(b, Edit.of(letter, Letter { ..letter, text: "Hi" }))
    expect ann.send(rewriting) fails e and e.message.contains("on paper")
    expect ann.send(Server.notes.take_back(b, Seen.of(letter))) fails e
      and e.message.contains("on paper")
    ann.send(Server.notes.take_back(d, Seen.of(Letter { ..letter, text: "Note D", hold: 25.0 })))

    for (marshal, place) in [(copy mo, copy well), (copy nia, copy ridge)] {
      marshal.send(Server.visits.arrive(place, rosa))
      for person in [copy marshal, copy organizer] {
        expect person.send(marking(place, rosa, b, "Note B")) fails e
          and e.message.starts_with("That note is in Well's pack")
      }
    }
  })
}

test "of two marshals who make a pack at once, one is refused" with scenarios {
  set_time_limit(5m)
  simulate(only: [], () => play(() => {
    Staffed { mo, pat, ann, well, rosa, .. } = staffed_race()
    _ = write(ann, rosa, "Hello")
    (by_mo, by_pat) = tasks.all(
      () => mo.post_call(Server.packs.make(well)).status(),
      () => pat.post_call(Server.packs.make(well)).status(),
    )
    expect (min(by_mo, by_pat), max(by_mo, by_pat)) == (200, 400)
    expect count_on_paper(mo, well) == 1
  }))
}

test "a marshal makes a pack at the desk, and another closes it" with scenarios, test_tabs {
  play(() => {
    Staffed { mo, pat, ann, well, rosa, .. } = packable_race().race
    desk = mo.open_tab("/desk/{well}")
    desk.click("Make a paper pack")
    desk.click("Make the pack")
    expect desk.is_visible("Made by mo, Mon 9:00 AM · 3 notes on paper")
    expect not desk.is_visible("Make a paper pack")

    other = pat.open_tab("/desk/{well}")
    other.click("Close")
    expect other.has_text(css("dialog"), "3 notes are still on paper")
    other.click("Close the pack")
    expect other.is_visible("Make a paper pack") and unread_at(mo, well, rosa) == 2
    expect places(ann) == ["Ridge", "Well", "Well", "Well"]
  })
}

test "closing is refused to an outsider, for the wrong number, or for an earlier pack"
    with scenarios {
  play(() => {
    packable = packable_race()
    Staffed { mo, nia, ann, well, ridge, .. } = packable.race
    id = packable.make_pack()
    closing = Server.packs.close(well, id, Seen.of(3))
    for outsider in [copy nia, copy ann] {
      expect outsider.send(closing) fails e and e.kind is :forbidden
    }

    expect nia.send(Server.packs.close(ridge, id, Seen.of(0))) fails e and e.kind is :not_found
    expect mo.send(Server.packs.close(well, id, Seen.of(each(2, 4)))) fails e
      and e.message.starts_with("The number of notes on paper has just changed")
    mo.send(closing)
    _ = packable.make_pack()
    expect mo.send(closing) fails e and e.message == "That pack has been closed."
    expect count_on_paper(mo, well) == 3
  })
}

test "a note that's marked or changed as a pack is made is either in time or refused"
    with scenarios {
  set_time_limit(5m)
  simulate(only: [], () => play(() => {
    packable = packable_race()
    Packable { race: Staffed { mo, pat, ann, well, rosa, .. }, b, c, .. } = packable
    mo.send(Server.visits.arrive(well, rosa))
    letter = Letter { text: "Note C", signature: "Mum" }
    rewriting = Server.notes.rewrite(c, Edit.of(letter, Letter { ..letter, text: "New words" }))
    (is_marked, id, is_changed) = tasks.all(
      () => pat.post_call(marking(well, rosa, b, "Note B")).status() == 200,
      () => packable.make_pack(),
      () => ann.post_call(rewriting).status() == 200,
    )

    words = if is_changed { "New words" } else { "Note C" }
    expected: List<Text> = if is_marked {
      ["1 {words}", "2 Note A"]
    } else {
      ["1 Note B", "2 {words}", "3 Note A"]
    }

    expect printed_notes(mo, well, id) == expected
    expect (places(ann)[2] == "delivered at Well") == is_marked
  }))
}
