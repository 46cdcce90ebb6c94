// What becomes of an edit or a taking back when its note changes elsewhere.
import calls { Edit, Seen }
import test_tabs { BrowserTab, css, in_row }
import server/scenarios { wait }
import ./main { play }
import ./notes { Letter }
import ./packs
import ./runners
import ./support/actions { deliver_next, move_to }
import ./support/answers { addressees }
import ./support/races { HeldNotes, Staffed, held_notes_race }
import ./visits

type Screen = all_notes | waiting_notes | runner
type Begun = editing | taking_back

fn begin(race: Staffed, screen: Screen, begun: Begun) -> BrowserTab {
  tab = race.ann.open_tab(match screen {
    :all_notes => "/notes"
    :waiting_notes => "/notes?show=waiting"
    :runner => "/runners/{race.rosa}"
  })

  tab.click(in_row("Note A", if begun is :editing { "Edit" } else { "Take back" }))
  if begun is :editing { tab.type(css("dialog textarea"), "New words") }
  tab
}

type Harmless = moved | moved_and_back | moved_and_returned | returned | sent_on

test "a dialog stays open for as long as its note can be changed, wherever the note goes"
    with scenarios, test_tabs {
  set_time_limit(5m)
  play(() => {
    HeldNotes { race, a, .. } = held_notes_race()
    Staffed { organizer, nia, ann, ridge, rosa, omar, .. } = race
    (begun, event) = (each(Begun.all), each(Harmless.all))
    tab = begin(race, each(Screen.all), begun)
    is_moved = event is :moved | :moved_and_returned
    if event is :moved | :moved_and_back | :moved_and_returned { ann.send(move_to(omar, a)) }
    wait(5s)
    match event {
      :moved => {}
      :moved_and_back => ann.send(move_to(rosa, a, revision: 1))
      :moved_and_returned => organizer.send(Server.runners.set_withdrawn(omar, true))
      :returned => organizer.send(Server.runners.set_withdrawn(rosa, true))
      :sent_on => nia.send(Server.visits.arrive(ridge, rosa))
    }

    wait(5s)
    expect tab.count(css("dialog")) == 1
    var expected: List<Text> = ["Note C for Rosa", "Note B for Rosa"]
    if begun is :editing {
      is_returned = event is :returned | :moved_and_returned
      expect tab.has_text(css("dialog .destination"), "returned") == is_returned
      expected.push("New words for {if is_moved { "Omar" } else { "Rosa" }}")
    }

    tab.click(if begun is :editing { "Save" } else { "Delete it" })
    expect addressees(ann) == expected and tab.count(css("dialog")) == 0
  })
}

type Ending = delivered | put_on_paper | taken_back

test "a dialog closes with a notice once its note can't be changed, and stays closed"
    with scenarios, test_tabs {
  set_time_limit(5m)
  play(() => {
    HeldNotes { race, a, .. } = held_notes_race()
    Staffed { mo, ann, well, rosa, .. } = race
    begun = each(Begun.all)
    tab = begin(race, each(Screen.all_notes, Screen.runner), begun)
    match each(Ending.all) {
      :delivered => {
        mo.send(Server.visits.arrive(well, rosa))
        deliver_next(mo, well, rosa)
      }
      :put_on_paper => {
        pack_id = mo.send(Server.packs.make(well))
        wait(5s)
        mo.send(Server.packs.close(well, pack_id, Seen.of(1)))
      }
      :taken_back => ann.send(Server.notes.take_back(a, Seen.of(note_a)))
    }

    wait(5s)
    expect tab.count(css("dialog")) == 0
    expect tab.screen().contains(if begun is :editing { "New words" } else { "could answer" })
  })
}

const note_a = Letter { text: "Note A", signature: "Mum" }

test "a note whose words were changed elsewhere is only taken back at a second try"
    with scenarios, test_tabs {
  play(() => {
    HeldNotes { race, a, .. } = held_notes_race()
    tab = race.ann.open_tab("/notes")
    is_asked_first = each(true, false)
    if is_asked_first { tab.click(in_row("Note A", "Take back")) }
    _ = race.ann.send(Server.notes.rewrite(a, Edit.of(note_a, Letter { ..note_a, text: "Other" })))
    wait(5s)
    if not is_asked_first { tab.click(in_row("Other", "Take back")) }
    tab.click("Delete it")
    expect addressees(race.ann).size == 3 and tab.screen().contains("changed")

    wait(5s)
    tab.click(in_row("Other", "Take back"))
    tab.click("Delete it")
    expect addressees(race.ann) == ["Note C for Rosa", "Note B for Rosa"]
  })
}
