// What the server and the page tell people, cut down to what a scene compares.
import test_tabs { BrowserTab, css }
import server/scenarios { TestClient }
import ../../share/journey { Visit }
import ../desk
import ../notes { OwnNote }
import ../packs
import ../printout
import ../roster
import ../tracking

// ## A writer's notes

// They're newest first for each runner, here and in the two below.
pub fn notes_of(writer: TestClient) -> List<OwnNote> {
  writer.send(Server.notes.mine()).flat_map(thread => thread.notes)
}

// Says where each note is.
pub fn places(writer: TestClient) -> List<Text> {
  notes_of(writer).map(note => {
    place: Text = match note.status {
      :waiting(stop) => stop.name
      :delivered(receipt) => "delivered at {receipt.place}"
      :returned(_) => "returned"
    }

    missed = note.missed.map(name => ", missed {name}") else ""
    "{place}{missed}{note.paper.map(it => ", in {it.place}'s pack") else ""}"
  })
}

// Says whom each note is for.
pub fn addressees(writer: TestClient) -> List<Text> {
  writer.send(Server.notes.mine()).flat_map(thread => {
    thread.notes.map(note => "{note.letter.text} for {thread.runner.name}")
  })
}

// ## A desk and its pack

// Well is the first checkpoint in every race.
pub fn visit_to_well(person: TestClient, runner_id: Str) -> Visit? {
  person.send(Server.tracking.runner(runner_id)).journey.stops[0].visit
}

// The words of a runner's notes at a desk, oldest first.
pub fn words_at(marshal: TestClient, checkpoint_id: Str, runner_id: Str) -> List<Text> {
  marshal.send(Server.desk.notes_for(checkpoint_id, runner_id)).map(note => note.slip.text)
}

// How many of a runner's notes a desk says are waiting there.
pub fn unread_at(marshal: TestClient, checkpoint_id: Str, runner_id: Str) -> Int? {
  listed = marshal.send(Server.roster.for_checkpoint(checkpoint_id)).runners
  listed.first_where(it => it.runner.id == runner_id)?.unread
}

// Returns none if the checkpoint has no open pack.
pub fn count_on_paper(marshal: TestClient, checkpoint_id: Str) -> Int? {
  marshal.send(Server.packs.at_desk(checkpoint_id))?.notes
}

// Each note's number and words, in the order that they're printed.
pub fn printed_notes(marshal: TestClient, checkpoint_id: Str, pack_id: Str) -> List<Text> {
  pages = marshal.send(Server.printout.of_pack(checkpoint_id, pack_id)).pages
  pages.flat_map(page => page.notes).map(note => "{note.number} {note.text}")
}

// ## The page

// The badge and each line of news above a writer's notes.
pub fn news(tab: BrowserTab) -> List<Text> { tab.texts(css(".news > *")) }

// Returns the cells in one column of the page's table, which count from 1.
pub fn column(tab: BrowserTab, number: Int) -> List<Text> {
  tab.texts(css("tbody td:nth-child({number})"))
}

// Returns how far across the drawing of the course the marker with this meaning is.
pub fn position_of(tab: BrowserTab, meaning: Str) -> Text {
  style = tab.attribute(css("[role=img][aria-label='{meaning}']"), "style") else ""
  Text((style.cut_text("left:").1 else "").cut(';').0.trim())
}
