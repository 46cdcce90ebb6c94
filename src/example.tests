// A small race for scenes to start from.
import calls { Edit, Seen }
import test_tabs { BrowserTab, css }
import time
import server/scenarios { TestClient }
import ../share/course { Distance }
import ./account { signed_in }
import ./checkpoints
import ./desk
import ./notes { Letter }
import ./people { invited }
import ./posts
import ./race
import ./runners
import ./tracking
import ./visits { Answer, Listener }

// A scene begins just after 09:00 on this day, so `today("08:00")` is an hour ago.
pub fn today(clock: Str) -> Moment {
  time.parse("2027-03-01T{clock}:00Z") else panic("that isn't a time of day")
}

// Well is at 10 km, Camp at 25, Ridge at 42.5 and Finish at 60. Rosa has bib 7, and Kofi 21.
pub data Example {
  organizer: TestClient,
  well: Text,
  camp: Text,
  ridge: Text,
  finish: Text,
  rosa: Text,
  kofi: Text,
}

pub fn example_race() -> Example {
  organizer = signed_in("admin")
  course: List<checkpoints.Details> = [
    checkpoints.Details { name: "Well", distance: 10.0 },
    checkpoints.Details { name: "Camp", distance: 25.0, is_camp: true },
    checkpoints.Details { name: "Ridge", distance: 42.5 },
    checkpoints.Details { name: "Finish", distance: 60.0 },
  ]

  // They're added backward, so that nothing can rely on the order of their ids.
  ids = course.reversed().map(details => organizer.send(Server.checkpoints.add(details))).reversed()
  kofi = organizer.send(Server.runners.add(runners.Details { bib: 21, name: "Kofi" }))
  rosa =
    organizer.send(Server.runners.add(runners.Details { bib: 7, name: "Rosa", country: "Peru" }))
  Example { organizer, well: ids[0], camp: ids[1], ridge: ids[2], finish: ids[3], rosa, kofi }
}

// Returns a new marshal, who's posted to this checkpoint.
pub fn Example.marshal(self, name: Str, checkpoint_id: Str) -> TestClient {
  (marshal, id) = invited(name, :marshal)
  @organizer.send(Server.posts.add(checkpoint_id, id))
  marshal
}

pub fn Example.start_at(self, clock: Str) {
  details = @organizer.send(Server.race.details())
  _ = @organizer.send(Server.race.update(Edit.of(details, race.Details {
    ..details,
    start: today(clock),
  })))
}

pub fn Example.arrive(self, runner_id: Str, checkpoint_id: Str, clock: Str) {
  @organizer.send(Server.visits.arrive(checkpoint_id, runner_id, today(clock)))
}

// Returns the new note's id.
pub fn write(writer: TestClient, runner_id: Str, text: Str, hold: Distance? = none) -> Text {
  writer.send(Server.notes.write(runner_id, Letter { text, signature: "Mum", hold }))
}

// Delivers the oldest of a runner's unread notes at a checkpoint.
pub fn deliver_next(marshal: TestClient, checkpoint_id: Str, runner_id: Str) {
  at_desk = marshal.send(Server.desk.notes_for(checkpoint_id, runner_id))
  note = at_desk.first_where(it => it.receipt is none) else panic("no note is waiting")
  marshal.send(Server.desk.deliver(checkpoint_id, runner_id, Seen.of(note.slip)))
}

// The call that removes an arrival as it is now, and says who heard any notes marked under it.
pub fn arrival_removal(
  marshal: TestClient,
  checkpoint_id: Str,
  runner_id: Str,
  listener: Listener? = none,
) -> calls.ExportCall<()> {
  stops = marshal.send(Server.tracking.runner(runner_id)).journey.stops
  visit = stops.first_where(it => it.id == checkpoint_id)?.visit else panic("they haven't arrived")
  marks = marshal.send(Server.visits.marks(checkpoint_id, runner_id))
  answer = listener.map(it => Answer { marks, listener: it })
  Server.visits.remove(checkpoint_id, runner_id, Seen.of(visit), answer)
}

// Says where each of a writer's notes is, newest first for each runner.
pub fn places(writer: TestClient) -> List<Text> {
  writer.send(Server.notes.mine()).flat_map(thread => thread.notes).map(note => {
    place: Text = match note.status {
      :waiting(stop) => stop.name
      :delivered(receipt) => "delivered at {receipt.place}"
      :returned(_) => "returned"
    }

    missed = note.missed.map(name => ", missed {name}") else ""
    "{place}{missed}{note.paper.map(it => ", in {it.place}'s pack") else ""}"
  })
}

// Returns how far across the drawing of the course the marker with this meaning is.
pub fn position_of(tab: BrowserTab, meaning: Str) -> Text {
  style = tab.attribute(css("[role=img][aria-label='{meaning}']"), "style") else ""
  Text((style.cut_text("left:").1 else "").cut(';').0.trim())
}

// Returns the cells in one column of the page's table, which count from 1.
pub fn column(tab: BrowserTab, number: Int) -> List<Text> {
  tab.texts(css("tbody td:nth-child({number})"))
}
