// What people do in a scene, in any race. A helper that returns an ExportCall only makes the call,
// so that a scene can send it late, or as someone else.
import calls { Edit, ExportCall, Seen }
import server/scenarios { TestClient }
import ../../share/course { Distance, Name }
import ../checkpoints
import ../desk { Slip }
import ../entries { Stay, Tick }
import ../notes { Letter }
import ../people { invited }
import ../posts
import ../race
import ../tracking
import ../visits { Answer, Listener }
import ./clock { today }

// ## An organizer

pub fn set_start(organizer: TestClient, start: Moment) {
  details = organizer.send(Server.race.details())
  _ = organizer.send(Server.race.update(Edit.of(details, race.Details { ..details, start })))
}

// Returns its id.
pub fn add_checkpoint(
  organizer: TestClient,
  name: Name,
  distance: Distance,
  is_camp: Bool = false,
) -> Text {
  organizer.send(Server.checkpoints.add(checkpoints.Details { name, distance, is_camp }))
}

// Returns a new marshal, who's posted to this checkpoint.
pub fn posted(organizer: TestClient, name: Str, checkpoint_id: Str) -> TestClient {
  (marshal, id) = invited(name, :marshal)
  organizer.send(Server.posts.add(checkpoint_id, id))
  marshal
}

// ## A writer

// Returns the new note's id.
pub fn write(writer: TestClient, runner_id: Str, text: Str, hold: Distance? = none) -> Text {
  writer.send(Server.notes.write(runner_id, Letter { text, signature: "Mum", hold }))
}

// Moves a note, from a screen that showed it after this many changes.
pub fn move_to(runner_id: Str, id: Str, revision: Int = 0) -> ExportCall<()> {
  Server.notes.move(id, Seen.of(revision), runner_id)
}

// ## A marshal

pub fn pass_through(marshal: TestClient, checkpoint_id: Str, runner_id: Str) {
  marshal.send(Server.visits.arrive(checkpoint_id, runner_id))
  marshal.send(Server.visits.leave(checkpoint_id, [Text(runner_id)]))
}

// Delivers the oldest of a runner's unread notes at a checkpoint.
pub fn deliver_next(marshal: TestClient, checkpoint_id: Str, runner_id: Str) {
  at_desk = marshal.send(Server.desk.notes_for(checkpoint_id, runner_id))
  note = at_desk.first_where(it => it.receipt is none) else panic("no note is waiting")
  marshal.send(Server.desk.deliver(checkpoint_id, runner_id, Seen.of(note.slip)))
}

// Marks a note as delivered, from a screen that showed these words.
pub fn marking(checkpoint_id: Str, runner_id: Str, id: Str, text: Str) -> ExportCall<()> {
  Server.desk.deliver(checkpoint_id, runner_id, Seen.of(Slip { id, text, signature: "Mum" }))
}

// Removes an arrival as it is now, and says who heard any notes that were marked under it.
pub fn arrival_removal(
  marshal: TestClient,
  checkpoint_id: Str,
  runner_id: Str,
  listener: Listener? = none,
) -> ExportCall<()> {
  stops = marshal.send(Server.tracking.runner(runner_id)).journey.stops
  visit = stops.first_where(it => it.id == checkpoint_id)?.visit else panic("they haven't arrived")
  marks = marshal.send(Server.visits.marks(checkpoint_id, runner_id))
  answer = listener.map(it => Answer { marks, listener: it })
  Server.visits.remove(checkpoint_id, runner_id, Seen.of(visit), answer)
}

// Enters a runner, from a screen that showed the times `was`. The notes that were read have to be
// the older ones.
pub fn entry(
  checkpoint_id: Str,
  pack_id: Str,
  runner_id: Str,
  times: Stay,
  read: [Text] = [],
  unread: [Text] = [],
  was: Stay = Stay {},
) -> ExportCall<Stay> {
  ticks = read.map(note_id => Tick { note_id, was_read: true })
    + unread.map(note_id => Tick { note_id, was_read: false })
  Server.entries.enter(checkpoint_id, pack_id, runner_id, ticks, Edit.of(was, times))
}

pub fn stay(arrived: Str, left: Str? = none) -> Stay {
  Stay { arrived: today(arrived), left: left.map(today) }
}
