// What the server saves. Rows are held in memory, and each change is synced to a log on disk before
// the reply is sent. Every change has to pass the rules in rules.stet and invariants.stet.
part invariants
part rules

import calls
import server/members
import server/private_rows { Private }
import server/saved_state
import server/store
import ../share/course { Distance, Name }
import ../share/journey { Journey, Stop, Visit }
import ../share/note_text { NoteText }
import ../share/routing { waiting_stop }
import ./access
import ./roles { Role }

pub data Race { name: Name = "Desert race", start: Moment? = none }

// Runners sleep at a camp, so the time that they spend there says nothing about their pace.
pub data Checkpoint { name: Name, distance: Distance, is_camp: Bool = false }

pub fn Checkpoint.stop(self, id: Str, visit: Visit?) -> Stop {
  Stop { id, name: @name, distance: @distance, is_camp: @is_camp, visit }
}

pub data CheckpointIndexes { distance: store.Index<Int> }

pub CheckpointIndexes is store.Indexes<Text, Checkpoint> {
  fn add_keys(edit self, _id: Text, checkpoint: Checkpoint) {
    @distance.add_unique(checkpoint.distance.units)
  }
}

pub type Bib = Int where 1 <= it <= 999_999, "Enter a bib number from 1 to 999999."
pub type Country = Text where it.char_count() <= 60, "Keep the country to 60 characters."

pub data Runner { bib: Bib, name: Name, country: Country = "", is_withdrawn: Bool = false }

pub data RunnerIndexes { bib: store.Index<Int> }

pub RunnerIndexes is store.Indexes<Text, Runner> {
  fn add_keys(edit self, _id: Text, runner: Runner) { @bib.add_unique(runner.bib) }
}

// A marshal's place at a checkpoint. Its key says all that there is to say.
pub data Post {}

// Tells an arrival from an earlier one at the same desk that was removed. One that was saved before
// arrivals had ids goes by the time that it had then.
pub type ArrivalId = unique(Text) | timed(Moment)

pub data Times { id: ArrivalId, arrived: Moment, left: Moment? = none }
  where arrived <= (left else arrived)

pub Times is store.Row {
  version = 2

  fn upgrade(take old: TimesV1) -> Times {
    Times { id: :timed(old.arrived), arrived: old.arrived, left: old.left }
  }
}

data TimesV1 { arrived: Moment, left: Moment? = none } where arrived <= (left else arrived)

pub TimesV1 is store.Row

pub fn Times.visit(self) -> Visit { Visit { arrived: @arrived, left: @left } }

pub data VisitIndexes { checkpoint: store.Index<Text> }

pub VisitIndexes is store.Indexes<(Text, Text), Times> {
  fn add_keys(edit self, key: (Text, Text), _times: Times) { @checkpoint.add(key.1) }
}

// Where a note waits isn't saved (share/routing.stet). `sent_to` is only there to tell its writer
// that it has been rerouted, and is the id of the checkpoint where it first waited.
// `revision` goes up whenever it's changed or moved, even back to how it once was.
pub data Note {
  runner_id: Text,
  text: NoteText,
  signature: Name,
  hold: Distance?,
  written: Moment,
  sent_to: Text?,
  revision: Int = 0,
}

// Anyone can join, so this keeps one account from filling the server. It's enough to write twice to
// everyone in a race of 1,000.
pub const max_notes_in_all = 2_000

pub data NoteIndexes {
  writer: store.Index<Text>,
  runner: store.Index<Text>,
  writer_and_runner: store.Index<(Text, Text)>,
}

pub NoteIndexes is store.Indexes<Text, Private<Note>> {
  fn add_keys(edit self, _id: Text, stored: Private<Note>) {
    runner_id = stored.read_for_index(@runner).runner_id
    @writer.add(stored.owner)
    @runner.add(runner_id)
    @writer_and_runner.add((stored.owner, runner_id))
  }
}

// `arrival` is none if it was saved before arrivals had ids.
pub data Delivery { checkpoint_id: Text, marshal_id: Text, at: Moment, arrival: ArrivalId? = none }

// Whether it was marked under this arrival by its runner at its checkpoint.
pub fn Delivery.is_under(self, id: ArrivalId) -> Bool {
  match @arrival {
    some(own) => own == id
    none => id is :timed(arrived) and arrived <= @at
  }
}

pub data DeliveryIndexes { checkpoint: store.Index<Text> }

pub DeliveryIndexes is store.Indexes<Text, Delivery> {
  fn add_keys(edit self, _note_id: Text, delivery: Delivery) {
    @checkpoint.add(delivery.checkpoint_id)
  }
}

// A note was once read to the wrong runner. Its key says all that there is to say.
pub data Misreading {}

// An arrival that was removed. It has the names as they were then, since it may outlast its runner
// and its checkpoint.
pub data Removal {
  runner_id: Text,
  runner: Text,
  bib: Int,
  checkpoint_id: Text,
  checkpoint: Text,
  remover_id: Text,
  remover: Text,
  at: Moment,
  unread_again: Int,
}

// A checkpoint's open pack. `id` tells it from the checkpoint's earlier and later ones. `made` is
// to the minute, like the times that it's compared with.
pub data Pack { id: Text, maker_id: Text, made: Moment }

// A runner is on a pack's time sheet. Its key says all that there is to say.
pub data SheetLine {}

// A runner has been entered for a pack. Its key says all that there is to say.
pub data Entered {}

// A note's place in a checkpoint's open pack.
pub data OnPaper { checkpoint_id: Text, number: Int }

pub data PaperIndexes { checkpoint: store.Index<Text> }

pub PaperIndexes is store.Indexes<Text, OnPaper> {
  fn add_keys(edit self, _note_id: Text, paper: OnPaper) { @checkpoint.add(paper.checkpoint_id) }
}

pub type State {
  // By user id. Show these to others, and not email addresses.
  pub names: store.Table<Text, Name> = store.Table(),
  pub race: Race = Race {},
  pub checkpoints: store.Table<Text, Checkpoint, store.InMemory, CheckpointIndexes> = store.Table(),
  pub runners: store.Table<Text, Runner, store.InMemory, RunnerIndexes> = store.Table(),
  pub posts: store.Table<(Text, Text), Post> = store.Table(),  // by checkpoint and marshal
  // By runner and checkpoint.
  pub visits: store.Table<(Text, Text), Times, store.InMemory, VisitIndexes> = store.Table(),
  // Each is its writer's. Only access.stet, the store's rules and the index can look inside one,
  // and main.stet lists the functions.
  pub notes: store.Table<Text, Private<Note>, store.InMemory, NoteIndexes> = store.Table(),
  // By note id, so a note has room for only one.
  pub deliveries: store.Table<Text, Delivery, store.InMemory, DeliveryIndexes> = store.Table(),
  pub misreadings: store.Table<Text, Misreading> = store.Table(),  // by note id
  pub removals: store.Table<Text, Removal> = store.Table(),        // by id, so the oldest is first
  // By checkpoint, so a checkpoint has room for only one. Closing a pack removes it.
  pub packs: store.Table<Text, Pack> = store.Table(),
  // by checkpoint and runner
  pub sheet_lines: store.Table<(Text, Text), SheetLine> = store.Table(),
  pub entered: store.Table<(Text, Text), Entered> = store.Table(),  // by checkpoint and runner
  // By note id, so a note has room for only one.
  pub on_paper: store.Table<Text, OnPaper, store.InMemory, PaperIndexes> = store.Table(),
}

pub State is store.Tables

pub fn State.checkpoint(self, id: Str) -> Checkpoint {
  @checkpoints.get(id) else fail calls.not_found("That checkpoint isn't on the course.")
}

// The checkpoints and their ids, from the nearest to the finish.
pub fn State.course(self) -> List<(Text, Checkpoint)> {
  claim every (id, checkpoint) in result { @checkpoints.row(id) == checkpoint }
  claim every id: Text {
    if @checkpoints.row(id) is not none {
      any pair in result { pair.0 == id }
    }
  }

  claim every i in 1..result.size { result[i - 1].1.distance <= result[i].1.distance }

  @checkpoints.all().to_list().sorted_by(((_, checkpoint)) => checkpoint.distance)
}

pub fn State.runner(self, id: Str) -> Runner {
  @runners.get(id) else fail calls.not_found("That runner isn't on the start list.")
}

pub fn State.journey(self, runner_id: Str) -> Journey {
  // Routing is only as right as what it's given: every checkpoint, with this runner's saved times.
  claim every stop in result.stops {
    @checkpoints.row(stop.id) is some(saved)
      and (saved.name, saved.distance, saved.is_camp) == (stop.name, stop.distance, stop.is_camp)
      and stop.visit?.arrived == @visits.row((runner_id, stop.id))?.arrived
      and stop.visit?.left == @visits.row((runner_id, stop.id))?.left
  }

  claim every id: Text {
    if @checkpoints.row(id) is not none {
      any stop in result.stops { stop.id == id }
    }
  }

  claim result.is_withdrawn == (@runners.row(runner_id) is some(runner) and runner.is_withdrawn)

  stops =
    @course().map(((id, checkpoint)) => checkpoint.stop(id, @visits.get((runner_id, id))?.visit()))
  Journey { stops, is_withdrawn: @runners.get(runner_id)?.is_withdrawn == true }
}

// The note that's saved under this id, whoever wrote it. Only a claim can call this.
pub spec fn State.note(self, id: Str) -> Note? {
  stored = try @notes.row(id)
  stored.read(private_rows.read_as(stored.owner))
}

pub spec fn State.writer_of(self, note_id: Str) -> Text? { @notes.row(note_id)?.owner }

pub const database = saved_state.Database<State>.new()

// Users sign in with an email address that they've shown is theirs. Their session is in a cookie.
pub const store_options: saved_state.Options = saved_state.Options {
  members: members.Options {
    token_transport: :cookie,
    names: :confirmed_emails,
    top_role: Role.organizer.rank(),  // so that an organizer who leaves can be removed by another
  },
}
