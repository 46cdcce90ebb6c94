// Marshals record when runners arrive and leave, and correct their mistakes.
import calls { Edit, Seen }
import server/backend { Tx, User }
import ../share/journey { Visit }
import ./access
import ./removals
import ./state { ArrivalId, Misreading, State, Times }

// `at` is for an arrival that's entered late, as from a paper sheet.
export mutation arrive(
  edit db: State,
  edit tx: Tx,
  checkpoint_id: Text,
  runner_id: Text,
  at: Moment? = none,
) {
  access.check_desk(db, access.acting(tx), checkpoint_id)
  runner = db.runner(runner_id)
  if runner.is_withdrawn {
    fail calls.invalid("{runner.name} has withdrawn. The organizer can put them back in the race.")
  }

  if db.visits.has((runner_id, checkpoint_id)) {
    fail calls.invalid("{runner.name}'s arrival here has already been recorded.")
  }

  save(edit db, edit tx, checkpoint_id, runner_id, Visit { arrived: to_minute(at else tx.now) })
}

// Takes a list, since a whole camp sets off together. Any who have already left keep their times.
export mutation leave(edit db: State, edit tx: Tx, checkpoint_id: Text, runner_ids: List<Text>) {
  access.check_desk(db, access.acting(tx), checkpoint_id)
  for runner_id in runner_ids {
    invariant every key: (Text, Text) {
      (old db).visits.row(key) is none or db.visits.row(key) is not none
    }

    arrived = visit_of(db, checkpoint_id, runner_id).arrived
    if not db.journey(runner_id).is_at_checkpoint(checkpoint_id) { continue }
    save(edit db, edit tx, checkpoint_id, runner_id, Visit {
      arrived,
      left: max(arrived, to_minute(tx.now)),
    })
  }
}

// Clearing the departure brings the runner back, along with the notes that had moved on.
export mutation correct(
  edit db: State,
  edit tx: Tx,
  checkpoint_id: Text,
  runner_id: Text,
  change: Edit<Visit>,
) -> Visit {
  access.check_desk(db, access.acting(tx), checkpoint_id)
  typed = change.over(visit_of(db, checkpoint_id, runner_id))
  visit = Visit { arrived: to_minute(typed.arrived), left: typed.left.map(to_minute) }
  save(edit db, edit tx, checkpoint_id, runner_id, visit)
  visit
}

// A note that was marked as delivered, and when. Two deliveries from paper can have the same time,
// so it also says under which arrival.
pub data Mark { note_id: Text, at: Moment, arrival: ArrivalId }

// The notes that were marked under a runner's arrival here.
export query marks(user: User, db: State, checkpoint_id: Text, runner_id: Text) -> List<Mark> {
  access.check_desk(db, access.asking(user), checkpoint_id)
  marks_under(db, checkpoint_id, runner_id)
}

fn marks_under(db: State, checkpoint_id: Str, runner_id: Str) -> List<Mark> {
  claim every mark in result { is_marked_under(db, checkpoint_id, runner_id, mark.note_id) }
  claim every id: Text {
    if is_marked_under(db, checkpoint_id, runner_id, id) {
      any mark in result { mark.note_id == id }
    }
  }

  times = db.visits.get((runner_id, checkpoint_id)) else return []
  db.notes.all_with_key(it => it.runner, runner_id).keys().filter_map(note_id => {
    delivery = try db.deliveries.get(note_id)
    if delivery.checkpoint_id != checkpoint_id or not delivery.is_under(times.id) { return none }
    Mark { note_id, at: delivery.at, arrival: times.id }
  })
}

spec fn is_marked_under(db: State, checkpoint_id: Str, runner_id: Str, note_id: Str) -> Bool {
  db.note(note_id)?.runner_id == runner_id
    and db.visits.row((runner_id, checkpoint_id)) is some(times)
    and db.deliveries.row(note_id) is some(delivery)
    and delivery.checkpoint_id == checkpoint_id
    and delivery.is_under(times.id)
}

pub type Listener = this_runner | someone_else

// Who heard the notes that a marshal was asked about.
pub data Answer { marks: List<Mark>, listener: Listener }

// For an arrival that was recorded against the wrong runner.
export mutation remove(
  edit db: State,
  edit tx: Tx,
  checkpoint_id: Text,
  runner_id: Text,
  seen: Seen<Visit>,
  answer: Answer? = none,
) {
  // Every note that was marked under it has been asked about.
  claim if succeeds {
    every id: Text {
      if is_marked_under(old db, checkpoint_id, runner_id, id) {
        answer is some(given) and any mark in given.marks { mark.note_id == id }
      }
    }
  }

  // Those that someone else heard are unread again, and every other delivery stands.
  claim if succeeds {
    every id: Text {
      if answer?.listener is some(:someone_else)
          and is_marked_under(old db, checkpoint_id, runner_id, id) {
        db.deliveries.row(id) is none and db.misreadings.row(id) is not none
      } else {
        db.deliveries.row(id) == (old db).deliveries.row(id)
          and db.misreadings.row(id) == (old db).misreadings.row(id)
      }
    }
  }

  access.check_desk(db, access.acting(tx), checkpoint_id)
  saved = db.visits.get((runner_id, checkpoint_id)) else {
    if answer is none { return }
    fail calls.invalid("That arrival has already been removed, so your answer wasn't used.")
  }

  seen.check_unchanged(saved.visit())
  marked = marks_under(db, checkpoint_id, runner_id)
  if marked != (answer?.marks else []) {
    fail calls.invalid("A note has just been marked, so the arrival wasn't removed. Try again.")
  }

  misread: List<Mark> = if answer?.listener is some(:someone_else) { marked } else { [] }
  for mark in misread {
    db.deliveries.remove(mark.note_id)
    db.misreadings.put(mark.note_id, Misreading {})
  }

  db.visits.remove((runner_id, checkpoint_id))
  removals.record(edit db, edit tx, checkpoint_id, runner_id, unread_again: misread.size)
}

// A time that's typed has no seconds, so any other drops them too. Otherwise a runner couldn't be
// said to have left in the minute that they arrived.
pub fn to_minute(moment: Moment) -> Moment { moment.round_down(1m) }

fn visit_of(db: State, checkpoint_id: Str, runner_id: Str) -> Visit {
  db.visits.get((runner_id, checkpoint_id))?.visit()
    else fail calls.invalid("{db.runner(runner_id).name} hasn't been recorded as arriving here.")
}

pub fn save(edit db: State, edit tx: Tx, checkpoint_id: Str, runner_id: Str, visit: Visit) {
  if visit.latest() > tx.now { fail calls.invalid("That time is in the future.") }
  if db.race.start is some(start) and visit.arrived < start {
    fail calls.invalid("That's before the race starts.")
  }

  distance = db.checkpoint(checkpoint_id).distance
  if db.journey(runner_id).clash_with(distance, visit) is some(other) {
    side = if other.distance < distance { "after" } else { "before" }
    fail calls.invalid(
      "{db.runner(runner_id).name} has been recorded at {other.name}, so their time here has to be {side} that."
    )
  }

  id: ArrivalId = db.visits.get((runner_id, checkpoint_id))?.id else :unique(tx.new_id())
  db.visits.put((runner_id, checkpoint_id), Times { id, arrived: visit.arrived, left: visit.left })
}
