// The organizer lays out the course.
import calls { Edit, Seen }
import fields
import server/backend { Staff, Tx, User }
import ../share/course { Distance, Name, km_text }
import ../share/journey { Journey, Stop }
import ../share/routing { waiting_stop }
import ./access
import ./posts
import ./state { Checkpoint, State, out_of_order }

pub data Details { name: Name, distance: Distance, is_camp: Bool = false }

pub data ListedCheckpoint { key id: Text, details: Details, marshal_ids: List<Text> }

pub Details is fields.Fields
pub ListedCheckpoint is fields.Fields

fn details_of(saved: Checkpoint) -> Details {
  Details { name: saved.name, distance: saved.distance, is_camp: saved.is_camp }
}

export query list(_: Staff, db: State) -> List<ListedCheckpoint> {
  db.course().map(((id, checkpoint)) => ListedCheckpoint {
    id,
    details: details_of(checkpoint),
    marshal_ids: posts.marshals_at(db, id),
  })
}

export mutation add(_: Staff, edit db: State, edit tx: Tx, details: Details) -> Text {
  id = tx.new_id()
  save(edit db, id, details)
  id
}

export mutation update(_: Staff, edit db: State, id: Text, change: Edit<Details>) -> Details {
  details = change.over(details_of(db.checkpoint(id)))
  save(edit db, id, details)
  details
}

// How many waiting notes would be returned, and how many would wait at a different checkpoint.
pub data Effect { returned: Int = 0, rerouted: Int = 0 }

// What giving a checkpoint this distance would do. It's refused if the change itself would be.
export query effect_of_distance(staff: Staff, db: State, id: Text, distance: Distance) -> Effect {
  // An organizer who is told of none changes no waiting note's checkpoint.
  claim if succeeds and result.returned == 0 and result.rerouted == 0 {
    every runner_id: Text {
      if db.runners.row(runner_id) is not none { leaves_notes_alone(db, runner_id, id, distance) }
    }
  }

  _ = db.checkpoint(id)
  check_distance(db, id, distance)
  caller = access.asking(User.of_staff(staff))
  var effect = Effect {}
  runner_ids = db.runners.all().keys()
  for done, runner_id in runner_ids {
    invariant effect.returned >= 0 and effect.rerouted >= 0
    invariant if effect.returned == 0 and effect.rerouted == 0 {
      every earlier in runner_ids[..done] { leaves_notes_alone(db, earlier, id, distance) }
    }

    journey = db.journey(runner_id)
    altered = with_distance(journey, id, distance)
    if not altered.is_in_order(db.race.start) { fail calls.invalid(out_of_order) }
    holds = access.waiting_holds(db, caller, runner_id)
    effect.returned += holds.count(((_, hold)) => waiting_stop(altered, hold) is none)
    effect.rerouted += holds.count(((_, hold)) => {
      waiting_stop(altered, hold) is some(stop) and stop.id != waiting_stop(journey, hold)?.id
    })
  }

  effect
}

spec fn leaves_notes_alone(db: State, runner_id: Str, id: Str, distance: Distance) -> Bool {
  every note_id: Text {
    if access.is_waiting(db, runner_id, note_id) and db.note(note_id) is some(note) {
      waiting_stop(with_distance(db.journey(runner_id), id, distance), note.hold)?.id
        == waiting_stop(db.journey(runner_id), note.hold)?.id
    }
  }
}

// The journey as it would be if this checkpoint were at `distance`, where no other is.
fn with_distance(journey: Journey, id: Str, distance: Distance) -> Journey {
  // The claim above and the code both call this, so only these would notice a mistake in it.
  claim result.is_withdrawn == journey.is_withdrawn and result.stops.size == journey.stops.size
  claim every stop in journey.stops {
    result.stops.has(if stop.id == id { Stop { ..stop, distance } } else { stop })
  }

  stops = journey.stops.map(stop => if stop.id == id { Stop { ..stop, distance } } else { stop })
  Journey { ..journey, stops: stops.sorted_by(stop => stop.distance) }
}

// Any notes that were waiting there move on to the next checkpoint.
export mutation remove(_: Staff, edit db: State, id: Text, seen: Seen<Details>) {
  saved = db.checkpoints.get(id) else return
  seen.check_unchanged(details_of(saved))
  if db.depends_on_checkpoint(id) {
    fail calls.invalid("{saved.name} can't be removed, since runners have been recorded there.")
  }

  if db.packs.has(id) {
    fail calls.invalid("{saved.name} can't be removed while it has an open pack.")
  }

  _ = db.posts.remove_range(:under(id))
  db.checkpoints.remove(id)
}

fn save(edit db: State, id: Str, details: Details) {
  Details { name, distance, is_camp } = details
  check_distance(db, id, distance)
  db.checkpoints.put(id, Checkpoint { name, distance, is_camp })
}

fn check_distance(db: State, id: Str, distance: Distance) {
  if db.checkpoints.find(it => it.distance, distance.units) is some((other_id, other))
      and other_id != id {
    fail calls.invalid("{other.name} is already at {km_text(distance)}.", field: "distance")
  }

  if db.packs.has(id) and db.checkpoint(id).distance != distance {
    fail calls.invalid("It can't be moved while it has an open pack.", field: "distance")
  }
}
