// The organizer lays out the course.
import calls { Edit, Seen }
import fields
import server/backend { Staff, Tx }
import ../share/course { Distance, Name, km_text }
import ./posts
import ./state { Checkpoint, State }

pub data Details { name: Name, distance: Distance, is_camp: Bool = false }

pub data ListedCheckpoint { key id: Text, details: Details, marshal_ids: List<Text> }

pub Details is fields.Fields
pub ListedCheckpoint is fields.Fields

fn details_of(saved: Checkpoint) -> Details {
  Details { name: saved.name, distance: saved.distance, is_camp: saved.is_camp }
}

export query list(_: Staff, db: State) -> List<ListedCheckpoint> {
  db.course().map(((id, checkpoint)) => ListedCheckpoint {
    id,
    details: details_of(checkpoint),
    marshal_ids: posts.marshals_at(db, id),
  })
}

export mutation add(_: Staff, edit db: State, edit tx: Tx, details: Details) -> Text {
  id = tx.new_id()
  save(edit db, id, details)
  id
}

export mutation update(_: Staff, edit db: State, id: Text, change: Edit<Details>) -> Details {
  details = change.over(details_of(db.checkpoint(id)))
  save(edit db, id, details)
  details
}

// Any notes that were waiting there move on to the next checkpoint.
export mutation remove(_: Staff, edit db: State, id: Text, seen: Seen<Details>) {
  saved = db.checkpoints.get(id) else return
  seen.check_unchanged(details_of(saved))
  if db.depends_on_checkpoint(id) {
    fail calls.invalid("{saved.name} can't be removed, since runners have been recorded there.")
  }

  if db.packs.has(id) {
    fail calls.invalid("{saved.name} can't be removed while it has an open pack.")
  }

  _ = db.posts.remove_range(:under(id))
  db.checkpoints.remove(id)
}

fn save(edit db: State, id: Str, details: Details) {
  Details { name, distance, is_camp } = details
  if db.checkpoints.find(it => it.distance, distance.units) is some((other_id, other))
      and other_id != id {
    fail calls.invalid("{other.name} is already at {km_text(distance)}.", field: "distance")
  }

  if db.packs.has(id) and db.checkpoint(id).distance != distance {
    fail calls.invalid("It can't be moved while it has an open pack.", field: "distance")
  }

  db.checkpoints.put(id, Checkpoint { name, distance, is_camp })
}
