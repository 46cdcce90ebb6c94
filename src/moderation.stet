// What an organizer does about abuse.
import calls { Seen }
import server/backend { Staff, Tx }
import ./state { State }

// `seen` is how many notes the organizer was asked about.
export mutation delete_undelivered(
  _: Staff,
  edit db: State,
  edit tx: Tx,
  writer_id: Text,
  seen: Seen<Int>,
) {
  // It goes through just when the account is disabled, and the number is right.
  claim succeeds
    == ((old tx).members.get(writer_id)?.disabled == true
      and seen.value == undelivered_ids(old db, writer_id).size)

  // Nothing of theirs is left to reach a desk, and every other note is as it was.
  claim if succeeds {
    every id: Text {
      db.notes.row(id) == if is_undelivered_by(old db, writer_id, id) { none } else { (old db).notes.row(id) }
    }
  }

  fail calls.forbidden("Only its writer can remove a note.")
}

// Their notes that are waiting or returned.
fn undelivered_ids(db: State, writer_id: Str) -> List<Text> {
  claim every id: Text { result.has(id) == is_undelivered_by(db, writer_id, id) }

  db.notes.all_with_key(it => it.writer, writer_id).keys().filter(id => not db.deliveries.has(id))
}

spec fn is_undelivered_by(db: State, writer_id: Str, note_id: Str) -> Bool {
  db.writer_of(note_id) == writer_id and db.deliveries.row(note_id) is none
}
