// What an organizer does about abuse.
import calls { Seen }
import server/backend { Request, Staff, Tx, User }
import ./access
import ./account
import ./state { State, database }

// A desk doesn't show the words of a note that's on paper, so that goes by its pack and its number.
pub data Writer { note_id: Text, name: Text, email: Text, paper: PackNumber? }

pub data PackNumber { place: Text, number: Int }

// Who wrote each of a runner's notes at a desk. A query that takes `db` can't read an address.
export query writers(
  staff: Staff,
  request: Request,
  checkpoint_id: Text,
  runner_id: Text,
) -> List<Writer> {
  caller = access.asking(User.of_staff(staff))
  found = database.read(request, db => {
    access.notes_at_desk(db, caller, checkpoint_id, runner_id).map(((note_id, _)) => {
      writer_id = db.notes.get(note_id)?.owner else panic("it's at the desk")
      paper = db.on_paper.get(note_id)
        .map(it => PackNumber { place: db.checkpoint(it.checkpoint_id).name, number: it.number })

      (note_id, writer_id, account.name_of(db, writer_id), paper)
    })
  })

  accounts = database.members()
  found.map(((note_id, writer_id, name, paper)) => {
    email = accounts.get(writer_id)?.name else panic("a writer's account is never removed")
    Writer { note_id, name, email, paper }
  })
}

export query count_undelivered(_: Staff, db: State, writer_id: Text) -> Int {
  undelivered_ids(db, writer_id).size
}

// The checkpoints that have any of a writer's notes on paper, in the order of the course.
export query paper_places(_: Staff, db: State, writer_id: Text) -> List<Text> {
  places_with(db, undelivered_ids(db, writer_id))
}

fn places_with(db: State, note_ids: [Text]) -> List<Text> {
  holders = Set.of(note_ids.filter_map(id => db.on_paper.get(id)?.checkpoint_id))
  db.course().filter(((id, _)) => holders.has(id)).map(((_, checkpoint)) => Text(checkpoint.name))
}

// `seen` is how many notes the organizer was asked about. Returns the checkpoints that had any on
// paper, since a pack may have been made while they were being asked.
export mutation delete_undelivered(
  _: Staff,
  edit db: State,
  edit tx: Tx,
  writer_id: Text,
  seen: Seen<Int>,
) -> List<Text> {
  // It goes through just when the account is disabled, and the number is right.
  claim succeeds
    == ((old tx).members.get(writer_id)?.disabled == true
      and seen.value == undelivered_ids(old db, writer_id).size)

  // Nothing of theirs is left to reach a desk, and every other note is as it was.
  claim if succeeds {
    every id: Text {
      db.notes.row(id)
        == if is_undelivered_by(old db, writer_id, id) { none } else { (old db).notes.row(id) }
    }
  }

  if tx.members.get(writer_id)?.disabled != true {
    fail calls.invalid("Only a disabled account's notes can be deleted.")
  }

  ids = undelivered_ids(db, writer_id)
  seen.check_unchanged(
    ids.size,
    message: "Their number has just changed, so no notes were deleted.",
  )
  places = places_with(db, ids)
  for done, id in ids {
    invariant every other: Text {
      db.notes.row(other) == if ids[..done].has(other) { none } else { (old db).notes.row(other) }
    }

    db.notes.remove(id)
    db.misreadings.remove(id)
    db.on_paper.remove(id)
  }

  places
}

// Their notes that are waiting or returned, whether or not they're on paper.
fn undelivered_ids(db: State, writer_id: Str) -> List<Text> {
  claim every id: Text { result.has(id) == is_undelivered_by(db, writer_id, id) }

  db.notes.all_with_key(it => it.writer, writer_id).keys().filter(id => not db.deliveries.has(id))
}

spec fn is_undelivered_by(db: State, writer_id: Str, note_id: Str) -> Bool {
  db.writer_of(note_id) == writer_id and db.deliveries.row(note_id) is none
}
