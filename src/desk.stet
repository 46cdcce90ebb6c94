// The notes at a checkpoint, and their delivery.
import calls { Seen }
import server/backend { Tx, User }
import ../share/course { Distance }
import ./access
import ./note_status { Receipt, is_receipt_for, receipt_for }
import ./state { Delivery, Note, State }

// What a marshal reads out. A delivery is refused if its writer has changed this meanwhile.
pub data Slip { key id: Text, text: Text, signature: Text }

pub data DeskNote { slip: Slip, hold: Distance?, written: Moment, receipt: Receipt? }

fn slip_of(id: Str, note: Note) -> Slip { Slip { id, text: note.text, signature: note.signature } }

// One runner's notes that are waiting here or were delivered here, oldest first. Those on paper are
// left out.
export query notes_for(
  user: User,
  db: State,
  checkpoint_id: Text,
  runner_id: Text,
) -> List<DeskNote> {
  claim succeeds == access.works_desk(db, user.id, user.role, checkpoint_id)

  // The marshal is sent just the notes that are at this desk, each as it was written.
  claim if succeeds {
    every shown in result {
      access.is_at_desk(db, checkpoint_id, runner_id, shown.slip.id)
        and db.on_paper.row(shown.slip.id) is none
        and is_slip_of(db, shown.slip)
        and (shown.receipt is none) == (db.deliveries.row(shown.slip.id) is none)
        and (if shown.receipt is some(receipt) { is_receipt_for(db, shown.slip.id, receipt) })
    }
  }

  claim if succeeds {
    every id: Text {
      if access.is_at_desk(db, checkpoint_id, runner_id, id) and db.on_paper.row(id) is none {
        any shown in result { shown.slip.id == id }
      }
    }
  }

  found = access.notes_at_desk(db, access.asking(user), checkpoint_id, runner_id)
  found.filter(((id, _)) => not db.on_paper.has(id)).map(((id, note)) => DeskNote {
    slip: slip_of(id, note),
    hold: note.hold,
    written: note.written,
    receipt: receipt_for(db, id),
  })
}

// How many of a runner's notes are waiting at a desk, but are in the pack of the checkpoint
// `place`.
pub data Bundle { key checkpoint_id: Text, place: Text, count: Int }

export query on_paper(user: User, db: State, checkpoint_id: Text, runner_id: Text) -> List<Bundle> {
  bundles_of(db, access.notes_at_desk(db, access.asking(user), checkpoint_id, runner_id))
}

pub fn bundles_of(db: State, at_desk: [(Text, Note)]) -> List<Bundle> {
  var counts = Map<Text, Int>()
  for (id, _) in at_desk {
    if db.on_paper.get(id) is some(paper) { counts.get_or_insert(paper.checkpoint_id, 0) += 1 }
  }

  counts.map((checkpoint_id, count) => {
    place = db.checkpoints.get(checkpoint_id)?.name else panic("a pack keeps its checkpoint")
    Bundle { checkpoint_id, place, count }
  })
}

// Changes are made one at a time, so of two marshals who act together, the second is refused.
export mutation deliver(
  edit db: State,
  edit tx: Tx,
  checkpoint_id: Text,
  runner_id: Text,
  seen: Seen<Slip>,
) {
  // It goes through just when a waiting note has been read out, as it's written, to its runner.
  claim succeeds
    == (access.works_desk(old db, tx.user_id, tx.role, checkpoint_id)
      and access.is_at_desk(old db, checkpoint_id, runner_id, seen.value.id)
      and (old db).deliveries.row(seen.value.id) is none
      and (old db).on_paper.row(seen.value.id) is none
      and (old db).journey(runner_id).is_at_checkpoint(checkpoint_id)
      and is_slip_of(old db, seen.value))

  claim if succeeds {
    db.visits.row((runner_id, checkpoint_id)) is some(times)
      and db.deliveries.row(seen.value.id)
        == Delivery { checkpoint_id, marshal_id: tx.user_id, at: tx.now, arrival: times.id }
      and db.deliveries.differs_only_at(old db.deliveries, seen.value.id)
  }

  id = seen.value.id
  at_desk = access.notes_at_desk(db, access.acting(tx), checkpoint_id, runner_id)
  if db.deliveries.get(id) is some(delivery)
      and access.works_desk(db, tx.user_id, tx.role, delivery.checkpoint_id)
      and receipt_for(db, id) is some(receipt) {
    fail calls.invalid("{receipt.marshal} has already delivered that note, at {receipt.place}.")
  }

  if not db.journey(runner_id).is_at_checkpoint(checkpoint_id) {
    fail calls.invalid("{db.runner(runner_id).name} isn't here, so that note can't be delivered.")
  }

  (_, note) = at_desk.first_where(((other_id, _)) => other_id == id) else fail calls.not_found(
    "That note isn't here. Its writer may have taken it back, moved it or held it for later."
  )
  if db.on_paper.get(id) is some(paper) {
    place = db.checkpoint(paper.checkpoint_id).name
    fail calls.invalid("That note is in {place}'s pack, so it can't be marked here.")
  }

  seen.check_unchanged(
    slip_of(id, note),
    message: "Its writer has just changed that note. Read it again.",
  )
  arrival = db.visits.get((runner_id, checkpoint_id))?.id
  db.deliveries.insert(id, Delivery { checkpoint_id, marshal_id: tx.user_id, at: tx.now, arrival })
}

spec fn is_slip_of(db: State, slip: Slip) -> Bool {
  db.note(slip.id) is some(note) and slip.text == note.text and slip.signature == note.signature
}

// A marshal can deliver any unread note whose distance their checkpoint meets, once its runner is
// there and it's off paper. With the claim on `deliver`, this rules out a note that's stuck.
pub proof fn is_ready_for_its_runner(db: State, checkpoint_id: Str, id: Str) {
  claim if db.note(id) is some(note) and db.deliveries.row(id) is none {
    if db.journey(note.runner_id) returns journey {
      if db.checkpoints.row(checkpoint_id) is some(place)
          and (note.hold else place.distance) <= place.distance
          and journey.is_at_checkpoint(checkpoint_id) {
        access.is_at_desk(db, checkpoint_id, note.runner_id, id)
      }
    }
  }
}
