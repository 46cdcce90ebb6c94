// The notes at a checkpoint, and their delivery.
import calls { Seen }
import server/backend { Tx, User }
import ../share/course { Distance }
import ./access
import ./note_status { Receipt, receipt_for }
import ./state { Delivery, Note, State }

// What a marshal reads out. A delivery is refused if its writer has changed this meanwhile.
pub data Slip { key id: Text, text: Text, signature: Text }

pub data DeskNote { slip: Slip, hold: Distance?, written: Moment, receipt: Receipt? }

fn slip_of(id: Str, note: Note) -> Slip { Slip { id, text: note.text, signature: note.signature } }

// One runner's notes that are waiting here or were delivered here, oldest first.
export query notes_for(
  user: User,
  db: State,
  checkpoint_id: Text,
  runner_id: Text,
) -> List<DeskNote> {
  found = access.notes_at_desk(db, access.asking(user), checkpoint_id, runner_id)
  found.map(((id, note)) => DeskNote {
    slip: slip_of(id, note),
    hold: note.hold,
    written: note.written,
    receipt: receipt_for(db, id),
  })
}

// Changes are made one at a time, so of two marshals who act together, the second is refused.
export mutation deliver(
  edit db: State,
  edit tx: Tx,
  checkpoint_id: Text,
  runner_id: Text,
  seen: Seen<Slip>,
) {
  id = seen.value.id
  at_desk = access.notes_at_desk(db, access.acting(tx), checkpoint_id, runner_id)
  if receipt_for(db, id) is some(receipt) {
    fail calls.invalid("{receipt.marshal} has already delivered that note, at {receipt.place}.")
  }

  if not db.journey(runner_id).is_at_checkpoint(checkpoint_id) {
    fail calls.invalid("{db.runner(runner_id).name} isn't here, so that note can't be delivered.")
  }

  (_, note) = at_desk.first_where(((other_id, _)) => other_id == id)
    else fail calls.not_found("That note's writer has taken it back, or held it for later.")
  seen.check_unchanged(
    slip_of(id, note),
    message: "Its writer has just changed that note. Read it again.",
  )
  db.deliveries.insert(id, Delivery { checkpoint_id, marshal_id: tx.user_id, at: tx.now })
}
