// What a writer is told about where their note is.
import ../share/course { Distance }
import ../share/journey { Journey, Stop, has_left }
import ../share/routing { ReturnReason, return_reason, waiting_stop }
import ./account
import ./state { Note, State }

pub data Receipt { place: Text, distance: Distance, at: Moment, marshal: Text }

pub type Status = waiting(Stop) | delivered(Receipt) | returned(ReturnReason)

// Returns none if the note hasn't been delivered.
pub fn receipt_for(db: State, note_id: Str) -> Receipt? {
  claim (result is none) == (db.deliveries.row(note_id) is none)
  claim if result is some(receipt) { is_receipt_for(db, note_id, receipt) }

  delivery = try db.deliveries.get(note_id)
  checkpoint =
    db.checkpoints.get(delivery.checkpoint_id) else panic("a delivery keeps its checkpoint")
  Receipt {
    place: checkpoint.name,
    distance: checkpoint.distance,
    at: delivery.at,
    marshal: account.name_of(db, delivery.marshal_id),
  }
}

// It says where, when and by whom the note was delivered, as that was saved.
pub spec fn is_receipt_for(db: State, note_id: Str, receipt: Receipt) -> Bool {
  db.deliveries.row(note_id) is some(saved)
    and db.checkpoints.row(saved.checkpoint_id) is some(place)
    and (receipt.place, receipt.distance, receipt.at) == (place.name, place.distance, saved.at)
    and (if db.names.row(saved.marshal_id) is some(name) { receipt.marshal == name })
}

// Its number is left out, since that would tell a writer of other people's notes.
pub data PaperNotice { checkpoint_id: Text, place: Text, since: Moment }

// Returns none if the note isn't on paper.
pub fn notice_for(db: State, note_id: Str) -> PaperNotice? {
  claim is_notice_for(db, note_id, result)

  checkpoint_id = (try db.on_paper.get(note_id)).checkpoint_id
  pack = db.packs.get(checkpoint_id) else panic("a note on paper keeps its pack")
  checkpoint = db.checkpoints.get(checkpoint_id) else panic("a pack keeps its checkpoint")
  PaperNotice { checkpoint_id, place: checkpoint.name, since: pack.made }
}

// There's one just when the note is on paper, and it says for which checkpoint and since when.
pub spec fn is_notice_for(db: State, note_id: Str, notice: PaperNotice?) -> Bool {
  paper = db.on_paper.row(note_id) else return notice is none
  notice is some(given)
    and given.checkpoint_id == paper.checkpoint_id
    and db.checkpoints.row(paper.checkpoint_id)?.name == given.place
    and db.packs.row(paper.checkpoint_id)?.made == given.since
}

pub fn status_of(journey: Journey, note: Note, receipt: Receipt?) -> Status {
  // A delivered note never shows as waiting or returned, whatever its runner does afterward.
  claim if receipt is some(given) { result == :delivered(given) }
  claim if receipt is none {
    if waiting_stop(journey, note.hold) is some(stop) {
      result == :waiting(stop)
    } else {
      result == :returned(return_reason(journey, note.hold))
    }
  }

  if receipt is some(delivered) { return :delivered(delivered) }
  stop = waiting_stop(journey, note.hold) else return :returned(return_reason(journey, note.hold))
  :waiting(stop)
}

// Returns the name of the checkpoint that the note was first sent to, if it has had to move on.
pub fn missed_checkpoint(
  journey: Journey,
  note: Note,
  status: Status,
  paper: PaperNotice?,
) -> Text? {
  // A waiting note is only said to have missed a checkpoint that its runner has left.
  claim if result is some(name)
      and status is :waiting(stop)
      and waiting_stop(journey, note.hold) == stop {
    any passed in journey.stops { passed.name == name and has_left(journey, passed) }
  }

  first = try journey.stops.first_where(stop => stop.id == note.sent_to)

  // It may well have been read from paper at the checkpoint that it seems to have missed.
  if paper?.checkpoint_id == first.id { return none }
  distance = match status {
    :waiting(stop) => stop.distance
    :delivered(receipt) => receipt.distance
    :returned(_) => return none
  }

  // If the checkpoint has been moved to before the note's distance, the note never missed anyone.
  still_meets_hold = first.distance >= (note.hold else first.distance)
  if still_meets_hold and distance > first.distance { first.name } else { none }
}
