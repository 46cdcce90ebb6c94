// What a writer is told about where their note is.
import ../share/journey { Journey, Stop }
import ../share/routing { ReturnReason, return_reason, waiting_stop }
import ./state { Note }

pub type Status = waiting(Stop) | returned(ReturnReason)

pub fn status_of(journey: Journey, note: Note) -> Status {
  stop = waiting_stop(journey, note.hold) else return :returned(return_reason(journey, note.hold))
  :waiting(stop)
}

// Returns the name of the checkpoint that the note was first sent to, if it has had to move on.
pub fn missed_checkpoint(journey: Journey, note: Note, status: Status) -> Text? {
  first = try journey.stops.first_where(stop => stop.id == note.sent_to)
  :waiting(stop) = status else return none
  if stop.distance > first.distance and not journey.remains(first) { first.name } else { none }
}
