// Who may see and do what. Queries and mutations ask these functions, and don't test the user
// themselves. What's only for organizers takes `Staff` instead.
import calls
import server/backend { Tx, User }
import server/private_rows { Private }
import ./roles { Role }
import ./state { Note, State }

// Who is calling. Only this module can make one, so no export can ask as someone else.
pub check Caller { id: Text, rank: Int }

pub fn asking(user: User) -> Caller { Caller { id: user.id, rank: user.role } }

// A mutation uses this one, since the rules and their proofs go by `tx`.
pub fn acting(tx: Tx) -> Caller { Caller { id: tx.user_id, rank: tx.role } }

// ## A writer's own notes

// Returns none if the note is someone else's.
pub fn own_note(caller: Caller, stored: Private<Note>) -> read Note? {
  from stored
  claim (result is not none) == (stored.owner == caller.id)

  stored.read(private_rows.read_as(caller.id))
}

// With their ids, oldest first.
pub fn own_notes(db: State, caller: Caller) -> List<(Text, Note)> {
  rows = db.notes.all_with_key(it => it.writer, caller.id).to_list()
  rows.filter_map(((id, stored)) => some((id, try own_note(caller, stored))))
}

// Someone else's note gets the same answer as one that's gone.
pub fn note_to_change(db: State, caller: Caller, id: Str) -> Note {
  if db.notes.get(id) is some(stored) and own_note(caller, stored) is some(note) { return note }
  fail calls.not_found("That note has been taken back.")
}

// ## Desks

// An organizer can stand in at any checkpoint.
pub fn works_desk(db: State, user_id: Str, rank: Int, checkpoint_id: Str) -> Bool {
  // The rules and the code both call this, so only this claim would notice a mistake in it.
  claim result == match roles.with_rank(rank) {
    :supporter => false
    :marshal => db.posts.row((checkpoint_id, user_id)) is not none
    :organizer => true
  }

  rank >= Role.organizer.rank()
    or (rank >= Role.marshal.rank() and db.posts.has((checkpoint_id, user_id)))
}

pub fn check_desk(db: State, caller: Caller, checkpoint_id: Str) {
  if not works_desk(db, caller.id, caller.rank, checkpoint_id) {
    fail calls.forbidden("You aren't posted to that checkpoint. The organizer can post you there.")
  }
}
