// Who may see and do what. Queries and mutations ask these functions, and don't test the user
// themselves. What's only for organizers takes `Staff` instead.
import calls
import ./roles { Role }
import ./state { State }

// An organizer can stand in at any checkpoint.
pub fn works_desk(db: State, user_id: Str, rank: Int, checkpoint_id: Str) -> Bool {
  // The rules and the code both call this, so only this claim would notice a mistake in it.
  claim result == match roles.with_rank(rank) {
    :supporter => false
    :marshal => db.posts.row((checkpoint_id, user_id)) is not none
    :organizer => true
  }

  rank >= Role.organizer.rank()
    or (rank >= Role.marshal.rank() and db.posts.has((checkpoint_id, user_id)))
}

pub fn check_desk(db: State, user_id: Str, rank: Int, checkpoint_id: Str) {
  if not works_desk(db, user_id, rank, checkpoint_id) {
    fail calls.forbidden("You aren't posted to that checkpoint. The organizer can post you there.")
  }
}
