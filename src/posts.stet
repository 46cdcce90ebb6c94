// Which marshals work at which checkpoints. A team moves up the course as the week goes on, so a
// marshal can have several posts.
import calls
import server/backend { Staff, Tx, User }
import ../share/course { Distance }
import ./access
import ./roles
import ./state { Post, State }

pub data Workplace { key id: Text, name: Text, distance: Distance }

// The checkpoints whose desks the user may work, in the order of the course.
export query mine(user: User, db: State) -> List<Workplace> {
  db.course()
    .filter(((id, _)) => access.works_desk(db, user.id, user.role, id))
    .map(((id, checkpoint)) => Workplace {
      id,
      name: checkpoint.name,
      distance: checkpoint.distance,
    })
}

export mutation add(_: Staff, edit db: State, edit tx: Tx, checkpoint_id: Text, marshal_id: Text) {
  _ = db.checkpoint(checkpoint_id)
  member = tx.members.get(marshal_id) else fail calls.not_found("That account no longer exists.")
  if member.disabled or roles.with_rank(member.role) is not :marshal {
    fail calls.invalid("Only a marshal can be posted to a checkpoint.")
  }

  db.posts.put((checkpoint_id, marshal_id), Post {})
}

export mutation remove(_: Staff, edit db: State, checkpoint_id: Text, marshal_id: Text) {
  db.posts.remove((checkpoint_id, marshal_id))
}

pub fn marshals_at(db: State, checkpoint_id: Str) -> List<Text> {
  db.posts.all().under(checkpoint_id).keys().map(((_, marshal_id)) => marshal_id)
}

// For someone who's no longer a marshal, so that their checkpoints don't look as if they're
// staffed.
pub fn relieve(edit db: State, marshal_id: Str) {
  claim has_lost_posts(old db, db, marshal_id)

  keys = db.posts.all().keys()
  for done, key in keys {
    invariant every other: (Text, Text) {
      db.posts.row(other)
        == if other.1 == marshal_id and keys[..done].has(other) {
          none
        } else {
          (old db).posts.row(other)
        }
    }

    if key.1 == marshal_id { db.posts.remove(key) }
  }
}

// This person has no posts left, and everyone else's are as they were.
pub spec fn has_lost_posts(before: State, after: State, marshal_id: Str) -> Bool {
  every key: (Text, Text) {
    after.posts.row(key) == if key.1 == marshal_id { none } else { before.posts.row(key) }
  }
}
