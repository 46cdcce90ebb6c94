// Who may see and do what. Queries and mutations ask these functions, and don't test the user
// themselves. What's only for organizers takes `Staff` instead.
import calls
import server/backend { Tx, User }
import server/private_rows { Private }
import ../share/course { Distance }
import ../share/routing { waiting_stop }
import ./roles { Role }
import ./state { Note, Pack, State, max_notes_in_all }

// Who is calling. Only this module can make one, so no export can ask as someone else.
pub check Caller { id: Text, rank: Int }

pub fn asking(user: User) -> Caller { Caller { id: user.id, rank: user.role } }

// A mutation uses this one, since the rules and their proofs go by `tx`.
pub fn acting(tx: Tx) -> Caller { Caller { id: tx.user_id, rank: tx.role } }

// ## A writer's own notes

// Returns none if the note is someone else's.
pub fn own_note(caller: Caller, stored: Private<Note>) -> read Note? {
  from stored
  claim (result is not none) == (stored.owner == caller.id)

  stored.read(private_rows.read_as(caller.id))
}

// With their ids, oldest first.
pub fn own_notes(db: State, caller: Caller) -> List<(Text, Note)> {
  claim every (id, note) in result { db.writer_of(id) == caller.id and db.note(id) == note }
  claim every id: Text {
    if db.writer_of(id) == caller.id {
      any pair in result { pair.0 == id }
    }
  }

  claim result.strictly_sorted((a, b) => a.0 < b.0)

  rows = db.notes.all_with_key(it => it.writer, caller.id).to_list()
  prove every i in 1..rows.size { rows[i - 1].0 < rows[i].0 }
  prove every row in rows { row.1.owner == caller.id }
  rows.filter_map(((id, stored)) => some((id, try own_note(caller, stored))))
}

// Someone else's note gets the same answer as one that's gone.
pub fn note_to_change(db: State, caller: Caller, id: Str) -> Note {
  gone = calls.not_found("That note has been taken back.")
  stored = db.notes.get(id) else fail gone
  note = own_note(caller, stored) else fail gone
  if db.deliveries.has(id) {
    fail calls.invalid("That note has already been read out, so it stays as it is.")
  }

  if db.on_paper.has(id) {
    fail calls.invalid("That note is on paper, so it can't be changed or taken back for now.")
  }

  note
}

// An organizer has no limit, since they may be typing in other people's notes.
pub fn check_allowance(db: State, caller: Caller) {
  if caller.rank < Role.organizer.rank()
      and db.notes.count_by(it => it.writer, caller.id) >= max_notes_in_all {
    fail calls.invalid("You can't have more than {max_notes_in_all.with_commas()} notes in all.")
  }
}

// ## Desks

// An organizer can stand in at any checkpoint.
pub fn works_desk(db: State, user_id: Str, rank: Int, checkpoint_id: Str) -> Bool {
  // The rules and the code both call this, so only this claim would notice a mistake in it.
  claim result == match roles.with_rank(rank) {
    :supporter => false
    :marshal => db.posts.row((checkpoint_id, user_id)) is not none
    :organizer => true
  }

  rank >= Role.organizer.rank()
    or (rank >= Role.marshal.rank() and db.posts.has((checkpoint_id, user_id)))
}

pub fn check_desk(db: State, caller: Caller, checkpoint_id: Str) {
  if not works_desk(db, caller.id, caller.rank, checkpoint_id) {
    fail calls.forbidden("You aren't posted to that checkpoint. The organizer can post you there.")
  }
}

// A screen names the pack that it shows, so that a stale one can't act on the checkpoint's next.
pub fn open_pack(db: State, caller: Caller, checkpoint_id: Str, pack_id: Str) -> Pack {
  check_desk(db, caller, checkpoint_id)
  if db.packs.get(checkpoint_id) is some(pack) and pack.id == pack_id { return pack }
  fail calls.not_found("That pack has been closed.")
}

// Returns a runner's notes that are at this checkpoint, with their ids, oldest first.
pub fn notes_at_desk(
  db: State,
  caller: Caller,
  checkpoint_id: Str,
  runner_id: Str,
) -> List<(Text, Note)> {
  claim succeeds == works_desk(db, caller.id, caller.rank, checkpoint_id)

  claim if succeeds {
    every (id, note) in result {
      db.note(id) == note and is_at_desk(db, checkpoint_id, runner_id, id)
    }
  }

  // None is left out.
  claim if succeeds {
    every id: Text {
      if is_at_desk(db, checkpoint_id, runner_id, id) {
        any pair in result { pair.0 == id }
      }
    }
  }

  check_desk(db, caller, checkpoint_id)
  journey = db.journey(runner_id)
  notes_to(db, runner_id, (id, note) => match db.deliveries.get(id) {
    some(delivery) => delivery.checkpoint_id == checkpoint_id
    none => waiting_stop(journey, note.hold)?.id == checkpoint_id
  })
}

// A note to this runner is saved under this id, and was delivered here or is waiting here.
pub spec fn is_at_desk(db: State, checkpoint_id: Str, runner_id: Str, id: Str) -> Bool {
  db.note(id) is some(note)
    and note.runner_id == runner_id
    and if db.deliveries.row(id) is some(delivered) {
      delivered.checkpoint_id == checkpoint_id
    } else {
      waiting_stop(db.journey(runner_id), note.hold)?.id == checkpoint_id
    }
}

// Returns a runner's notes that are in this checkpoint's pack, with their ids, oldest first.
pub fn notes_in_pack(
  db: State,
  caller: Caller,
  checkpoint_id: Str,
  runner_id: Str,
) -> List<(Text, Note)> {
  claim succeeds == works_desk(db, caller.id, caller.rank, checkpoint_id)

  claim if succeeds {
    every (id, note) in result {
      db.note(id) == note and is_in_pack(db, checkpoint_id, runner_id, id)
    }
  }

  // None is left out.
  claim if succeeds {
    every id: Text {
      if is_in_pack(db, checkpoint_id, runner_id, id) {
        any pair in result { pair.0 == id }
      }
    }
  }

  check_desk(db, caller, checkpoint_id)
  notes_to(db, runner_id, (id, _) => db.on_paper.get(id)?.checkpoint_id == checkpoint_id)
}

// A note to this runner is saved under this id, and is on paper in this checkpoint's pack.
pub spec fn is_in_pack(db: State, checkpoint_id: Str, runner_id: Str, id: Str) -> Bool {
  db.note(id)?.runner_id == runner_id and db.on_paper.row(id)?.checkpoint_id == checkpoint_id
}

// ## The whole course

// Returns the id and the distance of each of a runner's waiting notes, whichever desk it's at.
pub fn waiting_holds(db: State, caller: Caller, runner_id: Str) -> List<(Text, Distance?)> {
  claim succeeds == (caller.rank >= Role.organizer.rank())

  claim if succeeds {
    every (id, hold) in result { is_waiting(db, runner_id, id) and db.note(id)?.hold == hold }
  }

  // None is left out.
  claim if succeeds {
    every id: Text {
      if is_waiting(db, runner_id, id) {
        any pair in result { pair.0 == id }
      }
    }
  }

  if caller.rank < Role.organizer.rank() { fail calls.refusal(:forbidden) }
  journey = db.journey(runner_id)
  waiting = notes_to(db, runner_id, (id, note) => {
    not db.deliveries.has(id) and waiting_stop(journey, note.hold) is not none
  })

  waiting.map(((id, note)) => (id, note.hold))
}

// A note to this runner is saved under this id, and is waiting at some desk.
pub spec fn is_waiting(db: State, runner_id: Str, id: Str) -> Bool {
  db.note(id) is some(note)
    and note.runner_id == runner_id
    and db.deliveries.row(id) is none
    and waiting_stop(db.journey(runner_id), note.hold) is not none
}

// ## Opening other people's notes

// Returns those of a runner's notes that are wanted, with their ids, oldest first. This doesn't ask
// who wants them, so main.stet lists the functions that may call it.
inline fn notes_to(
  db: State,
  runner_id: Str,
  is_wanted: fn(Str, Note) -> Bool,
) -> List<(Text, Note)> {
  var found = List<(Text, Note)>()
  for row in db.notes.all_with_key(it => it.runner, runner_id) {
    invariant every (earlier_id, earlier) in found {
      db.note(earlier_id) == earlier
        and earlier.runner_id == runner_id
        and is_wanted(earlier_id, earlier)
    }

    invariant every other_id: Text {
      if db.note(other_id) is some(other)
          and other.runner_id == runner_id
          and is_wanted(other_id, other) {
        _rest.rows_left().has(other_id) or any pair in found { pair.0 == other_id }
      }
    }

    (id, stored) = (row.key(), row.value())
    note = stored.read(private_rows.read_as(stored.owner)) else panic("its owner can read it")
    if is_wanted(id, note) { found.push((id, note)) }
  }

  found
}
