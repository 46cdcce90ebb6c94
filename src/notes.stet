// What a supporter does with their own notes.
import calls { Edit, Seen }
import server/backend { Tx, User }
import server/private_rows { Private }
import ../share/course { Distance, Name }
import ../share/journey { Journey }
import ../share/note_text { NoteText }
import ../share/progress { Progress, progress_of }
import ../share/routing { return_reason, waiting_stop }
import ./access
import ./note_status {
  PaperNotice, Status, is_notice_for, is_receipt_for, missed_checkpoint, notice_for, receipt_for,
  status_of,
}
import ./roles { Role }
import ./state { Note, State }
import ./tracking { Entrant, entrant }

// Anyone can join, so this keeps one person from burying a desk.
const max_notes_to_a_runner = 100

// What the writer chooses. With no `hold`, the note is read out as soon as it can be.
pub data Letter { text: NoteText, signature: Name, hold: Distance? = none }

// It `was_misread` if it was read to the wrong runner, and hasn't been delivered since.
pub data OwnNote {
  key id: Text,
  revision: Int,
  letter: Letter,
  written: Moment,
  status: Status,
  missed: Text?,
  was_misread: Bool,
  paper: PaperNotice?,
}

// The notes that the user has written to one runner, newest first.
pub data Thread { runner: Entrant, progress: Progress, notes: List<OwnNote> }

pub fn letter_of(note: Note) -> Letter {
  Letter { text: note.text, signature: note.signature, hold: note.hold }
}

// The runner who was written to last comes first.
export query mine(user: User, db: State) -> List<Thread> {
  // The user is sent their own notes and no others, each with its true status.
  claim succeeds and every thread in result {
    every shown in thread.notes {
      db.writer_of(shown.id) == user.id and is_true_of(db, thread.runner.id, shown)
    }
  }

  // None is left out.
  claim succeeds and every id: Text {
    if db.writer_of(id) == user.id {
      any thread in result {
        any shown in thread.notes { shown.id == id }
      }
    }
  }

  own = access.own_notes(db, access.asking(user))
  gather(own.map(((id, note)) => {
    saved = db.runners.get(note.runner_id) else panic("a note keeps its runner")
    journey = db.journey(note.runner_id)
    AddressedNote {
      runner: entrant(note.runner_id, saved),
      progress: progress_of(journey, db.race.start),
      note: told_of(db, id, note, journey),
    }
  }))
}

// What its writer is told of a note, given its runner's journey.
fn told_of(db: State, id: Str, note: Note, journey: Journey) -> OwnNote {
  claim if db.note(id) == note and db.journey(note.runner_id) == journey {
    result.id == id and is_true_of(db, note.runner_id, result)
  }

  receipt = receipt_for(db, id)
  (status, paper) = (status_of(journey, note, receipt), notice_for(db, id))
  OwnNote {
    id,
    revision: note.revision,
    letter: letter_of(note),
    written: note.written,
    status,
    missed: missed_checkpoint(journey, note, status, paper),
    was_misread: receipt is none and db.misreadings.has(id),
    paper,
  }
}

data AddressedNote { runner: Entrant, progress: Progress, note: OwnNote }

// This can't see the saved notes, which lets privacy.stet prove that nobody else's affect it.
fn gather(oldest_first: [AddressedNote]) -> List<Thread> {
  claim every thread in result {
    every shown in thread.notes {
      any given in oldest_first { given.note == shown and given.runner.id == thread.runner.id }
    }
  }

  claim every given in oldest_first {
    any thread in result { thread.notes.has(given.note) }
  }

  var threads = Map<Text, Thread>()
  for done, AddressedNote { runner, progress, note } in reverse oldest_first {
    invariant every runner_id, thread in threads {
      thread.runner.id == runner_id and every shown in thread.notes {
        any given in oldest_first { given.note == shown and given.runner.id == runner_id }
      }
    }

    invariant every i in done..oldest_first.size {
      threads.get(oldest_first[i].runner.id) is some(thread)
        and thread.notes.has(oldest_first[i].note)
    }

    threads.get_or_insert(runner.id, Thread { runner, progress, notes: [] }).notes.push(note)
  }

  threads.values()
}

export mutation write(edit db: State, edit tx: Tx, runner_id: Text, letter: Letter) -> Text {
  claim succeeds
    == ((old db).runners.row(runner_id) is not none
      and (old db).notes.rows_with(it => it.writer_and_runner, (tx.user_id, runner_id)).size() < 100
      and (tx.role >= Role.organizer.rank()
        or (old db).notes.rows_with(it => it.writer, tx.user_id).size() < 2_000))

  claim if succeeds {
    db.note(result) is some(saved)
      and says(saved, letter)
      and saved.runner_id == runner_id
      and saved.written == tx.now
      and db.notes.differs_only_at(old db.notes, result)
  }

  check_room(db, tx.user_id, runner_id)
  access.check_allowance(db, access.acting(tx))
  Letter { text, signature, hold } = letter
  sent_to = first_destination(db, runner_id, hold)
  id = tx.new_id()
  db.notes.insert(id, Private(tx.user_id, Note {
    runner_id,
    text,
    signature,
    hold,
    written: tx.now,
    sent_to,
  }))

  id
}

export mutation rewrite(edit db: State, edit tx: Tx, id: Text, change: Edit<Letter>) -> Letter {
  claim if succeeds {
    (old db).note(id) is some(earlier)
      and db.note(id) is some(later)
      and change.over(letter_of(earlier)) == result
      and says(later, result)
      and later.runner_id == earlier.runner_id
      and later.written == earlier.written
      and db.notes.differs_only_at(old db.notes, id)
  }

  claim succeeds
    == (may_change(old db, tx.user_id, id)
      and (old db).note(id) is some(earlier)
      and change.over(letter_of(earlier)) succeeds)

  saved = access.note_to_change(db, access.acting(tx), id)
  letter = change.over(letter_of(saved))
  Letter { text, signature, hold } = letter

  // A note that's given a new distance starts afresh, and hasn't missed anything.
  sent_to = if hold == saved.hold {
    saved.sent_to
  } else {
    first_destination(db, saved.runner_id, hold)
  }

  revision = if letter == letter_of(saved) { saved.revision } else { saved.revision + 1 }
  db.notes.put(id, Private(tx.user_id, Note { ..saved, text, signature, hold, sent_to, revision }))
  letter
}

// Gives a note to another runner. `seen` is the revision that its writer's screen showed.
export mutation move(edit db: State, edit tx: Tx, id: Text, seen: Seen<Int>, runner_id: Text) {
  claim succeeds
    == (may_change(old db, tx.user_id, id)
      and (old db).note(id) is some(note)
      and note.revision == seen.value
      and note.runner_id != runner_id
      and (old db).runners.row(runner_id) is not none
      and (old db).notes.rows_with(it => it.writer_and_runner, (tx.user_id, runner_id)).size()
        < 100)

  // It's the same note, and counts as first sent to wherever it now waits.
  claim if succeeds {
    (old db).note(id) is some(earlier)
      and db.note(id) is some(later)
      and later.runner_id == runner_id
      and says(later, letter_of(earlier))
      and later.written == earlier.written
      and later.revision > earlier.revision
      and later.sent_to == waiting_stop((old db).journey(runner_id), earlier.hold)?.id
      and db.misreadings.row(id) == (old db).misreadings.row(id)
      and db.notes.differs_only_at(old db.notes, id)
  }

  // No desk is left with it for anyone else, and it wasn't in a pack under anyone else's name.
  claim if succeeds {
    every checkpoint_id: Text {
      every other_id: Text {
        if other_id != runner_id {
          not access.is_at_desk(db, checkpoint_id, other_id, id)
            and not access.is_in_pack(old db, checkpoint_id, other_id, id)
        }
      }
    }
  }

  saved = access.note_to_change(db, access.acting(tx), id)
  seen.check_unchanged(
    saved.revision,
    message: "That note has just been changed or moved. Check it, and try again.",
  )
  if runner_id == saved.runner_id { fail calls.invalid("That note is already for that runner.") }
  check_room(db, tx.user_id, runner_id)
  sent_to = first_destination(db, runner_id, saved.hold)
  moved = Note { ..saved, runner_id, sent_to, revision: saved.revision + 1 }
  db.notes.put(id, Private(tx.user_id, moved))
}

export mutation take_back(edit db: State, edit tx: Tx, id: Text, seen: Seen<Letter>) {
  claim succeeds
    == (may_change(old db, tx.user_id, id)
      and (old db).note(id) is some(note)
      and says(note, seen.value))
  claim if succeeds {
    db.note(id) is none and db.notes.differs_only_at(old db.notes, id)
  }

  seen.check_unchanged(letter_of(access.note_to_change(db, access.acting(tx), id)))
  db.notes.remove(id)
  db.misreadings.remove(id)
}

fn check_room(db: State, writer_id: Str, runner_id: Str) {
  runner = db.runner(runner_id)
  if db.notes.count_by(it => it.writer_and_runner, (writer_id, runner_id))
      >= max_notes_to_a_runner {
    fail calls.invalid("You can't write more than {max_notes_to_a_runner} notes to {runner.name}.")
  }
}

fn first_destination(db: State, runner_id: Str, hold: Distance?) -> Text? {
  journey = db.journey(runner_id)
  waiting_stop(journey, hold)?.id
}

// ## What the claims mean

spec fn says(note: Note, letter: Letter) -> Bool {
  note.text == letter.text and note.signature == letter.signature and note.hold == letter.hold
}

spec fn may_change(db: State, user_id: Str, id: Str) -> Bool {
  db.writer_of(id) == user_id and db.deliveries.row(id) is none and db.on_paper.row(id) is none
}

spec fn is_true_of(db: State, runner_id: Str, shown: OwnNote) -> Bool {
  opaque

  note = db.note(shown.id) else return false
  if shown.revision != note.revision { return false }
  is_owed = db.misreadings.row(shown.id) is not none and db.deliveries.row(shown.id) is none
  if shown.was_misread != is_owed or not is_notice_for(db, shown.id, shown.paper) { return false }
  note.runner_id == runner_id and says(note, shown.letter) and match db.deliveries.row(shown.id) {
    some(_) => shown.status is :delivered(receipt) and is_receipt_for(db, shown.id, receipt)
    none => if waiting_stop(db.journey(runner_id), note.hold) is some(stop) {
      shown.status == :waiting(stop)
    } else {
      shown.status == :returned(return_reason(db.journey(runner_id), note.hold))
    }
  }
}

// A note that's shown as waiting is on that desk and no other, and one that's returned is on none.
pub proof fn is_where_its_writer_is_told(db: State, runner_id: Str, shown: OwnNote, desk_id: Str) {
  claim if is_true_of(db, runner_id, shown) {
    match shown.status {
      :waiting(stop) => access.is_at_desk(db, desk_id, runner_id, shown.id) == (desk_id == stop.id)
      :returned(_) => not access.is_at_desk(db, desk_id, runner_id, shown.id)
      :delivered(_) => db.deliveries.row(shown.id) is not none
    }
  }
}
