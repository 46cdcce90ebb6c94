// What a supporter does with their own notes.
import calls { Edit, Seen }
import server/backend { Tx, User }
import server/private_rows { Private }
import ../share/course { Distance, Name }
import ../share/note_text { NoteText }
import ../share/progress { Progress, progress_of }
import ../share/routing { waiting_stop }
import ./access
import ./note_status { Status, missed_checkpoint, receipt_for, status_of }
import ./state { Note, State }
import ./tracking { Entrant, entrant }

// Anyone can join, so this keeps one person from burying a desk.
const max_notes_to_a_runner = 100

// What the writer chooses. With no `hold`, the note is read out as soon as it can be.
pub data Letter { text: NoteText, signature: Name, hold: Distance? = none }

pub data OwnNote { key id: Text, letter: Letter, written: Moment, status: Status, missed: Text? }

// The notes that the user has written to one runner, newest first.
pub data Thread { runner: Entrant, progress: Progress, notes: List<OwnNote> }

pub fn letter_of(note: Note) -> Letter {
  Letter { text: note.text, signature: note.signature, hold: note.hold }
}

// The runner who was written to last comes first.
export query mine(user: User, db: State) -> List<Thread> {
  var threads = Map<Text, Thread>()
  for (id, note) in reverse access.own_notes(db, access.asking(user)) {
    journey = db.journey(note.runner_id)
    runner = entrant(note.runner_id, db.runner(note.runner_id))
    progress = progress_of(journey, db.race.start)
    status = status_of(journey, note, receipt_for(db, id))
    missed = missed_checkpoint(journey, note, status)
    edit thread = threads.get_or_insert(note.runner_id, Thread { runner, progress, notes: [] })
    thread.notes.push(OwnNote {
      id,
      letter: letter_of(note),
      written: note.written,
      status,
      missed,
    })
  }

  threads.values()
}

export mutation write(edit db: State, edit tx: Tx, runner_id: Text, letter: Letter) -> Text {
  runner = db.runner(runner_id)
  if db.notes.count_by(it => it.writer_and_runner, (tx.user_id, runner_id))
      >= max_notes_to_a_runner {
    fail calls.invalid("You can't write more than {max_notes_to_a_runner} notes to {runner.name}.")
  }

  Letter { text, signature, hold } = letter
  sent_to = first_destination(db, runner_id, hold)
  id = tx.new_id()
  db.notes.insert(id, Private(tx.user_id, Note {
    runner_id,
    text,
    signature,
    hold,
    written: tx.now,
    sent_to,
  }))

  id
}

export mutation rewrite(edit db: State, edit tx: Tx, id: Text, change: Edit<Letter>) -> Letter {
  saved = access.note_to_change(db, access.acting(tx), id)
  letter = change.over(letter_of(saved))
  Letter { text, signature, hold } = letter

  // A note that's given a new distance starts afresh, and hasn't missed anything.
  sent_to = if hold == saved.hold {
    saved.sent_to
  } else {
    first_destination(db, saved.runner_id, hold)
  }

  db.notes.put(id, Private(tx.user_id, Note { ..saved, text, signature, hold, sent_to }))
  letter
}

export mutation take_back(edit db: State, edit tx: Tx, id: Text, seen: Seen<Letter>) {
  seen.check_unchanged(letter_of(access.note_to_change(db, access.acting(tx), id)))
  db.notes.remove(id)
}

fn first_destination(db: State, runner_id: Str, hold: Distance?) -> Text? {
  journey = db.journey(runner_id)
  waiting_stop(journey, hold)?.id
}
