// The dialogs for changing a note and taking it back. A screen draws these apart from its cards,
// since a note's card goes when it's moved to another runner or tab, and they have to stay open.
import calls { Seen }
import widgets/dialog
import widgets/toasts
import ../../src/notes { Letter, OwnNote, Thread }
import ./note_forms { NoteEditor }

// A taking back has the letter as its card showed it.
pub type Intent = editing | taking_back(Seen<Letter>)

pub data Begun { note_id: Text, intent: Intent }

pub fn can_be_changed(note: OwnNote) -> Bool {
  note.status is not :delivered(_) and note.paper is none
}

// `threads` has to have all of the writer's notes, and not just those that are on the screen.
pub view NoteDialogs(threads: List<Thread>, edit begun: Begun?) {
  live found = find_changeable(threads, @begun?.note_id)

  task ask_to_take_back {
    run while @begun is some(asked) and asked.intent is :taking_back(seen)

    is_sure = await dialog.confirm(
      "Take this note back?",
      detail: "It will be deleted, and won't be read out.",
      accept: "Delete it",
      is_destructive: true,
    )

    if is_sure { Server.notes.take_back(asked.note_id, seen) }
    @begun = none
  }

  task close_if_too_late {
    run while @begun is some(overtaken) and @found is none

    // The page quotes an editor's words by itself.
    if overtaken.intent is :taking_back(_) {
      news = "That note was read out, put on paper or deleted before you could answer."
      toasts.show(news, kind: :warning, duration: 0s)
    }

    @begun = none
  }

  if @begun?.intent is some(:editing) and @found is some((note, runner_id)) {
    <NoteEditor key={note.id} note={note} runner_id={runner_id} on.close={@begun = none}/>
  }
}

// Returns the note, and the id of the runner whom it's now for.
fn find_changeable(threads: [Thread], id: Text?) -> (OwnNote, Text)? {
  for thread in threads {
    for note in thread.notes {
      if note.id == id and can_be_changed(note) { return (note, thread.runner.id) }
    }
  }

  none
}
