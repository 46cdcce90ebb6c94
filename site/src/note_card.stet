// One of a writer's notes, with the news of it.
import calls
import icons { Icon }
import widgets/toasts
import ../../share/course { km_text }
import ../../share/journey { Stop }
import ../../src/notes { OwnNote, Thread }
import ./clock { when }
import ./note_dialogs { Begun, Intent, can_be_changed }
import ./note_forms { NoteMover, explain }
import ./progress_words { arrival_estimate }

pub view NoteCard(note: OwnNote, thread: Thread, on.begin: Begun) {
  live letter = note.letter

  <li class="card note" tabindex="-1">
    <News note={note} thread={thread}/>
    <blockquote class="note-paper">{@letter.text}</blockquote>
    <footer>
      <small class="muted">
        "Signed {@letter.signature} · {when(note.written)}"
        if @letter.hold is some(hold) { " · held until {km_text(hold)}" }
      </small>
      if can_be_changed(note) {
        <NoteButtons
          note={note}
          runner_id={thread.runner.id}
          on.begin={on.begin(Begun { note_id: note.id, intent: value })}
        />
      }
    </footer>
  </li>
}

view News(note: OwnNote, thread: Thread) {
  <header class="news">
    match note.status {
      :waiting(stop) => {
        <span class="badge warning"><Icon name={icons.hourglass}/>"Waiting at {stop.name}"</span>
        <small>{outlook(stop, thread)}</small>
      }
      :delivered(receipt) => {
        <span class="badge success"><Icon name={icons.check}/>"Delivered at {receipt.place}"</span>
        <small>"Read out by {receipt.marshal}, {when(receipt.at)}."</small>
      }
      :returned(reason) => {
        <span class="badge danger"><Icon name={icons.undo_2}/>"Returned"</span>
        <small>{explain(reason)}</small>
      }
    }
    if note.paper is some(paper) {
      <small>
        "On paper for {paper.place} since {when(paper.since)}, so it can't be changed or taken back. It may already have been read out."
      </small>
    }
    if note.was_misread {
      <small>"It was read to the wrong runner."</small>
    }
    if note.missed is some(place) { <small>"Sent on after missing them at {place}."</small> }
  </header>
}

// Says how near the runner is to the stop where a note waits.
fn outlook(stop: Stop, thread: Thread) -> Text {
  if stop.visit is not none { return "{thread.runner.name} is there now." }
  if thread.progress.forecast?.next.id == stop.id
      and arrival_estimate(thread.progress) is some(estimate) {
    return "Their next arrival, {estimate}."
  }

  "Further along the course, at {km_text(stop.distance)}."
}

view NoteButtons(note: OwnNote, runner_id: Text, on.begin: Intent) {
  live decision = calls.deciding_on(note.letter)
  live move_decision = calls.deciding_on(note.revision)
  var is_moving = false

  <div class="row-buttons">
    <button class="ghost small" on.click={on.begin(:editing)}>"Edit"</button>
    <button class="ghost small" on.click={@is_moving = true}>"Move"</button>
    <button class="ghost small" on.click={on.begin(:taking_back(@decision.seen))}>
      "Take back"
    </button>
  </div>
  if @is_moving {
    <NoteMover
      letter={note.letter}
      runner_id={runner_id}
      on.move={
        await Server.notes.move(note.id, @move_decision.seen, value)
        toasts.show("Your note has been moved.", kind: :success)
        @is_moving = false
      }
      on.close={@is_moving = false}
    />
  }
}
