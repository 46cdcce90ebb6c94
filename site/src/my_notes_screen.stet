// All of a supporter's notes, under the runners that they're for.
import widgets/tabs
import ../../src/note_status { Status }
import ../../src/notes { Thread }
import ./layout { Shell }
import ./note_card { NoteCard }
import ./note_dialogs { Begun, NoteDialogs }
import ./progress_words { tone_of, whereabouts }

table Shelf  | label: Str  | empty: Str {
  everything | "All"       | "You haven't written any notes yet."
  waiting    | "Waiting"   | "None of your notes is waiting."
  delivered  | "Delivered" | "None of your notes has been delivered yet."
  returned   | "Returned"  | "None of your notes has been returned."
}

fn Shelf.holds(self, status: Status) -> Bool {
  match self {
    :everything => true
    :waiting => status is :waiting(_)
    :delivered => status is :delivered(_)
    :returned => status is :returned(_)
  }
}

fn count_on(shelf: Shelf, threads: [Thread]) -> Int {
  threads.sum(thread => thread.notes.count(note => shelf.holds(note.status)))
}

view MyNotesScreen(edit show: Shelf = :everything) at "/notes" in Shell {
  live threads = await Server.notes.mine()
  var begun: Begun? = none

  <title>"My notes"</title>
  <header>
    <hgroup>
      <h1>"My notes"</h1>
      <p>
        "Other supporters can't see these. Only marshals at the checkpoint and the organizer can."
      </p>
    </hgroup>
    <a class="button primary" href="/">"Pick a runner to write to"</a>
  </header>
  <tabs.Tabs
    id="shelves"
    aria-label="Notes to show"
    items={Shelf.all}
    selected={@show}
    on.select={@show = value}
  >
    view label(shelf) { "{shelf.label} {count_on(shelf, @threads)}" }
  </tabs.Tabs>
  <tabs.Panel id="shelves">
    if count_on(@show, @threads) == 0 { <p class="empty">{@show.empty}</p> }
    for thread in @threads key thread.runner.id {
      if count_on(@show, [copy thread]) > 0 {
        <ThreadSection thread={thread} shelf={@show} on.begin={@begun = value}/>
      }
    }
  </tabs.Panel>
  <NoteDialogs threads={@threads} begun={edit @begun}/>
}

view ThreadSection(thread: Thread, shelf: Shelf, on.begin: Begun) {
  <div class="thread">
    <div class="addressee">
      <h2><a href="/runners/{thread.runner.id}">{thread.runner.name}</a></h2>
      <span class="bib">"{thread.runner.bib}"</span>
      <span class="status {tone_of(thread.progress.standing)}">{whereabouts(thread.progress)}</span>
    </div>
    <ul class="notes" tabindex="-1">
      for note in thread.notes if shelf.holds(note.status) {
        <NoteCard note={note} thread={thread} on.begin={on.begin(value)}/>
      }
    </ul>
  </div>
}
