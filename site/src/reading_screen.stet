// One runner at a desk, with their notes in type that's large enough to read aloud from.
import calls
import icons { Icon }
import router
import ../../share/course { km_text }
import ../../share/journey { Stop }
import ../../src/account
import ../../src/desk { Bundle, DeskNote }
import ../../src/moderation { Writer }
import ../../src/tracking { RunnerPage }
import ../../src/visits { Mark }
import ./clock { when }
import ./desk_actions { record_arrival, record_departure }
import ./layout { Shell }
import ./time_corrections { TimeCorrections }

view ReadingScreen(id: Text, runner_id: Text) at "/desk/{id}/{runner_id}" in Shell {
  live notes = await Server.desk.notes_for(id, runner_id)
  live on_paper = await Server.desk.on_paper(id, runner_id)
  live marks = await Server.visits.marks(id, runner_id)
  live page = await Server.tracking.runner(runner_id)
  live me = await Server.account.me()
  live stop = @page.journey.stops.first_where(it => it.id == id)

  <title>"Notes for {@page.runner.name}"</title>
  if @stop is some(here) {
    if @me.role is :organizer {
      <ReadingWithWriters
        page={@page}
        stop={here}
        notes={@notes}
        on_paper={@on_paper}
        marks={@marks}
      />
    } else {
      <Reading
        page={@page}
        stop={here}
        notes={@notes}
        on_paper={@on_paper}
        marks={@marks}
        writers={[]}
      />
    }
  } else {
    <p class="empty">"That checkpoint isn't on the course."</p>
  }
}

// A marshal would be refused this query.
view ReadingWithWriters(
  page: RunnerPage,
  stop: Stop,
  notes: List<DeskNote>,
  on_paper: List<Bundle>,
  marks: List<Mark>,
) {
  live writers = Server.moderation.writers(stop.id, page.runner.id)

  <Reading
    page={page}
    stop={stop}
    notes={notes}
    on_paper={on_paper}
    marks={marks}
    writers={@writers else []}
  />
}

view Reading(
  page: RunnerPage,
  stop: Stop,
  notes: List<DeskNote>,
  on_paper: List<Bundle>,
  marks: List<Mark>,
  writers: List<Writer>,
) {
  live writer_of = Map.of(writers, writer => (writer.note_id, writer))
  live runner = page.runner
  live is_here = page.journey.is_at(stop)
  live unread = notes.count(note => note.receipt is none)

  <div class="stack reading">
    <a class="back" href="/desk/{stop.id}"><Icon name={icons.arrow_left}/>"Back to {stop.name}"</a>
    <header class="row">
      <hgroup>
        <h1><span class="bib">"{@runner.bib}"</span> " {@runner.name}"</h1>
        <p>{situation(page, stop)}</p>
      </hgroup>
      <div class="end"><TimeCorrections stop={stop} runner={@runner} marks={marks}/></div>
    </header>
    if not on_paper.is_empty() {
      <PaperCard bundles={on_paper} writers={writers}/>
    } else if notes.is_empty() {
      <p class="empty">"No notes are waiting here for {@runner.name}."</p>
    }
    <ol class="notes">
      for note in notes key note.slip.id {
        <SlipCard
          note={note}
          writer={@writer_of.get(note.slip.id)}
          checkpoint_id={stop.id}
          runner_id={@runner.id}
          is_here={@is_here}
        />
      }
    </ol>
    if @is_here {
      <button
        class="large"
        class.primary={@unread == 0}
        on.click={
          if await record_departure(stop.id, @runner, @unread) { router.push("/desk/{stop.id}") }
        }
      >
        "Record departure"
      </button>
    } else if page.journey.remains(stop) {
      <button class="primary large" on.click={await record_arrival(stop.id, @runner)}>
        "Record arrival"
      </button>
    }
  </div>
}

fn situation(page: RunnerPage, stop: Stop) -> Text {
  if page.journey.is_withdrawn { return "Has withdrawn from the race." }
  if stop.visit is some(visit) {
    if visit.left is some(left) { return "Arrived {when(visit.arrived)}, left {when(left)}." }
    if page.journey.is_at(stop) { return "Here since {when(visit.arrived)}." }
    return "Arrived {when(visit.arrived)}, and has since been seen further on."
  }

  if page.journey.remains(stop) {
    "Not here yet. Their notes can be delivered once they arrive."
  } else {
    "Has been seen further on, with no time recorded here."
  }
}

view PaperCard(bundles: List<Bundle>, writers: List<Writer>) {
  <div class="card note">
    for bundle in bundles {
      <b>"{bundle.count.with_noun("note is", "notes are")} in {bundle.place}'s pack."</b>
    }
    <small class="muted">"A note on paper can only be delivered by entering its pack."</small>
    for writer in writers key writer.note_id {
      paper = writer.paper else continue
      <small class="writer">
        "Number {paper.number} in {paper.place}'s pack was sent by {writer.name}, {writer.email}"
      </small>
    }
  </div>
}

// A delivered note keeps its place, so a marshal who pressed too soon can still read it out.
view SlipCard(
  note: DeskNote,
  writer: Writer?,
  checkpoint_id: Text,
  runner_id: Text,
  is_here: Bool,
) {
  live slip = note.slip
  live decision = calls.deciding_on(@slip)

  <li class="card note" class.delivered={note.receipt is not none} tabindex="-1">
    <blockquote class="note-paper">{@slip.text}</blockquote>
    <p class="note-paper signature">"From {@slip.signature}"</p>
    if writer is some(known) {
      <small class="writer">"Sent by {known.name}, {known.email}"</small>
    }
    <footer>
      <small class="muted">
        "Written {when(note.written)}"
        if note.hold is some(hold) { " · held until {km_text(hold)}" }
      </small>
      if note.receipt is some(receipt) {
        <span class="badge success">
          <Icon name={icons.check}/>"Delivered by {receipt.marshal}, {when(receipt.at)}"
        </span>
      } else if is_here {
        <button
          class="primary large"
          on.click={await Server.desk.deliver(checkpoint_id, runner_id, @decision.seen)}
        >
          "Mark as delivered"
        </button>
      }
    </footer>
  </li>
}
