// One runner's page, where a supporter follows them and writes to them.
import locale
import ../../share/course { km_text }
import ../../share/journey { Journey, Stop }
import ../../share/pace { measured_pace, walking_pace }
import ../../share/progress { Progress, progress_of }
import ../../src/account
import ../../src/notes { Thread }
import ../../src/tracking { RunnerPage }
import ./clock { when }
import ./course_map { CourseMap, Pin, drawn_distance }
import ./layout { Shell }
import ./note_card { NoteCard }
import ./note_dialogs { Begun, NoteDialogs }
import ./note_forms { NewNoteForm }
import ./progress_words { arrival_estimate, whereabouts }

view RunnerScreen(id: Text) at "/runners/{id}" in Shell {
  live page = await Server.tracking.runner(id)
  live me = await Server.account.me()
  live threads = await Server.notes.mine()
  live thread = @threads.first_where(it => it.runner.id == id)
  live progress = progress_of(@page.journey, @page.start)
  var begun: Begun? = none

  <title>{@page.runner.name}</title>
  <CourseMap
    stops={@page.journey.stops}
    pins={runner_pin(@progress) + note_pins(@page.journey, @thread)}
  >
    <h1>{@page.runner.name}</h1>
    <p class="row"><span class="bib">"{@page.runner.bib}"</span> {@page.runner.country}</p>
  </CourseMap>
  <Figures page={@page} progress={@progress}/>
  <div class="columns runner">
    <section class="wide">
      <h2>"Write to {@page.runner.name}"</h2>
      <NewNoteForm page={@page} writer={@me.name}/>
      if @thread is some(mine) {
        <h3>"Your notes"</h3>
        <ul class="notes" tabindex="-1">
          for note in mine.notes {
            <NoteCard note={note} thread={mine} on.begin={@begun = value}/>
          }
        </ul>
      }
    </section>
    <section>
      <h2>"Along the course"</h2>
      <ol class="splits">
        for stop in @page.journey.stops { <Split journey={@page.journey} stop={stop}/> }
      </ol>
      <p class="muted"><small>"Times are in your own time zone."</small></p>
    </section>
  </div>
  <NoteDialogs threads={@threads} begun={edit @begun}/>
}

fn runner_pin(progress: Progress) -> List<Pin> {
  distance = drawn_distance(progress) else return []
  [Pin { kind: :runners, distance, text: "", meaning: whereabouts(progress) }]
}

// One pin for each checkpoint where the user has notes waiting.
fn note_pins(journey: Journey, thread: Thread?) -> List<Pin> {
  mine = thread else return []
  journey.stops.filter_map(stop => {
    count = mine.notes.count(note => note.status is :waiting(place) and place.id == stop.id)
    if count == 0 { return none }
    meaning = "Waiting at {stop.name}: {count.with_noun("note", "notes")} of yours"
    Pin { kind: :mail, distance: stop.distance, text: "{count}", meaning }
  })
}

view Figures(page: RunnerPage, progress: Progress) {
  live pace = measured_pace(page.journey, page.start)

  <dl class="stats">
    <div>
      <dt>"Where"</dt>
      <dd>{whereabouts(progress)}</dd>
      if progress.last_seen is some(stop) and stop.visit is some(visit) {
        <dd>"Seen at {km_text(stop.distance)}, {when(visit.latest())}"</dd>
      }
    </div>
    if progress.forecast is some(forecast) and arrival_estimate(progress) is some(estimate) {
      <div><dt>"Next arrival"</dt><dd>{forecast.next.name}</dd><dd>{estimate}</dd></div>
    }
    <div>
      <dt>"Pace"</dt>
      if @pace is some(measured) {
        <dd>"{measured.km_per_hour().to_fixed(1)} km/h"</dd>
        <dd>"Timed over {km_text(measured.distance)}"</dd>
      } else {
        <dd>"Not timed yet"</dd>
        <dd>"Estimates assume {locale.number(walking_pace.km_per_hour())} km/h"</dd>
      }
    </div>
  </dl>
}

view Split(journey: Journey, stop: Stop) {
  live is_here = journey.is_at(stop)
  live is_passed = journey.furthest() is some(furthest) and stop.distance <= furthest.distance

  <li class.passed={@is_passed} aria-current={if @is_here { "location" }}>
    <div>
      <b>{stop.name}</b>
      if stop.visit is some(visit) {
        <small>
          "Arrived {when(visit.arrived)}"
          if visit.left is some(left) { ", left {when(left)}" }
        </small>
      } else if @is_passed {
        <small>"Passed, with no time recorded"</small>
      }
    </div>
    <span class="muted number">{km_text(stop.distance)}</span>
  </li>
}
