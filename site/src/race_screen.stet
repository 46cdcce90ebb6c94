// The first screen, which shows where everyone is.
import fields
import extra/data_table { DataTable, FilterOption }
import ../../share/course { Km, km_text }
import ../../share/progress { Progress, Standing }
import ../../src/notes
import ../../src/race
import ../../src/tracking { Board, Tracked }
import ./clock { when }
import ./course_map { CourseMap, Pin, drawn_distance }
import ./layout { Shell }
import ./progress_words { arrival_estimate, tone_of, whereabouts }

view RaceScreen() at "/" in Shell {
  live details = await Server.race.details()
  live board = await Server.tracking.board()
  live threads = await Server.notes.mine()

  <title>{@details.name}</title>
  <CourseMap stops={@board.course} pins={field_pins(@board.runners)}>
    <h1>{@details.name}</h1>
    <p>{summary(@board, @details.start)}</p>
  </CourseMap>
  <div class="row">
    if @threads.is_empty() {
      <p>
        "Pick a runner to write to them. A marshal will read your note out at their next checkpoint."
      </p>
    } else {
      <span class="muted">"You've written to"</span>
      for thread in @threads key thread.runner.id {
        <a class="button small" href="/runners/{thread.runner.id}">{thread.runner.name}</a>
      }
    }
  </div>
  <RunnerTable runners={@board.runners}/>
}

fn summary(board: Board, start: Moment?) -> Text {
  var parts: List<Text> = [board.runners.size.with_noun("runner", "runners")]
  if board.course.last() is some(finish) {
    parts.push(km_text(finish.distance))
    parts.push(board.course.size.with_noun("checkpoint", "checkpoints"))
  }

  if start is some(moment) {
    parts.push(if moment > clock.now { "starts {when(moment)}" } else { "started {when(moment)}" })
  }

  parts.join(" · ")
}

// One pin for each place where there are runners, with their number on it.
fn field_pins(runners: [Tracked]) -> List<Pin> {
  var groups = Map<Km, (Progress, Int)>()
  for tracked in runners {
    distance = drawn_distance(tracked.progress) else continue
    groups.get_or_insert(distance, (tracked.progress, 0)).1 += 1
  }

  groups.map((distance, (progress, count)) => Pin {
    kind: if progress.standing is :at_checkpoint | :finished { :resting } else { :runners },
    distance,
    text: "{count}",
    meaning: "{whereabouts(progress)}: {count.with_noun("runner", "runners")}",
  })
}

data RunnerRow {
  id: Text,
  bib: Int,
  name: Text,
  country: Text,
  standing: Standing,
  place: Text,
  next: Text,
  estimate: Text,
}

RunnerRow is fields.Fields

fn row_of(tracked: Tracked) -> RunnerRow {
  Tracked { runner, progress } = tracked
  RunnerRow {
    id: runner.id,
    bib: runner.bib,
    name: runner.name,
    country: runner.country,
    standing: progress.standing,
    place: whereabouts(progress),
    next: progress.forecast?.next.name else "",
    estimate: arrival_estimate(progress) else "",
  }
}

view RunnerTable(runners: List<Tracked>) {
  live standings = Standing.all.map(it => FilterOption { value: it.name, label: it.label })
  live columns = [
    data_table.column("name", "Runner"),
    data_table.column("bib", "Bib", width: 80, cell_class: "card-top"),
    data_table.column("country", "Country", cell_class: "wide-only"),
    data_table.column("standing", "Where", options: @standings, also_shows: ["place"]),
    data_table.column(
      "next",
      "Next arrival",
      sortable: false,
      cell_class: "wrap",
      searchable: false,
    ),
  ]
  live table = data_table.table(runners.map(row_of), row => row.id, @columns)

  <DataTable table={@table} label="Runners" empty="The organizer hasn't listed any runners yet.">
    view cell(row, field) {
      match field {
        "bib" => <span class="bib">"{row.bib}"</span>
        "name" => <a class="row-link" href="/runners/{row.id}">{row.name}</a>
        "standing" => <span class="status {tone_of(row.standing)}">{row.place}</span>
        "next" => if not row.next.is_empty() {
          <span>{row.next} <span class="muted">", {row.estimate}"</span></span>
        }
        else => "{@table.cell_text(row, field)}"
      }
    }
  </DataTable>
}
