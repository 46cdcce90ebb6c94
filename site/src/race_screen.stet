// The first screen, which shows where everyone is.
import fields
import extra/data_table { DataTable, FilterOption }
import ../../share/course { km_text }
import ../../share/progress { Standing }
import ../../src/race
import ../../src/tracking { Board, Tracked }
import ./clock { when }
import ./layout { Shell }
import ./progress_words { arrival_estimate, whereabouts }

view RaceScreen() at "/" in Shell {
  live details = await Server.race.details()
  live board = await Server.tracking.board()

  <title>{@details.name}</title>
  <hgroup>
    <h1>{@details.name}</h1>
    <p>{summary(@board, @details.start)}</p>
  </hgroup>
  <RunnerTable runners={@board.runners}/>
}

fn summary(board: Board, start: Moment?) -> Text {
  var parts: List<Text> = [board.runners.size.with_noun("runner", "runners")]
  if board.course.last() is some(finish) {
    parts.push(km_text(finish.distance))
    parts.push(board.course.size.with_noun("checkpoint", "checkpoints"))
  }

  if start is some(moment) {
    parts.push(if moment > clock.now { "starts {when(moment)}" } else { "started {when(moment)}" })
  }

  parts.join(" · ")
}

data RunnerRow {
  id: Text,
  bib: Int,
  name: Text,
  country: Text,
  standing: Standing,
  place: Text,
  next: Text,
  estimate: Text,
}

RunnerRow is fields.Fields

fn row_of(tracked: Tracked) -> RunnerRow {
  Tracked { runner, progress } = tracked
  RunnerRow {
    id: runner.id,
    bib: runner.bib,
    name: runner.name,
    country: runner.country,
    standing: progress.standing,
    place: whereabouts(progress),
    next: progress.forecast?.next.name else "",
    estimate: arrival_estimate(progress) else "",
  }
}

view RunnerTable(runners: List<Tracked>) {
  live standings = Standing.all.map(it => FilterOption { value: it.name, label: it.label })
  live columns = [
    data_table.column("bib", "Bib", width: 80, cell_class: "card-top"),
    data_table.column("name", "Runner", cell_class: "card-top"),
    data_table.column("country", "Country", cell_class: "wide-only"),
    data_table.column("standing", "Where", options: @standings, also_shows: ["place"]),
    data_table.column(
      "next",
      "Next arrival",
      sortable: false,
      cell_class: "wrap",
      searchable: false,
    ),
  ]
  live table = data_table.table(runners.map(row_of), row => row.id, @columns)

  <DataTable table={@table} label="Runners" empty="The organizer hasn't listed any runners yet.">
    view cell(row, field) {
      match field {
        "bib" => <span class="bib">"{row.bib}"</span>
        "standing" => <span class="status standing-{row.standing.name}">{row.place}</span>
        "next" => if not row.next.is_empty() {
          <span>{row.next} <span class="muted">", {row.estimate}"</span></span>
        }
        else => "{@table.cell_text(row, field)}"
      }
    }
  </DataTable>
}
