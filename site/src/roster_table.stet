// The runners under one of a desk's tabs.
import fields
import icons { Icon }
import extra/data_table
import ../../src/roster { Presence, RunnerAtDesk }
import ./clock { when }
import ./desk_actions { record_arrival, record_departure }
import ./progress_words { arrival_estimate, whereabouts }

data RosterRow { id: Text, name: Text, bib: Int, timing: Text, unread: Int }

RosterRow is fields.Fields

table empty_text(presence: Presence) -> Str {
  :here     => "Nobody is here right now."
  :expected => "Nobody else is expected."
  :gone     => "Nobody has gone through yet."
}

// `children` are buttons that act on the whole list.
pub view RosterTable(runners: List<RunnerAtDesk>, presence: Presence, children: view()) {
  live by_id = Map.of(runners, listed => (listed.runner.id, listed))
  live columns = [
    data_table.column("name", "Runner"),
    data_table.column("bib", "Bib", width: 80),
    data_table.column("timing", "When", sortable: false, cell_class: "wrap", searchable: false),
    data_table.column(
      "unread",
      "Notes",
      hidden: presence is :gone,
      cell_class: "wrap",
      searchable: false,
    ),
    data_table.actions_column("Record", width: 130),
  ]
  live table = data_table.table(runners.map(row_of), row => row.id, @columns)

  <div class="stack">
    if not runners.is_empty() {
      <div class="row"><data_table.Search table={@table}/><div class="end">children()</div></div>
    }
    <data_table.Table table={@table} label="Runners" empty={empty_text(presence)}>
      view cell(row, field) {
        if @by_id.get(row.id) is some(listed) { <Cell listed={listed} field={field}/> }
      }
    </data_table.Table>
    if runners.size > 25 or @table.page_count > 1 { <data_table.Footer table={@table}/> }
  </div>
}

view Cell(listed: RunnerAtDesk, field: Text) {
  live runner = listed.runner

  match field {
    "name" => <a class="row-link" href="/desk/{listed.stop.id}/{@runner.id}">{@runner.name}</a>
    "bib" => <span class="bib">"{@runner.bib}"</span>
    "timing" => "{timing_of(listed)}"
    "unread" => {
      if listed.unread > 0 {
        <a class="badge warning" href="/desk/{listed.stop.id}/{@runner.id}">
          <Icon name={icons.mail}/>"{listed.unread} to read"
        </a>
      } else if listed.on_paper.is_empty() {
        <span class="muted">"None"</span>
      }
      for bundle in listed.on_paper {
        <div class="muted">"{bundle.count} in {bundle.place}'s pack"</div>
      }
    }
    else => if listed.presence is :here {
      <button
        class="small"
        aria-label="Mark as left: {@runner.name}"
        on.click={_ = await record_departure(listed.stop.id, @runner, listed.unread)}
      >
        "Mark as left"
      </button>
    } else if listed.presence is :expected {
      <button
        class="small"
        aria-label="Mark arrived: {@runner.name}"
        on.click={await record_arrival(listed.stop.id, @runner)}
      >
        "Mark arrived"
      </button>
    }
  }
}

fn row_of(listed: RunnerAtDesk) -> RosterRow {
  runner = listed.runner
  RosterRow {
    id: runner.id,
    name: runner.name,
    bib: runner.bib,
    timing: timing_of(listed),
    unread: listed.unread,
  }
}

fn timing_of(listed: RunnerAtDesk) -> Text {
  progress = listed.progress
  if progress.standing is :withdrawn { return "Withdrawn" }
  if listed.stop.visit is some(visit) {
    return if visit.left is some(left) {
      "Left {when(left)}"
    } else {
      "Arrived {when(visit.arrived)}"
    }
  }

  if listed.presence is :gone { return "Passed, with no time recorded" }
  next = progress.forecast?.next else return whereabouts(progress)
  if next.id != listed.stop.id { return "Yet to reach {next.name}" }
  "{whereabouts(progress)} · {arrival_estimate(progress) else ""}"
}
