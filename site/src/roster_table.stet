// The runners under one of a desk's tabs.
import fields
import icons { Icon }
import extra/data_table
import ../../src/roster { Presence, RosterEntry }
import ./clock { when }
import ./desk_actions { record_arrival, record_departure }
import ./progress_words { arrival_estimate, whereabouts }

data RosterRow { id: Text, name: Text, bib: Int, timing: Text, unread: Int }

RosterRow is fields.Fields

table empty_text(presence: Presence) -> Str {
  :here     => "Nobody is here right now."
  :expected => "Nobody else is expected."
  :gone     => "Nobody has gone through yet."
}

// `children` are buttons that act on the whole list.
pub view RosterTable(entries: List<RosterEntry>, presence: Presence, children: view()) {
  live by_id = Map.of(entries, entry => (entry.runner.id, entry))
  live columns = [
    data_table.column("name", "Runner"),
    data_table.column("bib", "Bib", width: 80),
    data_table.column("timing", "When", sortable: false, cell_class: "wrap", searchable: false),
    data_table.column(
      "unread",
      "Notes",
      hidden: presence is :gone,
      cell_class: "wrap",
      searchable: false,
    ),
    data_table.actions_column("Record", width: 130),
  ]
  live table = data_table.table(entries.map(row_of), row => row.id, @columns)

  <div class="stack">
    if not entries.is_empty() {
      <div class="row"><data_table.Search table={@table}/><div class="end">children()</div></div>
    }
    <data_table.Table table={@table} label="Runners" empty={empty_text(presence)}>
      view cell(row, field) {
        if @by_id.get(row.id) is some(entry) { <Cell entry={entry} field={field}/> }
      }
    </data_table.Table>
    if entries.size > 25 or @table.page_count > 1 { <data_table.Footer table={@table}/> }
  </div>
}

view Cell(entry: RosterEntry, field: Text) {
  live runner = entry.runner

  match field {
    "name" => <a class="row-link" href="/desk/{entry.stop.id}/{@runner.id}">{@runner.name}</a>
    "bib" => <span class="bib">"{@runner.bib}"</span>
    "timing" => "{timing_of(entry)}"
    "unread" => {
      if entry.unread > 0 {
        <a class="badge warning" href="/desk/{entry.stop.id}/{@runner.id}">
          <Icon name={icons.mail}/>"{entry.unread} to read"
        </a>
      } else if entry.on_paper.is_empty() {
        <span class="muted">"None"</span>
      }
      for bundle in entry.on_paper {
        <div class="muted">"{bundle.count} in {bundle.place}'s pack"</div>
      }
    }
    else => if entry.presence is :here {
      <button
        class="small"
        aria-label="Mark as left: {@runner.name}"
        on.click={_ = await record_departure(entry.stop.id, @runner, entry.unread)}
      >
        "Mark as left"
      </button>
    } else if entry.presence is :expected {
      <button
        class="small"
        aria-label="Mark arrived: {@runner.name}"
        on.click={await record_arrival(entry.stop.id, @runner)}
      >
        "Mark arrived"
      </button>
    }
  }
}

fn row_of(entry: RosterEntry) -> RosterRow {
  runner = entry.runner
  RosterRow {
    id: runner.id,
    name: runner.name,
    bib: runner.bib,
    timing: timing_of(entry),
    unread: entry.unread,
  }
}

fn timing_of(entry: RosterEntry) -> Text {
  progress = entry.progress
  if progress.standing is :withdrawn { return "Withdrawn" }
  if entry.stop.visit is some(visit) {
    return if visit.left is some(left) {
      "Left {when(left)}"
    } else {
      "Arrived {when(visit.arrived)}"
    }
  }

  if entry.presence is :gone { return "Passed, with no time recorded" }
  next = progress.forecast?.next else return whereabouts(progress)
  if next.id != entry.stop.id { return "Yet to reach {next.name}" }
  "{whereabouts(progress)} · {arrival_estimate(progress) else ""}"
}
