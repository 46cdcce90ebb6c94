// The organizer's list of the arrivals that have been removed.
import extra/data_table { DataTable }
import ../../src/removals
import ./clock { when }
import ./layout { Office }

view RemovalsScreen() at "/organize/removals" in Office {
  live removed = await Server.removals.list()
  live columns = [
    data_table.column("runner", "Runner"),
    data_table.column("bib", "Bib", width: 80),
    data_table.column("checkpoint", "Checkpoint"),
    data_table.column("remover", "Removed by"),
    data_table.column("at", "When", searchable: false),
    data_table.column("unread_again", "Notes unread again", searchable: false),
  ]
  live table = data_table.table(@removed, removal => removal.id, @columns)

  <title>"Removed arrivals"</title>
  <hgroup>
    <h1>"Removed arrivals"</h1>
    <p>"The newest is first. Nobody can change or erase an entry."</p>
  </hgroup>
  <DataTable table={@table} label="Removed arrivals" empty="No arrival has been removed.">
    view cell(removal, field) {
      match field {
        "bib" => "{removal.bib}"
        "at" => "{when(removal.at)}"
        else => "{@table.cell_text(removal, field)}"
      }
    }
  </DataTable>
}
