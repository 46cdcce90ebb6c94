// The organizer's list of the packs that are open.
import extra/data_table { DataTable }
import ../../src/packs
import ./clock { when }
import ./layout { Office }

view OpenPacksScreen() at "/organize/packs" in Office {
  live open = await Server.packs.list()
  live columns = [
    data_table.column("checkpoint", "Checkpoint"),
    data_table.column("maker", "Made by"),
    data_table.column("made", "When", searchable: false),
    data_table.column("notes", "Notes on paper", searchable: false),
  ]
  live table = data_table.table(@open, pack => pack.id, @columns)

  <title>"Open packs"</title>
  <hgroup>
    <h1>"Open packs"</h1>
    <p>"The oldest is first. If one has been lost, close it at its desk."</p>
  </hgroup>
  <DataTable table={@table} label="Open packs" empty="No pack is open.">
    view cell(pack, field) {
      match field {
        "checkpoint" => <a class="row-link" href="/desk/{pack.checkpoint_id}">{pack.checkpoint}</a>
        "made" => "{when(pack.made)}"
        else => "{@table.cell_text(pack, field)}"
      }
    }
  </DataTable>
}
