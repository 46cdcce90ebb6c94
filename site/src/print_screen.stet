// A pack as it's printed: a time sheet, and then each runner's notes on a new page.
import fields
import icons { Icon }
import locale
import extra/data_table
import ../../src/packs { OpenPack }
import ../../src/printout { RunnerNotes }
import ../../src/tracking { Entrant }
import ./layout { Shell }

view PrintScreen(id: Text, pack_id: Text) at "/desk/{id}/packs/{pack_id}/print" in Shell {
  live printed = await Server.printout.of_pack(id, pack_id)

  <title>"{@printed.pack.checkpoint}'s pack"</title>
  <div class="printout">
    <div class="row screen-only">
      <a class="row" href="/desk/{id}"><Icon name={icons.arrow_left}/>"Back to the desk"</a>
      <button class="primary end" on.click={Window.print()}>
        <Icon name={icons.printer}/>"Print"
      </button>
    </div>
    <TimeSheet pack={@printed.pack} runners={@printed.time_sheet}/>
    for page in @printed.pages key page.runner.id {
      <RunnerPages pack={@printed.pack} page={page}/>
    }
  </div>
}

// Paper outlasts the week, so this has the whole date.
fn pack_label(pack: OpenPack) -> Text {
  "{pack.checkpoint} · pack made {locale.date_time(pack.made)}"
}

data SheetRow { id: Text, bib: Text, name: Text }

SheetRow is fields.Fields

view TimeSheet(pack: OpenPack, runners: List<Entrant>) {
  live rows =
    runners.map(runner => SheetRow { id: runner.id, bib: "{runner.bib}", name: runner.name })
  live columns = [
    data_table.column("bib", "Bib", sortable: false, width: 90),
    data_table.column("name", "Runner", sortable: false, cell_class: "wrap"),
    data_table.column("arrived", "Arrived", has_data: false),
    data_table.column("left", "Left", has_data: false),
  ]
  live table = data_table.table(@rows, row => row.id, @columns, is_paged: false)

  <article class="time-sheet">
    <hgroup><h1>"Time sheet"</h1><p>{pack_label(pack)}</p></hgroup>
    <data_table.Table table={@table} label="Time sheet" empty="Nobody was expected." cards={false}>
      // Its usual body only has the rows that are in view, and the rest wouldn't be printed.
      view body() {
        for index, row in @table.page key row.id {
          <data_table.TableRow table={@table} index={index} row={row}/>
        }
      }
    </data_table.Table>
  </article>
}

view RunnerPages(pack: OpenPack, page: RunnerNotes) {
  live runner = page.runner

  <article class="runner-notes">
    <hgroup>
      <h2><span class="bib">"{@runner.bib}"</span> " {@runner.name}"</h2>
      <p>{pack_label(pack)}</p>
    </hgroup>
    for note in page.notes {
      <div class="printed-note">
        // The bib is repeated, since a runner's notes can run on to another sheet.
        <div class="row">
          <b>"Number {note.number}"</b><span class="muted">"for bib {@runner.bib}"</span>
          <span class="end tick">"Read out"</span>
        </div>
        <blockquote class="note-paper">{note.text}</blockquote>
        <p class="note-paper signature">"From {note.signature}"</p>
      </div>
    }
  </article>
}
