// What's printed for a pack.
import server/backend { User }
import ./access
import ./packs { OpenPack, summary_of }
import ./state { State }
import ./tracking { Entrant, entrant }

pub data NumberedNote { key id: Text, number: Int, text: Text, signature: Text }

pub data RunnerNotes { runner: Entrant, notes: List<NumberedNote> }

// Both lists are by bib. `pages` has only those who still have notes on paper.
pub data Printout { pack: OpenPack, time_sheet: List<Entrant>, pages: List<RunnerNotes> }

export query of_pack(user: User, db: State, checkpoint_id: Text, pack_id: Text) -> Printout {
  caller = access.asking(user)
  pack = access.open_pack(db, caller, checkpoint_id, pack_id)
  runners = db.runners.all_by(it => it.bib).map(row => entrant(row.key(), row.value()))
  pages = runners.map(runner => RunnerNotes {
    runner,
    notes: numbered_notes(db, caller, checkpoint_id, runner.id),
  })

  Printout {
    pack: summary_of(db, checkpoint_id, pack),
    time_sheet: runners.filter(runner => db.sheet_lines.has((checkpoint_id, runner.id))),
    pages: pages.filter(page => not page.notes.is_empty()),
  }
}

// A runner's notes that are still in this checkpoint's pack, oldest first.
pub fn numbered_notes(
  db: State,
  caller: access.Caller,
  checkpoint_id: Str,
  runner_id: Str,
) -> List<NumberedNote> {
  access.notes_in_pack(db, caller, checkpoint_id, runner_id).map(((id, note)) => {
    number = db.on_paper.get(id)?.number else panic("it's in the pack")
    NumberedNote { id, number, text: note.text, signature: note.signature }
  })
}
