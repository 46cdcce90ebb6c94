// What's printed for a pack.
import server/backend { User }
import ./access
import ./packs { OpenPack, summary_of }
import ./state { OnPaper, State }
import ./tracking { Entrant, entrant }

pub data NumberedNote { key id: Text, number: Int, text: Text, signature: Text }

pub data RunnerNotes { runner: Entrant, notes: List<NumberedNote> }

// Both lists are by bib. `pages` has only those who still have notes on paper.
pub data Printout { pack: OpenPack, time_sheet: List<Entrant>, pages: List<RunnerNotes> }

export query of_pack(user: User, db: State, checkpoint_id: Text, pack_id: Text) -> Printout {
  claim if succeeds {
    access.works_desk(db, user.id, user.role, checkpoint_id)
      and db.packs.row(checkpoint_id)?.id == pack_id
  }

  // Each note is printed under its own runner, with its number and as it was written.
  claim if succeeds {
    every page in result.pages {
      every shown in page.notes { is_printed_truly(db, checkpoint_id, page.runner.id, shown) }
    }
  }

  // None is left out.
  claim if succeeds {
    every id: Text {
      if db.note(id) is some(note)
          and db.runners.row(note.runner_id) is not none
          and access.is_in_pack(db, checkpoint_id, note.runner_id, id) {
        any page in result.pages {
          any shown in page.notes { shown.id == id }
        }
      }
    }
  }

  caller = access.asking(user)
  pack = access.open_pack(db, caller, checkpoint_id, pack_id)
  runners = db.runners.all_by(it => it.bib).to_list().map(((id, runner)) => entrant(id, runner))
  prove every id: Text {
    if db.runners.row(id) is not none {
      any runner in runners { runner.id == id }
    }
  }

  pages = runners.map(runner => RunnerNotes {
    runner,
    notes: numbered_notes(db, caller, checkpoint_id, runner.id),
  })

  prove every id: Text {
    if db.note(id) is some(note)
        and db.runners.row(note.runner_id) is not none
        and access.is_in_pack(db, checkpoint_id, note.runner_id, id) {
      any page in pages {
        any shown in page.notes { shown.id == id }
      }
    }
  }

  Printout {
    pack: summary_of(db, checkpoint_id, pack),
    time_sheet: runners.filter(runner => db.sheet_lines.has((checkpoint_id, runner.id))),
    pages: pages.filter(page => not page.notes.is_empty()),
  }
}

// A runner's notes that are still in this checkpoint's pack, oldest first.
pub fn numbered_notes(
  db: State,
  caller: access.Caller,
  checkpoint_id: Str,
  runner_id: Str,
) -> List<NumberedNote> {
  claim if succeeds {
    every shown in result { is_printed_truly(db, checkpoint_id, runner_id, shown) }
  }

  claim if succeeds {
    every id: Text {
      if access.is_in_pack(db, checkpoint_id, runner_id, id) {
        any shown in result { shown.id == id }
      }
    }
  }

  access.notes_in_pack(db, caller, checkpoint_id, runner_id).map(((id, note)) => {
    number = db.on_paper.get(id)?.number else panic("it's in the pack")
    NumberedNote { id, number, text: note.text, signature: note.signature }
  })
}

spec fn is_printed_truly(
  db: State,
  checkpoint_id: Str,
  runner_id: Str,
  shown: NumberedNote,
) -> Bool {
  db.note(shown.id) is some(note)
    and note.runner_id == runner_id
    and shown.text == note.text
    and shown.signature == note.signature
    and db.on_paper.row(shown.id) == OnPaper { checkpoint_id, number: shown.number }
}
