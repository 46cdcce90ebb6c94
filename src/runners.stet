// The organizer keeps the start list.
import calls { Edit, Seen }
import fields
import server/backend { Staff, Tx }
import ../share/course { Name }
import ./pasted_runners { PastedList, read_runners }
import ./state { Bib, Country, Runner, State }

pub data Details { bib: Bib, name: Name, country: Country = "" }

// The counts let the organizer find a runner whom nobody has written to.
pub data ListedRunner {
  key id: Text,
  details: Details,
  is_withdrawn: Bool,
  written: Int,
  delivered: Int,
}

pub Details is fields.Fields
pub ListedRunner is fields.Fields

fn details_of(saved: Runner) -> Details {
  Details { bib: saved.bib, name: saved.name, country: saved.country }
}

export query list(_: Staff, db: State) -> List<ListedRunner> {
  db.runners.all_by(it => it.bib).map(row => {
    (id, runner) = (row.key(), row.value())
    note_ids = db.notes.all_with_key(it => it.runner, id).keys()
    ListedRunner {
      id,
      details: details_of(runner),
      is_withdrawn: runner.is_withdrawn,
      written: note_ids.size,
      delivered: note_ids.count(note_id => db.deliveries.has(note_id)),
    }
  })
}

export mutation add(_: Staff, edit db: State, edit tx: Tx, details: Details) -> Text {
  id = tx.new_id()
  save(edit db, id, details, is_withdrawn: false)
  id
}

// Adds all of the runners or none of them, and returns how many there were.
export mutation add_pasted(_: Staff, edit db: State, edit tx: Tx, text: PastedList) -> Int {
  pasted = read_runners(text)
  for details in pasted {
    invariant every id: Text {
      (old db).runners.row(id) is none or db.runners.row(id) is not none
    }

    save(edit db, tx.new_id(), details, is_withdrawn: false) catch refusal {
      fail calls.invalid("{refusal.message} Nobody was added.", field: "text")
    }
  }

  pasted.size
}

export mutation update(_: Staff, edit db: State, id: Text, change: Edit<Details>) -> Details {
  saved = db.runner(id)
  details = change.over(details_of(saved))
  save(edit db, id, details, is_withdrawn: saved.is_withdrawn)
  details
}

// No checkpoint remains for a runner who has withdrawn, so their unread notes show as returned.
export mutation set_withdrawn(_: Staff, edit db: State, id: Text, is_withdrawn: Bool) {
  db.runners.put(id, Runner { ..db.runner(id), is_withdrawn })
}

export mutation remove(_: Staff, edit db: State, id: Text, seen: Seen<Details>) {
  saved = db.runners.get(id) else return
  seen.check_unchanged(details_of(saved))
  if db.depends_on_runner(id) {
    fail calls.invalid("{saved.name} has times or notes, so mark them as withdrawn instead.")
  }

  db.runners.remove(id)
}

fn save(edit db: State, id: Str, details: Details, is_withdrawn: Bool) {
  Details { bib, name, country } = details
  if db.runners.find(it => it.bib, bib) is some((other_id, other)) and other_id != id {
    fail calls.invalid("{other.name} already has bib {bib}.", field: "bib")
  }

  db.runners.put(id, Runner { bib, name, country, is_withdrawn })
}
