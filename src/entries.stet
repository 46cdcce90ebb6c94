// What happened on paper is entered later, one runner at a time.
import calls { Edit }
import server/backend { Tx, User }
import ../share/journey { Visit }
import ./access
import ./packs { OpenPack, summary_of, take_off_paper }
import ./printout { NumberedNote, numbered_notes }
import ./state { Delivery, Entered, Pack, State }
import ./tracking { Entrant, entrant }
import ./visits { to_minute }

// A runner's times at the checkpoint, either of which may be blank.
pub data Stay { arrived: Moment? = none, left: Moment? = none }

pub data Tick { note_id: Text, was_read: Bool }

fn stay_of(db: State, checkpoint_id: Str, runner_id: Str) -> Stay {
  times = db.visits.get((runner_id, checkpoint_id))
  Stay { arrived: times?.arrived, left: times?.left }
}

pub data RunnerEntry { runner: Entrant, is_entered: Bool, stay: Stay, notes: List<NumberedNote> }

// `found` is none if nobody has the bib.
pub data EntryPage { pack: OpenPack, found: RunnerEntry? }

export query find(
  user: User,
  db: State,
  checkpoint_id: Text,
  pack_id: Text,
  bib: Int?,
) -> EntryPage {
  claim if succeeds {
    access.works_desk(db, user.id, user.role, checkpoint_id)
      and db.packs.row(checkpoint_id)?.id == pack_id
  }

  caller = access.asking(user)
  pack = summary_of(db, checkpoint_id, access.open_pack(db, caller, checkpoint_id, pack_id))
  number = bib else return EntryPage { pack, found: none }
  found = db.runners.find(it => it.bib, number).map(((id, runner)) => RunnerEntry {
    runner: entrant(id, runner),
    is_entered: db.entered.has((checkpoint_id, id)),
    stay: stay_of(db, checkpoint_id, id),
    notes: numbered_notes(db, caller, checkpoint_id, id),
  })

  EntryPage { pack, found }
}

// `ticks` has one for each of the runner's notes in the pack, oldest first.
export mutation enter(
  edit db: State,
  edit tx: Tx,
  checkpoint_id: Text,
  pack_id: Text,
  runner_id: Text,
  ticks: List<Tick>,
  change: Edit<Stay>,
) -> Stay {
  claim if succeeds {
    (old db).packs.row(checkpoint_id)?.id == pack_id
      and (old db).entered.row((checkpoint_id, runner_id)) is none
      and db.entered.row((checkpoint_id, runner_id)) is not none
  }

  // All of the runner's notes in this pack come off paper, and just those that were read are
  // delivered. No other note is touched.
  claim if succeeds {
    every id: Text {
      if access.is_in_pack(old db, checkpoint_id, runner_id, id) {
        db.on_paper.row(id) is none
          and if ticks.has(Tick { note_id: id, was_read: true }) {
            db.deliveries.row(id)?.checkpoint_id == checkpoint_id
          } else {
            ticks.has(Tick { note_id: id, was_read: false })
              and db.deliveries.row(id) == (old db).deliveries.row(id)
          }
      } else {
        db.on_paper.row(id) == (old db).on_paper.row(id)
          and db.deliveries.row(id) == (old db).deliveries.row(id)
      }
    }
  }

  caller = access.acting(tx)
  pack = access.open_pack(db, caller, checkpoint_id, pack_id)
  name = db.runner(runner_id).name
  if db.entered.has((checkpoint_id, runner_id)) {
    fail calls.invalid("{name} has already been entered for this pack.")
  }

  notes = access.notes_in_pack(db, caller, checkpoint_id, runner_id)
  note_ids = notes.map(((id, _)) => id)
  if ticks.map(tick => tick.note_id) != note_ids {
    fail calls.invalid("{name}'s notes on paper have just changed. Check them, and try again.")
  }

  prove every id: Text {
    note_ids.has(id) == access.is_in_pack(db, checkpoint_id, runner_id, id)
  }

  prove every id: Text {
    note_ids.has(id) == any tick in ticks { tick.note_id == id }
  }

  typed = change.over(stay_of(db, checkpoint_id, runner_id))
  save_stay(edit db, edit tx, checkpoint_id, runner_id, typed)
  if ticks.any(tick => tick.was_read) {
    delivery = delivery_from(db, pack, checkpoint_id, runner_id, tx.user_id)
    distance = db.checkpoint(checkpoint_id).distance
    if notes.any(((_, note)) => (note.hold else distance) > distance) {
      panic("a pack's checkpoint meets the distance of all its notes")
    }

    for done, tick in ticks {
      invariant every id: Text {
        db.deliveries.row(id)
          == if ticks[..done].has(Tick { note_id: id, was_read: true }) {
            some(delivery)
          } else {
            (old db).deliveries.row(id)
          }
      }

      if tick.was_read { db.deliveries.insert(tick.note_id, delivery) }
    }
  }

  take_off_paper(edit db, note_ids)
  db.entered.insert((checkpoint_id, runner_id), Entered {})
  stay_of(db, checkpoint_id, runner_id)
}

fn save_stay(edit db: State, edit tx: Tx, checkpoint_id: Str, runner_id: Str, stay: Stay) {
  arrived = stay.arrived else {
    if stay.left is not none { fail calls.invalid("A departure needs an arrival.") }
    if db.visits.has((runner_id, checkpoint_id)) {
      fail calls.invalid("Their arrival has been recorded, and can only be removed at the desk.")
    }

    return
  }

  (first, last) = (to_minute(arrived), stay.left.map(to_minute))
  if (last else first) < first { fail calls.invalid("They can't leave before they arrive.") }
  visits.save(edit db, edit tx, checkpoint_id, runner_id, Visit { arrived: first, left: last })
}

// How a note that was read from this pack is recorded, going by the times that are saved.
fn delivery_from(
  db: State,
  pack: Pack,
  checkpoint_id: Str,
  runner_id: Str,
  marshal_id: Str,
) -> Delivery {
  times = db.visits.get((runner_id, checkpoint_id))
    else fail calls.invalid("A note can't have been read without an arrival.")
  at = max(times.arrived, pack.made)
  if not db.journey(runner_id).was_at(checkpoint_id, at) {
    fail calls.invalid(
      "They had left before this pack was made, so they can't have heard its notes."
    )
  }

  Delivery { checkpoint_id, marshal_id, at, arrival: times.id }
}
