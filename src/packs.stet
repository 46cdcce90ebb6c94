// A checkpoint with no connection takes its notes out on paper, in a pack.
import calls { Seen }
import fields
import server/backend { Staff, Tx, User }
import ./access
import ./account
import ./state { OnPaper, Pack, SheetLine, State }
import ./visits { to_minute }

// `notes` counts those that are still on paper.
pub data OpenPack {
  key id: Text,
  checkpoint_id: Text,
  checkpoint: Text,
  maker: Text,
  made: Moment,
  notes: Int,
}

pub OpenPack is fields.Fields

pub fn summary_of(db: State, checkpoint_id: Str, pack: Pack) -> OpenPack {
  OpenPack {
    id: pack.id,
    checkpoint_id,
    checkpoint: db.checkpoint(checkpoint_id).name,
    maker: account.name_of(db, pack.maker_id),
    made: pack.made,
    notes: db.on_paper.count_by(it => it.checkpoint, checkpoint_id),
  }
}

// Oldest first, since a later pack has a later id.
export query list(_: Staff, db: State) -> List<OpenPack> {
  open =
    db.packs.all().to_list().map(((checkpoint_id, pack)) => summary_of(db, checkpoint_id, pack))
  open.sorted_by(pack => pack.id)
}

// Returns none if the checkpoint has no open pack.
export query at_desk(user: User, db: State, checkpoint_id: Text) -> OpenPack? {
  claim if succeeds { access.works_desk(db, user.id, user.role, checkpoint_id) }

  access.check_desk(db, access.asking(user), checkpoint_id)
  summary_of(db, checkpoint_id, try db.packs.get(checkpoint_id))
}

// Returns the new pack's id.
export mutation make(edit db: State, edit tx: Tx, checkpoint_id: Text) -> Text {
  claim succeeds
    == (access.works_desk(old db, tx.user_id, tx.role, checkpoint_id)
      and (old db).checkpoints.row(checkpoint_id) is not none
      and (old db).packs.row(checkpoint_id) is none)

  // It takes every note that's unread here, and leaves any other as it was.
  claim if succeeds {
    db.packs.row(checkpoint_id)?.id == result and every id: Text {
      if is_unread_at(old db, checkpoint_id, id) {
        db.on_paper.row(id)?.checkpoint_id == checkpoint_id
      } else {
        db.on_paper.row(id) == (old db).on_paper.row(id)
      }
    }
  }

  access.check_desk(db, access.acting(tx), checkpoint_id)
  place = db.checkpoint(checkpoint_id)
  if db.packs.has(checkpoint_id) { fail calls.invalid("{place.name} already has an open pack.") }

  note_ids = unread_ids(db, tx, checkpoint_id)
  runner_ids = awaited_ids(db, checkpoint_id)
  id = tx.new_id()
  db.packs.insert(checkpoint_id, Pack { id, maker_id: tx.user_id, made: to_minute(tx.now) })
  for runner_id in runner_ids { db.sheet_lines.put((checkpoint_id, runner_id), SheetLine {}) }
  for index, note_id in note_ids {
    invariant every other: Text {
      if note_ids[..index].has(other) {
        db.on_paper.row(other)?.checkpoint_id == checkpoint_id
      } else {
        db.on_paper.row(other) == (old db).on_paper.row(other)
      }
    }

    db.on_paper.put(note_id, OnPaper { checkpoint_id, number: index + 1 })
  }

  id
}

// The runners who are at this checkpoint, or are expected.
fn awaited_ids(db: State, checkpoint_id: Str) -> List<Text> {
  db.runners.all().keys().filter(runner_id => {
    journey = db.journey(runner_id)
    journey.stops.any(stop => stop.id == checkpoint_id and journey.remains(stop))
  })
}

// The notes that could be marked at this desk, by bib and then oldest first.
fn unread_ids(db: State, tx: Tx, checkpoint_id: Str) -> List<Text> {
  claim if access.works_desk(db, tx.user_id, tx.role, checkpoint_id) { succeeds }
  claim if succeeds {
    every id: Text { result.has(id) == is_unread_at(db, checkpoint_id, id) }
  }

  caller = access.acting(tx)
  var ids = List<Text>()
  runner_ids = db.runners.all_by(it => it.bib).keys()
  for done, runner_id in runner_ids {
    invariant every id: Text {
      ids.has(id)
        == (is_unread_at(db, checkpoint_id, id)
          and db.note(id) is some(note)
          and runner_ids[..done].has(note.runner_id))
    }

    at_desk = access.notes_at_desk(db, caller, checkpoint_id, runner_id).map(((id, _)) => id)
    ids.append(at_desk.filter(id => not db.deliveries.has(id) and not db.on_paper.has(id)))
  }

  ids
}

spec fn is_unread_at(db: State, checkpoint_id: Str, id: Str) -> Bool {
  db.note(id) is some(note)
    and db.runners.row(note.runner_id) is not none
    and access.is_at_desk(db, checkpoint_id, note.runner_id, id)
    and db.deliveries.row(id) is none
    and db.on_paper.row(id) is none
}

// `seen` is how many notes the marshal was asked about. They come off paper as not read.
export mutation close(
  edit db: State,
  edit tx: Tx,
  checkpoint_id: Text,
  pack_id: Text,
  seen: Seen<Int>,
) {
  // So a pack that's lost can always be closed.
  claim succeeds
    == (access.works_desk(old db, tx.user_id, tx.role, checkpoint_id)
      and (old db).packs.row(checkpoint_id)?.id == pack_id
      and seen.value == (old db).on_paper.rows_with(it => it.checkpoint, checkpoint_id).size())

  // All of its notes come off paper and no others do, and none is delivered.
  claim if succeeds {
    db.packs.row(checkpoint_id) is none and every id: Text {
      spec was = (old db).on_paper.row(id)
      db.on_paper.row(id) == (if was?.checkpoint_id == checkpoint_id { none } else { was })
        and db.deliveries.row(id) == (old db).deliveries.row(id)
    }
  }

  _ = access.open_pack(db, access.acting(tx), checkpoint_id, pack_id)
  ids = db.on_paper.all_with_key(it => it.checkpoint, checkpoint_id).keys()
  seen.check_unchanged(
    ids.size,
    message: "The number of notes on paper has just changed, so the pack wasn't closed.",
  )
  prove every id: Text {
    ids.has(id) == (db.on_paper.row(id)?.checkpoint_id == checkpoint_id)
  }

  take_off_paper(edit db, ids)
  _ = db.sheet_lines.remove_range(:under(checkpoint_id))
  _ = db.entered.remove_range(:under(checkpoint_id))
  db.packs.remove(checkpoint_id)
}

pub fn take_off_paper(edit db: State, note_ids: [Text]) {
  for done, id in note_ids {
    invariant every other: Text {
      db.on_paper.row(other)
        == if note_ids[..done].has(other) { none } else { (old db).on_paper.row(other) }
    }

    db.on_paper.remove(id)
  }
}
