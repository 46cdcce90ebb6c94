// A checkpoint with no connection takes its notes out on paper, in a pack.
import calls { Seen }
import fields
import server/backend { Staff, Tx, User }
import ./access
import ./account
import ./state { OnPaper, Pack, SheetLine, State }
import ./visits { to_minute }

// `notes` counts those that are still on paper.
pub data OpenPack {
  key id: Text,
  checkpoint_id: Text,
  checkpoint: Text,
  maker: Text,
  made: Moment,
  notes: Int,
}

pub OpenPack is fields.Fields

pub fn summary_of(db: State, checkpoint_id: Str, pack: Pack) -> OpenPack {
  OpenPack {
    id: pack.id,
    checkpoint_id,
    checkpoint: db.checkpoint(checkpoint_id).name,
    maker: account.name_of(db, pack.maker_id),
    made: pack.made,
    notes: db.on_paper.count_by(it => it.checkpoint, checkpoint_id),
  }
}

// Oldest first, since a later pack has a later id.
export query list(_: Staff, db: State) -> List<OpenPack> {
  open =
    db.packs.all().to_list().map(((checkpoint_id, pack)) => summary_of(db, checkpoint_id, pack))
  open.sorted_by(pack => pack.id)
}

// Returns none if the checkpoint has no open pack.
export query at_desk(user: User, db: State, checkpoint_id: Text) -> OpenPack? {
  access.check_desk(db, access.asking(user), checkpoint_id)
  summary_of(db, checkpoint_id, try db.packs.get(checkpoint_id))
}

// Returns the new pack's id.
export mutation make(edit db: State, edit tx: Tx, checkpoint_id: Text) -> Text {
  caller = access.acting(tx)
  access.check_desk(db, caller, checkpoint_id)
  place = db.checkpoint(checkpoint_id)
  if db.packs.has(checkpoint_id) { fail calls.invalid("{place.name} already has an open pack.") }

  note_ids = unread_ids(db, caller, checkpoint_id)
  runner_ids = awaited_ids(db, checkpoint_id)
  id = tx.new_id()
  db.packs.insert(checkpoint_id, Pack { id, maker_id: tx.user_id, made: to_minute(tx.now) })
  for runner_id in runner_ids { db.sheet_lines.put((checkpoint_id, runner_id), SheetLine {}) }
  for index, note_id in note_ids {
    db.on_paper.put(note_id, OnPaper { checkpoint_id, number: index + 1 })
  }

  id
}

// The runners who are at this checkpoint, or are expected.
fn awaited_ids(db: State, checkpoint_id: Str) -> List<Text> {
  db.runners.all().keys().filter(runner_id => {
    journey = db.journey(runner_id)
    journey.stops.any(stop => stop.id == checkpoint_id and journey.remains(stop))
  })
}

// The notes that could be marked at this desk, by bib and then oldest first.
fn unread_ids(db: State, caller: access.Caller, checkpoint_id: Str) -> List<Text> {
  var ids = List<Text>()
  for runner_id in db.runners.all_by(it => it.bib).keys() {
    for (id, _) in access.notes_at_desk(db, caller, checkpoint_id, runner_id) {
      if not db.deliveries.has(id) and not db.on_paper.has(id) { ids.push(id) }
    }
  }

  ids
}

// `seen` is how many notes the marshal was asked about. They come off paper as not read.
export mutation close(
  edit db: State,
  edit tx: Tx,
  checkpoint_id: Text,
  pack_id: Text,
  seen: Seen<Int>,
) {
  _ = access.open_pack(db, access.acting(tx), checkpoint_id, pack_id)
  ids = db.on_paper.all_with_key(it => it.checkpoint, checkpoint_id).keys()
  seen.check_unchanged(
    ids.size,
    message: "The number of notes on paper has just changed, so the pack wasn't closed.",
  )
  for id in ids { db.on_paper.remove(id) }
  _ = db.sheet_lines.remove_range(:under(checkpoint_id))
  _ = db.entered.remove_range(:under(checkpoint_id))
  db.packs.remove(checkpoint_id)
}
