// The arrivals that have been removed, which only organizers see.
import fields
import server/backend { Staff, Tx }
import ./account
import ./state { Removal, State }

pub data ListedRemoval {
  key id: Text,
  runner: Text,
  bib: Int,
  checkpoint: Text,
  remover: Text,
  at: Moment,
  unread_again: Int,
}

pub ListedRemoval is fields.Fields

// Newest first.
export query list(_: Staff, db: State) -> List<ListedRemoval> {
  // Every removal is sent as it was saved, whatever has become of its runner and its checkpoint.
  claim succeeds and every id: Text {
    if db.removals.row(id) is some(saved) {
      any shown in result {
        (shown.id, shown.runner, shown.checkpoint) == (id, saved.runner, saved.checkpoint)
          and (shown.remover, shown.at) == (saved.remover, saved.at)
          and shown.unread_again == saved.unread_again
      }
    }
  }

  db.removals.all().reversed().to_list().map(((id, saved)) => {
    Removal { runner, bib, checkpoint, remover, at, unread_again, .. } = saved
    ListedRemoval { id, runner, bib, checkpoint, remover, at, unread_again }
  })
}

pub fn record(edit db: State, edit tx: Tx, checkpoint_id: Str, runner_id: Str, unread_again: Int) {
  runner = db.runner(runner_id)
  db.removals.insert(tx.new_id(), Removal {
    runner_id,
    runner: runner.name,
    bib: runner.bib,
    checkpoint_id,
    checkpoint: db.checkpoint(checkpoint_id).name,
    remover_id: tx.user_id,
    remover: account.name_of(db, tx.user_id),
    at: tx.now,
    unread_again,
  })
}
