// What's true of all the saved rows. `State.invariants` tests it after every change, and at the
// start of a new release. Each spec function says what's meant, and the rest test the changed rows.
part of state

// ## Rows that refer to others

pub spec fn State.is_whole(self) -> Bool {
  @has_sound_times()
    and @has_sound_notes()
    and @has_sound_deliveries()
    and @has_sound_posts()
    and @has_sound_packs()
}

pub proof fn new_state_is_sound() {
  claim State {}.is_whole() and State {}.is_in_order() and State {}.has_sound_paper()
}

spec fn State.has_sound_times(self) -> Bool {
  every key: (Text, Text) {
    if @visits.row(key) is not none {
      @runners.row(key.0) is not none and @checkpoints.row(key.1) is not none
    }
  }
}

spec fn State.has_sound_notes(self) -> Bool {
  every id: Text {
    if @note(id) is some(note) { @runners.row(note.runner_id) is not none }
  }
}

spec fn State.has_sound_deliveries(self) -> Bool {
  every id: Text {
    if @deliveries.row(id) is some(delivery) {
      @notes.row(id) is not none and @checkpoints.row(delivery.checkpoint_id) is not none
    }
  }
}

spec fn State.has_sound_posts(self) -> Bool {
  every key: (Text, Text) {
    if @posts.row(key) is not none { @checkpoints.row(key.0) is not none }
  }
}

spec fn State.has_sound_packs(self) -> Bool {
  every id: Text {
    if @packs.row(id) is not none { @checkpoints.row(id) is not none }
  }
}

fn adds_sound_rows(before: State, after: State) -> Bool {
  State { checkpoints, runners, posts, visits, notes, deliveries, packs, .. } = after
  visits.all_changes(before.visits, ((runner_id, checkpoint_id), old_times, _) => {
    old_times is not none or (runners.has(runner_id) and checkpoints.has(checkpoint_id))
  })
    and notes.all_changes(before.notes, (_, old_row, row) => {
      stored = row else return true
      note = opened(stored) else return false
      if runners.has(note.runner_id) { return true }
      earlier = old_row else return false
      opened(earlier)?.runner_id == note.runner_id
    })
    and deliveries.all_changes(before.deliveries, (id, _, row) => row is none or notes.has(id))
    and deliveries.all_new_values(
      before.deliveries,
      it => it.checkpoint_id,
      id => checkpoints.has(id),
    )
    and posts.all_changes(before.posts, (key, _, row) => row is none or checkpoints.has(key.0))
    and packs.all_changes(before.packs, (id, _, row) => row is none or checkpoints.has(id))
}

fn removes_spare_rows(before: State, after: State) -> Bool {
  State { checkpoints, runners, posts, notes, deliveries, packs, .. } = after
  runners.all_changes(
    before.runners,
    (id, _, runner) => runner is not none or not after.depends_on_runner(id),
  )
    and checkpoints.all_changes(before.checkpoints, (id, _, checkpoint) => {
      checkpoint is not none
        or (not after.depends_on_checkpoint(id)
          and posts.count_under(id) == 0
          and not packs.has(id))
    })
    and notes.all_changes(before.notes, (id, _, note) => note is not none or not deliveries.has(id))
}

pub fn State.depends_on_runner(self, id: Str) -> Bool {
  claim if not result {
    (every checkpoint_id: Text { @visits.row((id, checkpoint_id)) is none })
      and every note_id: Text { @note(note_id)?.runner_id != id }
  }

  @visits.count_under(id) > 0 or @notes.count_by(it => it.runner, id) > 0
}

pub fn State.depends_on_checkpoint(self, id: Str) -> Bool {
  claim if not result {
    (every runner_id: Text { @visits.row((runner_id, id)) is none })
      and every note_id: Text { @deliveries.row(note_id)?.checkpoint_id != id }
  }

  @visits.count_by(it => it.checkpoint, id) > 0 or @deliveries.count_by(it => it.checkpoint, id) > 0
}

// ## Notes on paper

// A note on paper is undelivered, and is in an open pack whose checkpoint meets its distance.
spec fn State.has_sound_paper(self) -> Bool {
  every id: Text {
    if @on_paper.row(id) is some(paper) {
      @note(id) is some(note)
        and @deliveries.row(id) is none
        and @packs.row(paper.checkpoint_id) is not none
        and @checkpoints.row(paper.checkpoint_id) is some(place)
        and (note.hold else place.distance) <= place.distance
    }
  }
}

fn keeps_paper_sound(before: State, after: State) -> Bool {
  State { checkpoints, notes, deliveries, packs, on_paper, .. } = after
  on_paper.all_changes(before.on_paper, (id, _, _) => after.is_sound_if_on_paper(id))
    and notes.all_changes(
      before.notes,
      (id, old_note, _) => old_note is none or after.is_sound_if_on_paper(id),
    )
    and deliveries.all_changes(
      before.deliveries,
      (id, _, row) => row is none or not on_paper.has(id),
    )
    and packs.all_changes(
      before.packs,
      (id, _, pack) => pack is not none or on_paper.count_by(it => it.checkpoint, id) == 0,
    )
    and checkpoints.all_changes(before.checkpoints, (id, old_place, place) => {
      old_place is none or old_place?.distance == place?.distance or not packs.has(id)
    })
}

fn State.is_sound_if_on_paper(self, note_id: Str) -> Bool {
  paper = @on_paper.get(note_id) else return true
  stored = @notes.get(note_id) else return false
  note = opened(stored) else return false
  place = @checkpoints.get(paper.checkpoint_id) else return false
  @packs.has(paper.checkpoint_id)
    and not @deliveries.has(note_id)
    and (note.hold else place.distance) <= place.distance
}

// ## The order of a runner's times

spec fn State.is_in_order(self) -> Bool {
  every runner_id: Text { @runs_in_order(runner_id) }
}

// They reach no checkpoint before the start, or before they were last seen at a nearer one.
spec fn State.runs_in_order(self, runner_id: Str) -> Bool {
  every id: Text {
    if @visits.row((runner_id, id)) is some(times) and @checkpoints.row(id) is some(place) {
      (@race.start else times.arrived) <= times.arrived and every other_id: Text {
        if @visits.row((runner_id, other_id)) is some(earlier)
            and @checkpoints.row(other_id) is some(nearer)
            and nearer.distance < place.distance {
          (earlier.left else earlier.arrived) <= times.arrived
        }
      }
    }
  }
}

// Moving the start or a checkpoint can put any runner's times out of order.
fn keeps_times_in_order(before: State, after: State) -> Bool {
  stays_put = after.race.start == before.race.start
    and after.checkpoints.all_new_values(before.checkpoints, it => it.distance, _ => false)
  if not stays_put { return after.has_all_times_in_order() }
  after.visits.all_changes(before.visits, ((id, _), _, _) => after.has_times_in_order(id))
}

fn State.has_all_times_in_order(self) -> Bool {
  claim if @has_sound_times() { result == @is_in_order() }

  @runners.all().keys().all(id => @has_times_in_order(id))
}

fn State.has_times_in_order(self, runner_id: Str) -> Bool {
  claim result == @runs_in_order(runner_id)

  @journey(runner_id).is_in_order(@race.start)
}
