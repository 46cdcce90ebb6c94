// The rules that every change has to follow, whichever mutation makes it. If one is broken, nothing
// is saved. Those with `proved require` are also proved for every mutation. That line never runs,
// so the check that it names has to be a line of its own.
part of state

pub State is saved_state.Stored {
  keeps_members = true
  keeps_jobs = true
  staff_role = Role.organizer.rank()

  fn rules(before: State, after: State, edit tx: saved_state.Tx) {
    // A new table won't compile until it's listed here, as a reminder to give it a rule.
    State {
      names,
      race: _,
      checkpoints: _,
      runners: _,
      posts: _,
      visits: _,
      notes: _,
      deliveries: _,
      misreadings: _,
      removals,
      packs: _,
      sheet_lines: _,
      entered: _,
      on_paper: _,
    } = after

    change = Change { before, after, user_id: tx.user_id, rank: tx.role, now: tx.now }
    is_organizer = tx.role >= Role.organizer.rank()

    only_own_name = names.all_changes(before.names, (member_id, _, _) => member_id == tx.user_id)
    tx.guard_rule("only an organizer can set someone else's name", only_own_name or is_organizer)

    // ## The race and its times

    race_set_up_by_organizer =
      tx.keeps_rule("only an organizer sets up the race", change.keeps_race() or is_organizer)
    proved require race_set_up_by_organizer

    times_from_own_desk =
      tx.keeps_rule("only those who work a desk record its times", change.times_own_desk())
    proved require times_from_own_desk

    no_future_times = tx.keeps_rule("no time is recorded in the future", change.records_only_past())
    proved require no_future_times

    withdrawn_only_entered = tx.keeps_rule(
      "a runner who has withdrawn can only arrive by a pack's entry",
      change.spares_withdrawn(),
    )
    proved require withdrawn_only_entered

    arrival_ids_fixed = tx.keeps_rule("an arrival keeps its id", change.keeps_arrival_ids())
    proved require arrival_ids_fixed

    removals_recorded =
      tx.keeps_rule("no arrival is removed without a record", change.lists_removals())
    proved require removals_recorded

    removal_records_fixed = tx.keeps_rule(
      "nobody changes or erases a removal's record",
      removals.all_old_rows(before.removals, _ => false),
    )
    proved require removal_records_fixed

    // ## Notes and their deliveries

    notes_touched_by_writer = tx.keeps_rule(
      "only its writer can touch a note, unless an organizer deletes a disabled account's",
      change.touches_only_notes_it_may(tx.members),
    )
    proved require notes_touched_by_writer

    revisions_raised =
      tx.keeps_rule("a note that's changed or moved gets a higher revision", change.revises_notes())
    proved require revisions_raised

    notes_within_allowance = tx.keeps_rule(
      "only an organizer can add notes without limit",
      change.stays_within_allowance() or is_organizer,
    )
    proved require notes_within_allowance

    deliveries_stand = tx.keeps_rule(
      "a delivery stands, unless it goes with its arrival as read to the wrong runner",
      change.keeps_deliveries(),
    )
    proved require deliveries_stand

    delivered_notes_fixed =
      tx.keeps_rule("a delivered note doesn't change", change.keeps_delivered_notes())
    proved require delivered_notes_fixed

    misreadings_true = tx.keeps_rule(
      "a misreading comes from an undone delivery, and lasts as long as its note",
      change.keeps_misreadings(),
    )
    proved require misreadings_true

    delivered_in_person = tx.keeps_rule(
      "a note that isn't on paper is only delivered where it waits, to a runner who's there",
      change.delivers_in_person(),
    )
    proved require delivered_in_person

    delivered_when_due =
      tx.keeps_rule("no note is delivered before its distance", change.delivers_when_due())
    proved require delivered_when_due

    deliveries_signed = tx.keeps_rule(
      "only those who work a desk deliver there, in their own name",
      change.signs_deliveries(),
    )
    proved require deliveries_signed

    // ## Paper

    packs_from_own_desk = tx.keeps_rule(
      "only those who work a desk make or close its pack, which never changes",
      change.keeps_packs(),
    )
    proved require packs_from_own_desk

    time_sheets_follow_packs =
      tx.keeps_rule("a time sheet comes and goes with its pack", change.keeps_time_sheets())
    proved require time_sheets_follow_packs

    packed_checkpoints_fixed = tx.keeps_rule(
      "a checkpoint with an open pack isn't moved or removed",
      change.keeps_packs_in_place(),
    )
    proved require packed_checkpoints_fixed

    paper_follows_packs = tx.keeps_rule(
      "a note only goes on paper in a new pack where it waits, until it's entered, closed or deleted",
      change.keeps_notes_on_paper(),
    )
    proved require paper_follows_packs

    printed_words_fixed = tx.keeps_rule(
      "a note on paper doesn't change, and only goes if its writer is disabled",
      change.keeps_printed_words(tx.members),
    )
    proved require printed_words_fixed

    runners_entered_once = tx.keeps_rule(
      "a runner is entered once for each open pack, by someone who works its desk",
      change.enters_each_runner_once(),
    )
    proved require runners_entered_once

    paper_delivered_by_entry = tx.keeps_rule(
      "a note on paper is only delivered by its pack's entry, at a time when its runner was there",
      change.delivers_paper_by_entry(),
    )
    proved require paper_delivered_by_entry
  }

  // These are in invariants.stet.
  fn invariants(before: State, after: State, edit checks: saved_state.Checks) {
    new_rows_sound =
      checks.keeps_rule("a new row refers to rows that exist", adds_sound_rows(before, after))
    proved require new_rows_sound

    removed_rows_spare = checks.keeps_rule(
      "nothing is removed while anything depends on it",
      removes_spare_rows(before, after),
    )
    proved require removed_rows_spare

    paper_sound = checks.keeps_rule(
      "a note on paper is undelivered, in an open pack whose checkpoint meets its distance",
      keeps_paper_sound(before, after),
    )
    proved require paper_sound

    is_ordered = keeps_times_in_order(before, after)
    checks.guard_rule(
      "a runner's times run in the order of the course",
      is_ordered,
      message: out_of_order,
    )

    // At a start, `before`'s tables have a size of 0, and these tell its proof that they're empty.
    prove every key: (Text, Text) { before.visits.row(key) is none or before.visits.size() > 0 }
    prove every key: (Text, Text) { before.posts.row(key) is none or before.posts.size() > 0 }
    prove every id: Text { before.notes.row(id) is none or before.notes.size() > 0 }
    prove every id: Text {
      before.deliveries.row(id) is none or before.deliveries.size() > 0
    }

    prove every id: Text { before.packs.row(id) is none or before.packs.size() > 0 }
    prove every id: Text {
      before.on_paper.row(id) is none or before.on_paper.size() > 0
    }

    // The guards look only at the rows that changed, and these prove that that's enough. A proof
    // can't see that `have_passed` covers `is_ordered`, which the last guard is given.
    proved require if before.is_whole() and checks.have_passed() { after.is_whole() }
    proved require if before.has_sound_paper() and checks.have_passed() { after.has_sound_paper() }

    proved require if before.is_whole()
        and before.is_in_order()
        and checks.have_passed()
        and is_ordered {
      after.is_in_order()
    }
  }
}

pub const out_of_order = "That doesn't fit the times that have already been recorded."

// One transaction, and who made it.
type Change { before: read State, after: read State, user_id: Text, rank: Int, now: Moment }

fn Change.works_desk(self, checkpoint_id: Str) -> Bool {
  access.works_desk(@before, @user_id, @rank, checkpoint_id)
}

// The rules and the invariants open a note with this, whoever wrote it. They check the code, so
// they don't share access.stet's way in, and `State.note` is apart from both, since it checks them.
fn opened(stored: Private<Note>) -> read Note? {
  from stored
  claim result == stored.read(private_rows.read_as(stored.owner))

  stored.read(private_rows.read_as(stored.owner))
}

// ## The race and its times

fn Change.keeps_race(self) -> Bool {
  @after.race == @before.race
    and @after.checkpoints.all_changes(@before.checkpoints, (_, _, _) => false)
    and @after.runners.all_changes(@before.runners, (_, _, _) => false)
    and @after.posts.all_changes(@before.posts, (_, _, _) => false)
}

fn Change.times_own_desk(self) -> Bool {
  @after.visits.all_changes(
    @before.visits,
    ((_, checkpoint_id), _, _) => @works_desk(checkpoint_id),
  )
}

fn Change.records_only_past(self) -> Bool {
  @after.visits.all_new_values(
    @before.visits,
    times => times.left else times.arrived,
    latest => latest <= @now,
  )
}

fn Change.spares_withdrawn(self) -> Bool {
  @after.visits.all_changes(@before.visits, ((runner_id, checkpoint_id), old_times, _) => {
    old_times is not none
      or @after.runners.get(runner_id)?.is_withdrawn != true
      or @enters(checkpoint_id, runner_id)
  })
}

fn Change.keeps_arrival_ids(self) -> Bool {
  @after.visits.all_changes(@before.visits, (_, old_times, new_times) => {
    old_times is none or new_times is none or old_times?.id == new_times?.id
  })
}

fn Change.lists_removals(self) -> Bool {
  @after.visits.all_changes(@before.visits, ((runner_id, checkpoint_id), _, times) => {
    times is not none or @adds_removal_for(runner_id, checkpoint_id)
  })
}

fn Change.adds_removal_for(self, runner_id: Str, checkpoint_id: Str) -> Bool {
  is_missing = @after.removals.all_changes(@before.removals, (_, _, row) => {
    removal = row else return true
    removal.runner_id != runner_id
      or removal.checkpoint_id != checkpoint_id
      or removal.remover_id != @user_id
      or removal.at != @now
  })

  not is_missing
}

// ## Notes and their deliveries

fn Change.touches_only_notes_it_may(self, accounts: members.Members) -> Bool {
  @after.notes.all_changes(@before.notes, (_, old_note, new_note) => {
    writer_id = old_note?.owner else return true
    if writer_id == @user_id { return true }
    new_note is none
      and @rank >= Role.organizer.rank()
      and accounts.get(writer_id)?.disabled == true
  }) and @after.notes.all_new_values(@before.notes, note => note.owner, id => id == @user_id)
}

fn Change.revises_notes(self) -> Bool {
  @after.notes.all_changes(@before.notes, (_, old_row, new_row) => {
    (some(old_note), some(new_note)) = (old_row, new_row) else return true
    earlier = opened(old_note) else return false
    later = opened(new_note) else return false
    later == earlier or later.revision > earlier.revision
  })
}

// Someone who's over the limit, such as a former organizer, can still change a note or take it
// back.
fn Change.stays_within_allowance(self) -> Bool {
  @after.notes.all_new_values(
    @before.notes,
    note => note.owner,
    writer_id => @after.notes.count_by(it => it.writer, writer_id) <= max_notes_in_all,
  )
}

fn Change.keeps_deliveries(self) -> Bool {
  @after.deliveries.all_changes(@before.deliveries, (id, old_delivery, new_delivery) => {
    delivery = old_delivery else return true
    stored = @before.notes.get(id) else return false
    note = opened(stored) else return false
    new_delivery is none
      and @before.visits.get((note.runner_id, delivery.checkpoint_id)) is some(times)
      and delivery.is_under(times.id)
      and not @after.visits.has((note.runner_id, delivery.checkpoint_id))
      and @after.misreadings.has(id)
  })
}

fn Change.keeps_delivered_notes(self) -> Bool {
  @after.notes.all_changes(@before.notes, (id, old_note, _) => {
    old_note is none or not (@before.deliveries.has(id) or @after.deliveries.has(id))
  })
}

fn Change.keeps_misreadings(self) -> Bool {
  @after.misreadings.all_changes(@before.misreadings, (id, _, misreading) => {
    if misreading is none { return not @after.notes.has(id) }
    @before.deliveries.has(id) and not @after.deliveries.has(id)
  })
}

fn Change.delivers_in_person(self) -> Bool {
  @all_deliveries((id, note, delivery) => {
    if @before.on_paper.has(id) { return true }
    journey = @before.journey(note.runner_id)
    waiting_stop(journey, note.hold)?.id == delivery.checkpoint_id
      and journey.is_at_checkpoint(delivery.checkpoint_id)
      and delivery.at == @now
  })
}

// This follows from the other rules, but goes by the saved distance and not by the routing.
fn Change.delivers_when_due(self) -> Bool {
  @all_deliveries((_, note, delivery) => {
    hold = note.hold else return true
    @before.checkpoints.get(delivery.checkpoint_id) is some(place) and place.distance >= hold
  })
}

fn Change.signs_deliveries(self) -> Bool {
  @after.deliveries.all_new_values(
    @before.deliveries,
    delivery => delivery,
    delivery => delivery.marshal_id == @user_id and @works_desk(delivery.checkpoint_id),
  )
}

// Tests each note that this change delivers, with its id and its delivery.
fn Change.all_deliveries(self, is_right: fn(Str, Note, Delivery) -> Bool) -> Bool {
  @after.deliveries.all_changes(@before.deliveries, (id, _, new_delivery) => {
    delivery = new_delivery else return true
    stored = @before.notes.get(id) else return false
    note = opened(stored) else return false
    is_right(id, note, delivery)
  })
}

// ## Paper

fn Change.keeps_packs(self) -> Bool {
  @after.packs.all_changes(@before.packs, (checkpoint_id, old_pack, new_pack) => {
    if not @works_desk(checkpoint_id) { return false }
    pack = new_pack else return true
    old_pack is none and pack.maker_id == @user_id and pack.made == @now.round_down(1m)
  })
}

fn Change.keeps_time_sheets(self) -> Bool {
  @after.sheet_lines.all_changes(@before.sheet_lines, ((checkpoint_id, _), _, line) => {
    if line is none { return not @after.packs.has(checkpoint_id) }
    @after.packs.has(checkpoint_id) and not @before.packs.has(checkpoint_id)
  })
}

fn Change.keeps_notes_on_paper(self) -> Bool {
  @after.on_paper.all_changes(@before.on_paper, (id, old_paper, new_paper) => {
    is_closed = old_paper is some(paper) and not @after.packs.has(paper.checkpoint_id)
    if new_paper is none and (is_closed or not @after.notes.has(id)) { return true }
    stored = @before.notes.get(id) else return false
    note = opened(stored) else return false
    match (old_paper, new_paper) {
      (none, some(paper)) => not @before.packs.has(paper.checkpoint_id)
        and @after.packs.has(paper.checkpoint_id)
        and not @after.deliveries.has(id)
        and waiting_stop(@before.journey(note.runner_id), note.hold)?.id == paper.checkpoint_id
      (some(paper), none) => @enters(paper.checkpoint_id, note.runner_id)
      else => false
    }
  })
}

fn Change.keeps_printed_words(self, accounts: members.Members) -> Bool {
  @after.notes.all_changes(@before.notes, (id, old_note, new_note) => {
    writer_id = old_note?.owner else return true
    if not (@before.on_paper.has(id) or @after.on_paper.has(id)) { return true }
    new_note is none and accounts.get(writer_id)?.disabled == true
  })
}

fn Change.keeps_packs_in_place(self) -> Bool {
  @after.checkpoints.all_changes(@before.checkpoints, (id, old_place, new_place) => {
    old_place?.distance == new_place?.distance
      or not (@before.packs.has(id) or @after.packs.has(id))
  })
}

// Whether this change enters a runner in a checkpoint's pack.
fn Change.enters(self, checkpoint_id: Str, runner_id: Str) -> Bool {
  @after.entered.has((checkpoint_id, runner_id))
    and not @before.entered.has((checkpoint_id, runner_id))
}

fn Change.enters_each_runner_once(self) -> Bool {
  @after.entered.all_changes(@before.entered, ((checkpoint_id, _), _, entered) => {
    if entered is none { return not @after.packs.has(checkpoint_id) }
    @before.packs.has(checkpoint_id)
      and @after.packs.has(checkpoint_id)
      and @works_desk(checkpoint_id)
  })
}

fn Change.delivers_paper_by_entry(self) -> Bool {
  @all_deliveries((id, note, delivery) => {
    checkpoint_id = @before.on_paper.get(id)?.checkpoint_id else return true
    pack = @before.packs.get(checkpoint_id) else return false
    times = @after.visits.get((note.runner_id, checkpoint_id)) else return false
    @enters(checkpoint_id, note.runner_id)
      and not @after.on_paper.has(id)
      and delivery.checkpoint_id == checkpoint_id
      and delivery.arrival == times.id
      and delivery.at == max(times.arrived, pack.made)
      and @after.journey(note.runner_id).was_at(checkpoint_id, delivery.at)
  })
}
