// The rules that every change has to follow, whichever mutation makes it. If one is broken, nothing
// is saved. Those with `proved require` are also proved for every mutation.
part of state

pub State is saved_state.Stored {
  keeps_members = true
  keeps_jobs = true
  staff_role = Role.organizer.rank()

  fn rules(before: State, after: State, edit tx: saved_state.Tx) {
    // A new table won't compile until it's listed here.
    State { names, race, checkpoints, runners, posts, visits, notes, deliveries } = after
    is_organizer = tx.role >= Role.organizer.rank()

    only_own_name = names.all_changes(before.names, (member_id, _, _) => member_id == tx.user_id)
    tx.guard_rule("only an organizer can set someone else's name", only_own_name or is_organizer)

    is_same_course =
      race == before.race and checkpoints.all_changes(before.checkpoints, (_, _, _) => false)
    is_same_race = is_same_course
      and runners.all_changes(before.runners, (_, _, _) => false)
      and posts.all_changes(before.posts, (_, _, _) => false)
    kept_race = tx.keeps_rule("only an organizer sets up the race", is_same_race or is_organizer)
    proved require kept_race

    at_own_desk = visits.all_changes(before.visits, ((_, checkpoint_id), _, _) => {
      access.works_desk(before, tx.user_id, tx.role, checkpoint_id)
    })

    kept_desks = tx.keeps_rule("only those who work a desk record its times", at_own_desk)
    proved require kept_desks

    is_past = visits.all_new_values(
      before.visits,
      times => times.left else times.arrived,
      latest => latest <= tx.now,
    )
    kept_past = tx.keeps_rule("no time is recorded in the future", is_past)
    proved require kept_past

    // Moving the start or a checkpoint can put any runner's times out of order.
    is_in_order = visits.all_changes(
      before.visits,
      ((runner_id, _), _, _) => after.has_times_in_order(runner_id),
    ) and (is_same_course or runners.all().keys().all(id => after.has_times_in_order(id)))
    tx.guard_rule(
      "a runner's times run in the order of the course",
      is_in_order,
      message: "That doesn't fit the times that have already been recorded.",
    )

    only_own_notes = notes.all_old_rows(before.notes, note => note.owner == tx.user_id)
      and notes.all_new_values(before.notes, note => note.owner, id => id == tx.user_id)
    kept_own_notes =
      tx.keeps_rule("only its writer can write, change or take back a note", only_own_notes)
    proved require kept_own_notes

    is_final = deliveries.all_old_rows(before.deliveries, _ => false)
      and notes.all_changes(
        before.notes,
        (id, old_note, _) => old_note is none or not deliveries.has(id),
      )
    kept_final =
      tx.keeps_rule("a note is delivered only once, and never changes afterward", is_final)
    proved require kept_final

    is_met = deliveries.all_changes(before.deliveries, (id, _, new_delivery) => {
      delivery = new_delivery else return true
      stored = before.notes.get(id) else return false
      note = stored.read(private_rows.read_as(stored.owner)) else return false
      journey = before.journey(note.runner_id)
      waiting_stop(journey, note.hold)?.id == delivery.checkpoint_id
        and journey.is_at_checkpoint(delivery.checkpoint_id)
    })

    kept_met =
      tx.keeps_rule("a note is only delivered where it waits, while its runner is there", is_met)
    proved require kept_met

    // This follows from the rule above, but goes by the saved distance and not by the routing.
    is_due = deliveries.all_changes(before.deliveries, (id, _, new_delivery) => {
      delivery = new_delivery else return true
      stored = before.notes.get(id) else return false
      hold = stored.read(private_rows.read_as(stored.owner))?.hold else return true
      before.checkpoints.get(delivery.checkpoint_id) is some(place) and place.distance >= hold
    })

    kept_due = tx.keeps_rule("no note is delivered before its distance", is_due)
    proved require kept_due

    is_signed = deliveries.all_new_values(
      before.deliveries,
      delivery => delivery,
      delivery => {
        delivery.marshal_id == tx.user_id
          and delivery.at == tx.now
          and access.works_desk(before, tx.user_id, tx.role, delivery.checkpoint_id)
      },
    )
    kept_signed =
      tx.keeps_rule("only those who work a desk deliver there, in their own name", is_signed)
    proved require kept_signed
  }

  fn invariants(before: State, after: State, edit checks: saved_state.Checks) {
    State { checkpoints, runners, visits, .. } = after

    visits_refer = visits.all_changes(before.visits, ((runner_id, checkpoint_id), _, times) => {
      times is none or (runners.has(runner_id) and checkpoints.has(checkpoint_id))
    })

    checks.guard_rule("a time is a real runner's, at a real checkpoint", visits_refer)

    runners_stay = runners.all_changes(before.runners, (id, _, runner) => {
      runner is not none or not after.depends_on_runner(id)
    })

    checks.guard_rule("a runner isn't removed while anything depends on them", runners_stay)

    checkpoints_stay = checkpoints.all_changes(before.checkpoints, (id, _, checkpoint) => {
      checkpoint is not none or not after.depends_on_checkpoint(id)
    })

    checks.guard_rule("a checkpoint isn't removed while anything depends on it", checkpoints_stay)
  }
}

fn State.has_times_in_order(self, runner_id: Str) -> Bool {
  var moments = List<Moment>()
  if @race.start is some(start) { moments.push(start) }
  for stop in @journey(runner_id).stops {
    if stop.visit is some(visit) { moments.extend([visit.arrived, visit.latest()]) }
  }

  moments == moments.sorted()
}

pub fn State.depends_on_runner(self, id: Str) -> Bool {
  @visits.count_under(id) > 0 or @notes.count_by(it => it.runner, id) > 0
}

pub fn State.depends_on_checkpoint(self, id: Str) -> Bool {
  @visits.count_by(it => it.checkpoint, id) > 0 or @deliveries.count_by(it => it.checkpoint, id) > 0
}
