// What a marshal does to a runner, from whichever screen.
import widgets/dialog
import widgets/toasts
import ../../src/tracking { Entrant }
import ../../src/visits

pub fn record_arrival(checkpoint_id: Text, runner: Entrant) {
  await Server.visits.arrive(checkpoint_id, runner.id)
  toasts.show("{runner.name} has arrived.", kind: :success)
}

// Returns false if the marshal thinks better of it.
pub fn record_departure(checkpoint_id: Text, runner: Entrant, unread: Int) -> Bool {
  if unread > 0 and not await confirm_leaving("Has {runner.name} left?", unread) { return false }
  await Server.visits.leave(checkpoint_id, [runner.id])
  toasts.show("{runner.name} has left.")
  true
}

// For the morning at a camp. It covers only those who were on the screen when the marshal was
// asked.
pub fn record_mass_start(checkpoint_id: Text, runner_ids: List<Text>, unread: Int) {
  if await confirm_leaving("Have all {runner_ids.size} runners left?", unread) {
    await Server.visits.leave(checkpoint_id, runner_ids)
  }
}

fn confirm_leaving(question: Str, unread: Int) -> Bool {
  missed = unread.with_noun("unread note", "unread notes")
  detail: Text = if unread == 0 {
    "No unread notes are waiting for them here."
  } else {
    "{missed} will move on to the next checkpoint, or be returned if there's none."
  }

  await dialog.confirm(question, detail: detail, accept: "Yes, they've left")
}
