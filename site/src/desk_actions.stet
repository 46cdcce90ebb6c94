// What a marshal does to a runner, from whichever screen.
import widgets/dialog
import widgets/toasts
import ../../src/tracking { Entrant }
import ../../src/visits

pub fn record_arrival(checkpoint_id: Text, runner: Entrant) {
  await Server.visits.arrive(checkpoint_id, runner.id)
  toasts.show("{runner.name} has arrived.", kind: :success)
}

pub fn record_departure(checkpoint_id: Text, runner: Entrant, unread: Int) {
  if unread > 0 {
    question = "Has {runner.name} left?"
    if not await dialog.confirm(
      question,
      detail: what_is_missed(unread),
      accept: "Yes, they've left",
    ) {
      return
    }
  }

  await Server.visits.leave(checkpoint_id, [runner.id])
  toasts.show("{runner.name} has left.")
}

// For the morning at a camp. It covers only those who were on the screen when the marshal was
// asked.
pub fn record_mass_start(checkpoint_id: Text, runner_ids: List<Text>, unread: Int) {
  question = "Have all {runner_ids.size} runners left?"
  if await dialog.confirm(question, detail: what_is_missed(unread), accept: "Yes, they've left") {
    await Server.visits.leave(checkpoint_id, runner_ids)
  }
}

fn what_is_missed(unread: Int) -> Text {
  if unread == 0 { return "No notes are waiting for them here." }
  "{unread.with_noun("unread note", "unread notes")} will move on to the next checkpoint, or be returned if there's none."
}
