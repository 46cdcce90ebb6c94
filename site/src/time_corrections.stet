// Entering a time late, and putting right one that's wrong.
import calls
import editing { Draft }
import icons { Icon }
import widgets/dialog
import widgets/menus { Menu, MenuItem }
import widgets/toasts
import ../../share/journey { Stop, Visit }
import ../../src/tracking { Entrant }
import ../../src/visits { Answer, Listener, Mark }
import ./layout { Field, SaveOrCancel }

// `marks` are the notes that were marked under the runner's arrival at this stop.
pub view TimeCorrections(stop: Stop, runner: Entrant, marks: List<Mark>) {
  var is_entering = false

  if stop.visit is some(visit) {
    <VisitMenu checkpoint_id={stop.id} runner={runner} visit={visit} marks={marks}/>
  } else {
    <button class="ghost" on.click={@is_entering = true}>
      <Icon name={icons.clock}/>"Enter an earlier arrival"
    </button>
  }
  if @is_entering {
    <LateArrival checkpoint_id={stop.id} runner={runner} on.close={@is_entering = false}/>
  }
}

view VisitMenu(checkpoint_id: Text, runner: Entrant, visit: Visit, marks: List<Mark>) {
  live decision = calls.deciding_on(visit)
  var is_editing = false

  // This doesn't follow `marks`, so an answer can't cover a note that nobody was asked about.
  var asking_about: List<Mark>? = none

  action remove() {
    skip if running

    if not marks.is_empty() {
      @asking_about = marks
      return
    }

    question = "Remove {runner.name}'s arrival?"
    detail = "Do this if it was really someone else."
    if await dialog.confirm(question, detail: detail, accept: "Remove", is_destructive: true) {
      await Server.visits.remove(checkpoint_id, runner.id, @decision.seen)
    }
  }

  fn remove_with(take answer: Answer) {
    await Server.visits.remove(checkpoint_id, runner.id, @decision.seen, answer) catch refusal {
      toasts.show(refusal.message, kind: :error)
    }

    @asking_about = none
  }

  <Menu class="ghost">
    view label() { <Icon name={icons.clock}/> "Fix a mistake" }
    <MenuItem on.click={@is_editing = true}>"Correct the times"</MenuItem>
    <MenuItem on.click={remove()}>"Remove the arrival"</MenuItem>
  </Menu>
  if @asking_about is some(asked) {
    <WhoHeard
      runner={runner}
      count={asked.size}
      on.answer={await remove_with(Answer { marks: asked, listener: value })}
      on.close={@asking_about = none}
    />
  }
  if @is_editing {
    <TimesEditor
      checkpoint_id={checkpoint_id}
      runner={runner}
      visit={visit}
      on.close={@is_editing = false}
    />
  }
}

view WhoHeard(runner: Entrant, count: Int, on.answer: Listener, on.close) {
  live them = if count == 1 { "it" } else { "them" }

  fn send(listener: Listener) { await on.answer(listener) }

  <dialog.Dialog aria-label="Remove the arrival" on.close={on.close()}>
    // An earlier choice mustn't be put back.
    <form data-never-store="" on.submit={await send(form)}>
      <h2>"Remove {runner.name}'s arrival?"</h2>
      <fieldset>
        <legend>
          "{count.with_noun("note was", "notes were")} marked as delivered. Who heard {@them}?"
        </legend>
        <label>
          <input type="radio" name="listener" value="this_runner" required/>
          "{runner.name} heard {@them}"
        </label>
        <label>
          <input type="radio" name="listener" value="someone_else" required/>
          "Someone else heard {@them}"
        </label>
      </fieldset>
      <p class="muted">
        "What {runner.name} heard stays delivered for good. What someone else heard is unread again."
      </p>
      <SaveOrCancel save="Remove" on.cancel={on.close()}/>
    </form>
  </dialog.Dialog>
}

view TimesEditor(checkpoint_id: Text, runner: Entrant, visit: Visit, on.close) {
  var draft = Draft.of(visit)

  <dialog.Dialog aria-label="Correct the times" on.close={on.close()}>
    <form
      edits={edit @draft}
      key={runner.id}
      on.submit={
        await Server.visits.correct(checkpoint_id, runner.id, form)
        on.close()
      }
    >
      <h2>"{runner.name}'s times"</h2>
      <Field label="Arrived" type="datetime-local" value={edit @draft.arrived} required/>
      <Field label="Left" type="datetime-local" value={edit @draft.left}/>
      if @draft.left.value() is not none {
        <p>
          <button type="button" class="link" on.click={@draft.left.set(none)}>
            "They haven't left yet"
          </button>
        </p>
      }
      <SaveOrCancel on.cancel={on.close()}/>
    </form>
  </dialog.Dialog>
}

view LateArrival(checkpoint_id: Text, runner: Entrant, on.close) {
  <dialog.Dialog aria-label="Enter an earlier arrival" on.close={on.close()}>
    <form
      on.submit={
        await Server.visits.arrive(checkpoint_id, runner.id, form)
        on.close()
      }
    >
      <h2>"When did {runner.name} arrive?"</h2>
      <Field label="Arrived" name="at" type="datetime-local" required/>
      <SaveOrCancel on.cancel={on.close()}/>
    </form>
  </dialog.Dialog>
}
