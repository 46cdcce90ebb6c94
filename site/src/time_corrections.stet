// Entering a time late, and putting right one that's wrong.
import calls
import editing { Draft }
import icons { Icon }
import widgets/dialog
import widgets/menus { Menu, MenuItem }
import ../../share/journey { Stop, Visit }
import ../../src/tracking { Entrant }
import ../../src/visits
import ./layout { Field, SaveOrCancel }

pub view TimeCorrections(stop: Stop, runner: Entrant) {
  var is_entering = false

  if stop.visit is some(visit) {
    <VisitMenu checkpoint_id={stop.id} runner={runner} visit={visit}/>
  } else {
    <button class="ghost" on.click={@is_entering = true}>
      <Icon name={icons.clock}/>"Enter an earlier arrival"
    </button>
  }
  if @is_entering {
    <LateArrival checkpoint_id={stop.id} runner={runner} on.close={@is_entering = false}/>
  }
}

view VisitMenu(checkpoint_id: Text, runner: Entrant, visit: Visit) {
  live decision = calls.deciding_on(visit)
  var is_editing = false

  action remove() {
    skip if running

    question = "Remove {runner.name}'s arrival?"
    detail = "Do this if it was really someone else. Notes that were delivered stay delivered."
    if await dialog.confirm(question, detail: detail, accept: "Remove", is_destructive: true) {
      await Server.visits.remove(checkpoint_id, runner.id, @decision.seen)
    }
  }

  <Menu class="ghost">
    view label() { <Icon name={icons.clock}/> "Fix a mistake" }
    <MenuItem on.click={@is_editing = true}>"Correct the times"</MenuItem>
    <MenuItem on.click={remove()}>"Remove the arrival"</MenuItem>
  </Menu>
  if @is_editing {
    <TimesEditor
      checkpoint_id={checkpoint_id}
      runner={runner}
      visit={visit}
      on.close={@is_editing = false}
    />
  }
}

view TimesEditor(checkpoint_id: Text, runner: Entrant, visit: Visit, on.close) {
  var draft = Draft.of(visit)

  <dialog.Dialog aria-label="Correct the times" on.close={on.close()}>
    <form
      edits={edit @draft}
      key={runner.id}
      on.submit={
        await Server.visits.correct(checkpoint_id, runner.id, form)
        on.close()
      }
    >
      <h2>"{runner.name}'s times"</h2>
      <Field label="Arrived" type="datetime-local" value={edit @draft.arrived} required/>
      <Field label="Left" type="datetime-local" value={edit @draft.left}/>
      if @draft.left.value() is not none {
        <p>
          <button type="button" class="link" on.click={@draft.left.set(none)}>
            "They haven't left yet"
          </button>
        </p>
      }
      <SaveOrCancel on.cancel={on.close()}/>
    </form>
  </dialog.Dialog>
}

view LateArrival(checkpoint_id: Text, runner: Entrant, on.close) {
  <dialog.Dialog aria-label="Enter an earlier arrival" on.close={on.close()}>
    <form
      on.submit={
        await Server.visits.arrive(checkpoint_id, runner.id, form)
        on.close()
      }
    >
      <h2>"When did {runner.name} arrive?"</h2>
      <Field label="Arrived" name="at" type="datetime-local" required/>
      <SaveOrCancel on.cancel={on.close()}/>
    </form>
  </dialog.Dialog>
}
