// Where the organizer names the race and lays out its course.
import calls { Edit }
import editing { Draft }
import form_state
import icons { Icon }
import text_search
import extra/data_table
import widgets/combobox { MultiSelect, Option }
import widgets/dialog
import widgets/toasts
import ../../share/course { Distance, km_text }
import ../../src/checkpoints { Details, ListedCheckpoint }
import ../../src/people
import ../../src/posts
import ../../src/race
import ./layout { Field, Office, SaveOrCancel }

view CourseScreen() at "/organize" in Office {
  live details = await Server.race.details()
  live course = await Server.checkpoints.list()
  live everyone = await Server.people.list()
  live marshals = @everyone
    .filter(person => person.role is :marshal and not person.is_disabled)
    .map(person => Option { value: person.id, label: person.name })

  <title>"Race and course"</title>
  <h1>"Race and course"</h1>
  <RaceForm details={@details}/>
  <section>
    <hgroup>
      <h2>"Checkpoints"</h2>
      <p>
        "The furthest one is the finish. A night in a camp doesn't count toward a runner's pace."
      </p>
    </hgroup>
    <CheckpointTable course={@course} marshals={@marshals}/>
    <NewCheckpointForm/>
  </section>
}

view RaceForm(details: race.Details) {
  var draft = Draft.of(details)

  <form
    class="inline-form"
    edits={edit @draft}
    key={1}
    on.submit={
      await Server.race.update(form)
      toasts.show("The race has been saved.", kind: :success)
    }
  >
    <Field label="Race name" value={edit @draft.name} required/>
    <Field label="Start" type="datetime-local" value={edit @draft.start}/>
    <button>"Save race"</button>
  </form>
}

view CheckpointTable(course: List<ListedCheckpoint>, marshals: List<Option>) {
  live columns = [
    data_table.column("details.name", "Checkpoint", sortable: false),
    data_table.column("details.distance", "Distance", sortable: false),
    data_table.column("marshals", "Marshals", width: 480, cell_class: "wrap", has_data: false),
    data_table.actions_column("Changes", width: 96),
  ]
  live table = data_table.table(course, listed => listed.id, @columns, is_paged: false)

  <data_table.Table table={@table} label="Checkpoints" empty="There are no checkpoints yet.">
    view cell(listed, field) {
      match field {
        "details.name" => {
          {listed.details.name}
          if listed.details.is_camp { " " <span class="badge hue-1">"Camp"</span> }
        }
        "details.distance" => "{km_text(listed.details.distance)}"
        "marshals" => <MarshalPicker listed={listed} marshals={marshals}/>
        else => <CheckpointButtons listed={listed}/>
      }
    }
  </data_table.Table>
}

view MarshalPicker(listed: ListedCheckpoint, marshals: List<Option>) {
  var search = ""
  live posted = marshals.filter(marshal => listed.marshal_ids.has(marshal.value))

  // Only the difference is sent, so that it can't undo what another organizer has just done.
  fn save(chosen: List<Option>) {
    for marshal in marshals {
      if chosen.has(marshal) and not @posted.has(marshal) {
        Server.posts.add(listed.id, marshal.value)
      }

      if @posted.has(marshal) and not chosen.has(marshal) {
        Server.posts.remove(listed.id, marshal.value)
      }
    }
  }

  <MultiSelect
    aria-label="Marshals at {listed.details.name}"
    placeholder={if @posted.is_empty() { "Nobody yet" } else { "" }}
    chosen={@posted}
    options={marshals.filter(marshal => text_search.contains(marshal.label, @search))}
    no_options="No other marshal matches. Add one under People."
    on.search={@search = value}
    on.change={save(value)}
  />
}

view CheckpointButtons(listed: ListedCheckpoint) {
  live name = listed.details.name
  live decision = calls.deciding_on(listed.details)
  var is_editing = false

  <div class="row-buttons">
    <button class="ghost icon small" aria-label="Edit {@name}" on.click={@is_editing = true}>
      <Icon name={icons.pencil}/>
    </button>
    <button
      class="ghost icon small"
      aria-label="Remove {@name}"
      on.click={
        detail = "Notes that are waiting there will move on, or be returned if it's the last."
        if await dialog.confirm(
          "Remove {@name}?",
          detail: detail,
          accept: "Remove",
          is_destructive: true,
        ) {
          await Server.checkpoints.remove(listed.id, @decision.seen)
        }
      }
    >
      <Icon name={icons.trash_2}/>
    </button>
  </div>
  if @is_editing {
    <CheckpointEditor listed={listed} on.close={@is_editing = false}/>
  }
}

view CheckpointEditor(listed: ListedCheckpoint, on.close) {
  var draft = Draft.of(listed.details)

  fn save(change: Edit<Details>) {
    distance = form_state.typed(change).distance
    if distance != listed.details.distance and not await confirm_distance(listed, distance) {
      return
    }

    await Server.checkpoints.update(listed.id, change)
    on.close()
  }

  <dialog.Dialog aria-label="Edit a checkpoint" on.close={on.close()}>
    <form edits={edit @draft} key={listed.id} on.submit={await save(form)}>
      <h2>"Edit {listed.details.name}"</h2>
      <Field label="Name" value={edit @draft.name} required/>
      <Field label="Distance (km)" inputmode="decimal" value={edit @draft.distance} required/>
      <label><input type="checkbox" checked={edit @draft.is_camp}/>"Overnight camp"</label>
      <SaveOrCancel on.cancel={on.close()}/>
    </form>
  </dialog.Dialog>
}

// Only asks if any notes would be affected. Returns false if the organizer thinks better of it.
fn confirm_distance(take listed: ListedCheckpoint, distance: Distance) -> Bool {
  effect = await Server.checkpoints.effect_of_distance(listed.id, distance)
  warnings = [(effect.returned, "be returned"), (effect.rerouted, "wait at a different checkpoint")]
    .filter(((count, _)) => count > 0)
    .map(((count, fate)) => "{count.with_noun("note", "notes")} would {fate}.")
  if warnings.is_empty() { return true }
  await dialog.confirm(
    "Move {listed.details.name} to {km_text(distance)}?",
    detail: warnings.join(" "),
    accept: "Change the distance",
  )
}

view NewCheckpointForm() {
  <form
    class="card inline-form"
    on.submit={
      _ = await Server.checkpoints.add(form)
      form.reset()
      Window.focus("new-checkpoint")
    }
  >
    <Field label="Checkpoint name" id="new-checkpoint" name="name" required autocomplete="off"/>
    <Field label="Distance from the start (km)" name="distance" inputmode="decimal" required/>
    <label><input type="checkbox" name="is_camp"/>"Overnight camp"</label>
    <button class="primary">"Add checkpoint"</button>
  </form>
}
