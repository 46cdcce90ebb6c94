// Where the organizer lists the runners.
import calls
import editing { Draft }
import icons { Icon }
import extra/data_table { DataTable }
import widgets/dialog
import widgets/menus { Menu, MenuItem }
import widgets/toasts
import ../../src/runners { ListedRunner }
import ./layout { Field, Office, SaveOrCancel }

view StartListScreen() at "/organize/runners" in Office {
  live start_list = await Server.runners.list()
  live columns = [
    data_table.column("details.name", "Runner"),
    data_table.column("details.bib", "Bib", width: 80),
    data_table.column("details.country", "Country"),
    data_table.column("written", "Notes written", searchable: false),
    data_table.column("delivered", "Delivered", searchable: false),
    data_table.actions_column("Changes"),
  ]
  live table = data_table.table(@start_list, listed => listed.id, @columns)
  var is_pasting = false

  <title>"Start list"</title>
  <header>
    <h1>"Start list"</h1>
    <button on.click={@is_pasting = true}>
      <Icon name={icons.clipboard_paste}/>"Paste a list"
    </button>
  </header>
  if @is_pasting { <PasteDialog on.close={@is_pasting = false}/> }
  <NewRunnerForm/>
  <DataTable table={@table} label="Start list" empty="There are no runners yet.">
    view cell(listed, field) {
      match field {
        "details.bib" => "{listed.details.bib}"
        "details.name" => {
          {listed.details.name}
          if listed.is_withdrawn { " " <span class="badge">"Withdrawn"</span> }
        }
        "actions" => <RunnerMenu listed={listed}/>
        else => "{@table.cell_text(listed, field)}"
      }
    }
  </DataTable>
}

view NewRunnerForm() {
  <form
    class="card inline-form"
    on.submit={
      _ = await Server.runners.add(form)
      form.reset()
      Window.focus("new-bib")
    }
  >
    <Field
      label="Bib number"
      id="new-bib"
      name="bib"
      inputmode="numeric"
      required
      autocomplete="off"
    />
    <Field label="Runner's name" name="name" required autocomplete="off"/>
    <Field label="Country (optional)" name="country"/>
    <button class="primary">"Add runner"</button>
  </form>
}

view PasteDialog(on.close) {
  <dialog.Dialog aria-label="Paste a list" on.close={on.close()}>
    <form
      on.submit={
        count = await Server.runners.add_pasted(form)
        toasts.show("Added {count.with_noun("runner", "runners")}.", kind: :success)
        on.close()
      }
    >
      <h2>"Paste a list"</h2>
      <p class="muted">
        "Copy the bib, name and country columns from a spreadsheet, or type them with commas."
      </p>
      <label>
        "One runner on each line"
        <textarea
          class="pasted-list"
          name="text"
          placeholder="7, Rosa Quispe, Peru"
          required
        ></textarea>
      </label>
      <SaveOrCancel save="Add them" on.cancel={on.close()}/>
    </form>
  </dialog.Dialog>
}

view RunnerMenu(listed: ListedRunner) {
  live name = listed.details.name
  live decision = calls.deciding_on(listed.details)
  var is_editing = false

  action withdraw() {
    skip if running

    detail = "Their unread notes will show as returned, unless you put them back in the race."
    if await dialog.confirm("Has {@name} withdrawn?", detail: detail, accept: "Withdraw") {
      await Server.runners.set_withdrawn(listed.id, true)
    }
  }

  action remove() {
    skip if running

    if await dialog.confirm("Remove {@name}?", accept: "Remove", is_destructive: true) {
      await Server.runners.remove(listed.id, @decision.seen)
    }
  }

  <Menu class="ghost icon small" aria-label="Change {@name}">
    view label() { <Icon name={icons.ellipsis}/> }
    <MenuItem on.click={@is_editing = true}>"Edit"</MenuItem>
    if listed.is_withdrawn {
      <MenuItem on.click={Server.runners.set_withdrawn(listed.id, false)}>
        "Put back in the race"
      </MenuItem>
    } else {
      <MenuItem on.click={withdraw()}>"Mark as withdrawn"</MenuItem>
    }
    <MenuItem on.click={remove()}>"Remove from the list"</MenuItem>
  </Menu>
  if @is_editing {
    <RunnerEditor listed={listed} on.close={@is_editing = false}/>
  }
}

view RunnerEditor(listed: ListedRunner, on.close) {
  var draft = Draft.of(listed.details)

  <dialog.Dialog aria-label="Edit a runner" on.close={on.close()}>
    <form
      edits={edit @draft}
      key={listed.id}
      on.submit={
        await Server.runners.update(listed.id, form)
        on.close()
      }
    >
      <h2>"Edit {listed.details.name}"</h2>
      <Field label="Bib number" inputmode="numeric" value={edit @draft.bib} required/>
      <Field label="Name" value={edit @draft.name} required/>
      <Field label="Country" value={edit @draft.country}/>
      <SaveOrCancel on.cancel={on.close()}/>
    </form>
  </dialog.Dialog>
}
