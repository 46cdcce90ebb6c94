// The organizer's list of accounts. Every supporter is in it, so it can be searched.
import calls { Seen }
import icons { Icon }
import extra/data_table { DataTable }
import widgets/dialog
import widgets/menus { Menu, MenuItem }
import widgets/toasts
import ../../src/moderation
import ../../src/people { Person }
import ../../src/roles { Role }
import ./layout { Field, Office }

view PeopleScreen() at "/organize/people" in Office {
  live everyone = await Server.people.list()
  live columns = [
    data_table.column("name", "Name"),
    data_table.column("email", "Email"),
    data_table.column("role", "Role", filter: true),
    data_table.actions_column("Changes"),
  ]
  live table = data_table.table(@everyone, person => person.id, @columns)

  <title>"People"</title>
  <hgroup>
    <h1>"People"</h1>
    <p>
      "Supporters join by themselves. Invite your marshals here, and then post them to checkpoints. An organizer can demote or disable any other, including you."
    </p>
  </hgroup>
  <InvitationForm/>
  <DataTable table={@table} label="People">
    view cell(person, field) {
      match field {
        "name" => {
          {person.name}
          if person.is_disabled { <span class="badge danger">"Disabled"</span> }
          if person.is_invited { <span class="badge">"Invited"</span> }
        }
        "actions" => if person.may_change { <PersonMenu person={person}/> }
        else => "{@table.cell_text(person, field)}"
      }
    }
  </DataTable>
}

view InvitationForm() {
  <form
    class="card inline-form"
    on.submit={
      await Server.people.invite(form)
      form.reset()
      toasts.show("The invitation is on its way.", kind: :success)
    }
  >
    <Field label="Their name" name="name" required autocomplete="off"/>
    <Field label="Their email" name="email" type="email" required autocomplete="off"/>
    <div>
      <label>
        "Their role"
        <select name="role" value="marshal">
          for role in Role.all key role { <option value={role}>{role.name}</option> }
        </select>
      </label>
    </div>
    <button class="primary">"Invite"</button>
  </form>
}

view PersonMenu(person: Person) {
  action delete_notes() {
    skip if running

    count = await Server.moderation.count_undelivered(person.id)
    if count == 0 {
      toasts.show("{person.name} has no undelivered notes.")
      return
    }

    notes = count.with_noun("undelivered note", "undelivered notes")
    question = "Delete {person.name}'s {notes}?"
    warning = paper_warning(await Server.moderation.paper_places(person.id))
    detail = "Enabling {person.email} won't bring any back. Their delivered notes stay.{warning}"
    if await dialog.confirm(question, detail: detail, accept: "Delete", is_destructive: true) {
      // allow(unchecked-edit): this is the number in the question, which no refresh changes
      places = await Server.moderation.delete_undelivered(person.id, Seen.of(count))
      toasts.show("Deleted {notes}.{paper_warning(places)}", kind: :success)
    }
  }

  <Menu class="ghost icon small" aria-label="Change {person.email}">
    view label() { <Icon name={icons.ellipsis}/> }
    for role in Role.all.filter(it => it != person.role) key role {
      <MenuItem on.click={Server.people.set_role(person.id, role)}>"Make {role.name}"</MenuItem>
    }
    <MenuItem on.click={Server.people.set_disabled(person.id, not person.is_disabled)}>
      if person.is_disabled { "Enable" } else { "Disable" }
    </MenuItem>
    if person.is_disabled {
      <MenuItem on.click={delete_notes()}>"Delete undelivered notes"</MenuItem>
    }
    if person.is_invited {
      <MenuItem on.click={Server.people.withdraw(person.id)}>"Withdraw the invitation"</MenuItem>
    }
  </Menu>
}

fn paper_warning(places: [Text]) -> Text {
  if places.is_empty() { return "" }
  " On paper at {places.join(", ")}. Tell the marshals there, since printed copies can still be read out."
}
