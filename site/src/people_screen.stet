// The manager's list of accounts. For anyone else the query is refused.
import icons { Icon }
import extra/data_table
import widgets/menus
import widgets/toasts
import ../../src/people { Person }
import ../../src/roles { Role }
import ./layout { Field, Shell }

view PeopleScreen() at "/people" in Shell {
  live everyone = await Server.people.list()

  <title>"People"</title>
  <header>
    <hgroup>
      <h1>"People"</h1>
      <p>"Viewers see the charts, staff also count, and managers run everything."</p>
    </hgroup>
  </header>
  <div class="with-aside">
    <PeopleTable everyone={@everyone}/>
    <InviteForm/>
  </div>
}

view PeopleTable(everyone: List<Person>) {
  live columns = [
    data_table.column("name", "Name", cell_class: "wrap"),
    data_table.column("email", "Email"),
    data_table.column("role", "Role"),
    data_table.column("invited_by", "Invited by", cell_class: "wrap"),
    data_table.actions_column("Change"),
  ]
  live listing = data_table.table(everyone, person => person.id, @columns, default_sort: "name")

  <div class="stack">
    <data_table.Table table={@listing} label="People">
      view cell(person, field) {
        match field {
          "name" => <PersonName person={person}/>
          "actions" => if person.may_change { <PersonMenu person={person}/> }
          else => "{@listing.cell_text(person, field)}"
        }
      }
    </data_table.Table>
    if @listing.page_count > 1 { <data_table.Footer table={@listing}/> }
  </div>
}

view PersonName(person: Person) {
  <span>"{person.name} "</span>
  if person.is_disabled {
    <span class="badge">"Disabled"</span>
  } else if person.is_invited {
    <span class="badge warning">"Invited"</span>
  }
}

view PersonMenu(person: Person) {
  <menus.Menu class="ghost icon small" aria-label="Change {person.email}">
    view label() { <Icon name={icons.ellipsis}/> }
    for role in Role.all if role != person.role key role {
      <menus.MenuItem on.click={await Server.people.set_role(person.id, role)}>
        "Make {role.name}"
      </menus.MenuItem>
    }
    <menus.MenuItem on.click={await Server.people.set_disabled(person.id, not person.is_disabled)}>
      if person.is_disabled { "Enable" } else { "Disable" }
    </menus.MenuItem>
    if person.is_invited {
      <menus.MenuItem on.click={await Server.people.withdraw(person.id)}>
        "Withdraw invitation"
      </menus.MenuItem>
    }
  </menus.Menu>
}

view InviteForm() {
  <form
    class="card"
    key={1}
    on.submit={
      await Server.people.invite(form)
      form.reset()
      toasts.show("The invitation is on its way.", kind: :success)
    }
  >
    <h2>"Invite someone"</h2>
    <Field label="Their name" name="name" required autocomplete="off"/>
    <Field label="Their email" name="email" type="email" required autocomplete="off"/>
    <label>
      "Their role"
      <select name="role" value="staff">
        for role in Role.all key role { <option value={role}>{role.name}</option> }
      </select>
    </label>
    <small class="muted">"A manager can demote or disable any other manager, including you."</small>
    <button class="primary">"Invite"</button>
  </form>
}
