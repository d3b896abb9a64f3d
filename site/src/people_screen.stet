// The office's list of accounts.
import icons { Icon }
import extra/data_table { DataTable, FilterOption }
import widgets/menus
import widgets/toasts
import ../../src/people { Person }
import ../../src/roles { Role }
import ./layout { Shell }
import ./parts { Field, FormButtons, FormDialog }

view PeopleScreen() at "/school/accounts" in Shell {
  live everyone = await Server.people.list()
  live role_options = Role.all.map(role => FilterOption { value: role.name, label: role.label })
  live columns = [
    data_table.column("name", "Name"),
    data_table.column("email", "Email"),
    data_table.column("role", "Role", options: @role_options),
    data_table.column("status", "Status", has_data: false),
    data_table.actions_column("Changes"),
  ]
  live table = data_table.table(@everyone, person => person.id, @columns, default_sort: "name")
  var is_inviting = false

  <title>"Accounts"</title>
  <header>
    <hgroup>
      <h1>"Accounts"</h1>
      <p>"Guardians are invited when you add them to a household."</p>
    </hgroup>
    <button class="primary" on.click={@is_inviting = true}>"Invite a colleague"</button>
  </header>
  <DataTable table={@table} label="Accounts">
    view cell(person, field) {
      match field {
        "status" => <AccountStatus person={person}/>
        "actions" => if person.may_change { <PersonMenu person={person}/> }
        else => "{@table.cell_text(person, field)}"
      }
    }
  </DataTable>
  if @is_inviting { <InviteDialog on.close={@is_inviting = false}/> }
}

view AccountStatus(person: Person) {
  if person.is_disabled {
    <span class="status danger">"Disabled"</span>
  } else if person.is_invited {
    <span class="status warning">"Invited"</span>
  } else {
    <span class="status success">"Active"</span>
  }
}

view PersonMenu(person: Person) {
  <menus.Menu class="ghost icon" aria-label="Change {person.email}">
    view label() { <Icon name={icons.ellipsis}/> }
    for role in Role.all key role {
      <menus.RadioItem
        checked={role == person.role}
        on.click={await Server.people.set_role(person.id, role)}
      >
        {role.label}
      </menus.RadioItem>
    }
    <hr/>
    if person.is_invited {
      <menus.MenuItem
        on.click={
          await Server.people.invite(person.name, person.email, person.role)
          toasts.show("A new invitation is on its way.")
        }
      >
        "Invite again"
      </menus.MenuItem>
      <menus.MenuItem on.click={await Server.people.withdraw(person.id)}>
        "Withdraw the invitation"
      </menus.MenuItem>
    }
    <menus.MenuItem on.click={await Server.people.set_disabled(person.id, not person.is_disabled)}>
      if person.is_disabled { "Enable sign-in" } else { "Disable sign-in" }
    </menus.MenuItem>
  </menus.Menu>
}

view InviteDialog(on.close) {
  <FormDialog title="New colleague" on.close={on.close()}>
    <form
      on.submit={
        await Server.people.invite(form)
        on.close()
      }
    >
      <Field label="Their name" name="name" required autocomplete="off"/>
      <Field label="Their email" name="email" type="email" required autocomplete="off"/>
      <label>
        "Their role"
        <select name="role">
          for role in [Role.teacher, Role.office] key role {
            <option value={role}>{role.label}</option>
          }
        </select>
      </label>
      <small class="muted">
        "Anyone in the office can demote or disable any other account, including yours."
      </small>
      <FormButtons submit="Send the invitation" on.cancel={on.close()}/>
    </form>
  </FormDialog>
}
