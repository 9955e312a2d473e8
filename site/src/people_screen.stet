// The accounts, which only administrators can open.
import icons { Icon }
import extra/data_table { DataTable, column }
import widgets/dialog
import widgets/menus
import widgets/toasts
import ../../src/people { Person }
import ../../src/roles { Role }
import ./layout { Field, TwoLines }
import ./shell { Shell }

table role_label(role: Role) -> Str {
  :manager  => "Manager"
  :security => "Security reviewer"
  :admin    => "Administrator"
}

view PeopleScreen() at "/people" in Shell {
  live everyone = await Server.people.list()
  live columns = [
    column("name", "Name", also_shows: ["email"]),
    column("job", "Employee"),
    column("role", "Role"),
    column("status", "Status", has_data: false),
    data_table.actions_column("Actions"),
  ]
  live table = data_table.table(@everyone, person => person.id, @columns, default_sort: "name")
  var is_inviting = false

  <title>"Accounts"</title>
  <main class="flow">
    <header>
      <hgroup>
        <h1>"Accounts"</h1>
        <p>
          "An account is matched to an employee by its address, so that nobody reviews their own access."
        </p>
      </hgroup>
      <button class="primary" on.click={@is_inviting = true}>
        <Icon name={icons.user_plus}/>"Invite someone"
      </button>
    </header>
    <DataTable table={@table} label="All accounts">
      view cell(person, field) {
        match field {
          "name" => <TwoLines detail={person.email}>{person.name}</TwoLines>
          "job" => if person.job is some(job) {
            {job}
            if person.has_left { " " <span class="badge warning">"Has left"</span> }
          } else {
            <span class="badge warning">"Not in the directory"</span>
          }
          "role" => "{role_label(person.role)}"
          "status" => <AccountStatus person={person}/>
          else => if person.may_change { <PersonMenu person={person}/> }
        }
      }
    </DataTable>
    if @is_inviting { <InviteDialog on.close={@is_inviting = false}/> }
  </main>
}

view AccountStatus(person: Person) {
  if person.is_disabled {
    <span class="status danger">"Disabled"</span>
  } else if person.is_invited {
    <span class="status warning">"Invited"</span>
  } else {
    <span class="status success">"Active"</span>
  }
}

view PersonMenu(person: Person) {
  <menus.Menu class="ghost icon" aria-label="Change {person.email}">
    view label() { <Icon name={icons.ellipsis}/> }
    for role in Role.all {
      <menus.RadioItem
        checked={role == person.role}
        on.click={await Server.people.set_role(person.id, role)}
      >
        {role_label(role)}
      </menus.RadioItem>
    }
    <hr/>
    <menus.MenuItem on.click={await Server.people.set_disabled(person.id, not person.is_disabled)}>
      if person.is_disabled { "Enable" } else { "Disable" }
    </menus.MenuItem>
    if person.is_invited {
      <menus.MenuItem on.click={await Server.people.withdraw(person.id)}>
        "Cancel invitation"
      </menus.MenuItem>
    }
  </menus.Menu>
}

view InviteDialog(on.close) {
  <dialog.Dialog aria-label="New invitation" on.close={on.close()}>
    <form
      on.submit={
        await Server.people.invite(form)
        toasts.show("The invitation is on its way.", kind: :success)
        await on.close()
      }
    >
      <h2>"New invitation"</h2>
      <Field label="Their name" name="name" required autocomplete="off"/>
      <Field label="Their email" name="email" type="email" required autocomplete="off"/>
      <label>
        "Their role"
        <select name="role">
          for role in Role.all { <option value={role}>{role_label(role)}</option> }
        </select>
      </label>
      <small class="muted">
        "A manager decides the flags that they're asked about. A security reviewer can decide anyone else's. An administrator also runs reviews, and can demote or disable you."
      </small>
      <footer>
        <button type="button" on.click={on.close()}>"Cancel"</button>
        <button class="primary">"Send invitation"</button>
      </footer>
    </form>
  </dialog.Dialog>
}
