// The editors' list of accounts. For anyone else the query is refused, and they get the error page.
import fields
import icons { Icon }
import extra/data_table
import widgets/menus
import ../../src/account
import ../../src/people { Person }
import ../../src/roles { Role }
import ./cast_forms { InviteDialog }
import ./layout { Shell }

data AccountRow { person: Person }

AccountRow is fields.Fields

view PeopleScreen() at "/people" in Shell {
  live everyone = await Server.people.list()
  live me = await Server.account.me()
  live rows = @everyone.map(person => AccountRow { person })
  live columns = [
    data_table.column("person.name", "Name"),
    data_table.column("person.email", "Email"),
    data_table.column("person.role", "Role"),
    data_table.actions_column("Changes"),
  ]
  live table = data_table.table(@rows, row => row.person.id, @columns, is_paged: false)
  var is_inviting = false

  <title>"Accounts and roles"</title>
  <header>
    <hgroup>
      <h1>"Accounts and roles"</h1>
      <p>
        "Editors log takes and build the cut. Admins also give out roles, and can demote each other."
      </p>
    </hgroup>
    if @me.is_admin {
      <button class="primary" on.click={@is_inviting = true}>"Invite an editor"</button>
    }
  </header>
  <data_table.DataTable table={@table} label="Accounts">
    view cell(row, field) {
      match field {
        "person.role" => <Standing person={row.person}/>
        "actions" => if row.person.may_change {
          <AccountMenu person={row.person} is_admin={@me.is_admin}/>
        }
        else => "{@table.cell_text(row, field)}"
      }
    }
  </data_table.DataTable>
  if @is_inviting {
    <InviteDialog title="Invite an editor" role={:editor} on.close={@is_inviting = false}/>
  }
}

view Standing(person: Person) {
  <div class="row">
    {person.role.name}
    if person.is_invited { <span class="badge">"Invited"</span> }
    if person.is_disabled { <span class="badge danger">"Disabled"</span> }
  </div>
}

view AccountMenu(person: Person, is_admin: Bool) {
  <menus.Menu class="ghost icon small" aria-label="Change {person.email}">
    view label() { <Icon name={icons.ellipsis}/> }
    for role in Role.all.filter(it => is_admin and it != person.role) key role {
      <menus.MenuItem on.click={Server.people.set_role(person.id, role)}>
        "Make {role.name}"
      </menus.MenuItem>
    }
    <menus.MenuItem on.click={Server.people.set_disabled(person.id, not person.is_disabled)}>
      if person.is_disabled { "Enable" } else { "Disable" }
    </menus.MenuItem>
    if person.is_invited {
      <menus.MenuItem on.click={Server.people.withdraw(person.id)}>
        "Withdraw invitation"
      </menus.MenuItem>
    }
  </menus.Menu>
}
