// The editors' list of everyone who may appear.
import avatar { Avatar }
import fields
import icons { Icon }
import extra/data_table
import ../../share/permission { Permission, Use }
import ../../src/cast { CastMember }
import ./answers { AnswerBadge }
import ./cast_forms { InviteDialog, UntracedDialog }
import ./layout { Shell }

data CastRow { id: Text, name: Text, email: Text, permission: Permission }

CastRow is fields.Fields

fn CastRow.new(member: CastMember) -> CastRow {
  CastRow {
    id: member.id,
    name: member.name,
    email: member.email else "Not traced yet",
    permission: member.permission,
  }
}

view CastScreen() at "/cast" in Shell {
  live everyone = await Server.cast.list()
  live columns = [data_table.column("name", "Name", also_shows: ["email"])]
    + Use.all.map(use => data_table.column("permission.{use.name}", use.title, filter: true))
  live table =
    data_table.table(@everyone.map(it => CastRow(it)), row => row.id, @columns, is_paged: false)
  var is_inviting = false
  var is_adding = false

  <title>"Cast"</title>
  <header>
    <hgroup>
      <h1>"Cast"</h1><p>"The dancers and neighbors. Only they can change their answers."</p>
    </hgroup>
    <button on.click={@is_adding = true}>"Add someone untraced"</button>
    <button class="primary" on.click={@is_inviting = true}>
      <Icon name={icons.mail}/>"Invite a performer"
    </button>
  </header>
  <data_table.DataTable table={@table} label="Cast" cell={CastCell}/>
  if @is_inviting { <InviteDialog on.close={@is_inviting = false}/> }
  if @is_adding { <UntracedDialog on.close={@is_adding = false}/> }
}

view CastCell(row: CastRow, field: Text) {
  if Use.from_name(field.strip_prefix("permission.") else "") is some(use) {
    <AnswerBadge answer={row.permission.answer(use)}/>
  } else {
    <div class="row person">
      <Avatar name={row.name.cut('(').0}/>
      <div><span class="name">{row.name}</span><small class="muted">{row.email}</small></div>
    </div>
  }
}
