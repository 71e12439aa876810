// The editors' list of everyone who may appear.
import fields
import icons { Icon }
import extra/data_table
import ../../share/permission { Permission, Use }
import ../../src/cast { CastMember }
import ./answers { AnswerBadge }
import ./cast_forms { InviteDialog, UntracedDialog }
import ./layout { Shell }
import ./person { Person }

data CastRow { member: CastMember }

CastRow is fields.Fields

view CastScreen() at "/cast" in Shell {
  live everyone = await Server.cast.list()
  live columns = [data_table.column("member.name", "Name", also_shows: ["member.email"])]
    + Use.all.map(use => data_table.column("member.permission.{use.name}", use.title, filter: true))
  live table = data_table.table(
    @everyone.map(it => CastRow { member: it }),
    row => row.member.id,
    @columns,
    is_paged: false,
  )
  var is_inviting = false
  var is_adding = false

  <title>"Cast"</title>
  <header>
    <hgroup>
      <h1>"Cast"</h1><p>"The dancers and neighbors. Only they can change their answers."</p>
    </hgroup>
    <button on.click={@is_adding = true}>"Add someone untraced"</button>
    <button class="primary" on.click={@is_inviting = true}>
      <Icon name={icons.mail}/>"Invite a performer"
    </button>
  </header>
  <data_table.DataTable table={@table} label="Cast" cell={CastCell}/>
  if @is_inviting { <InviteDialog on.close={@is_inviting = false}/> }
  if @is_adding { <UntracedDialog on.close={@is_adding = false}/> }
}

view CastCell(row: CastRow, field: Text) {
  if Use.from_name(field.strip_prefix("member.permission.") else "") is some(use) {
    <AnswerBadge answer={row.member.permission.answer(use)}/>
  } else {
    <Person member={row.member} detail={row.member.email else "Not traced yet"}/>
  }
}
