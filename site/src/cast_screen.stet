// The editors' list of everyone who may appear.
import fields
import icons { Icon }
import extra/data_table
import ../../share/frames { count_frames }
import ../../share/permission { Answer, Use }
import ../../src/cast { CastMember }
import ../../src/overview { Overview }
import ./answers { AnswerBadge }
import ./cast_forms { InviteDialog, UntracedDialog }
import ./layout { Shell }
import ./person { Person }

data CastRow { member: CastMember, frames: Int }

CastRow is fields.Fields

fn CastRow.new(member: CastMember, cut: Overview) -> CastRow {
  spans = cut.on_screen.filter(track => track.person_id == member.id).flat_map(track => track.spans)
  CastRow { member, frames: count_frames(spans) }
}

fn answer_column(use: Use) -> data_table.Column {
  options = Answer.all.map(it => data_table.FilterOption { value: it.name, label: it.label })
  data_table.column("member.permission.{use.name}", use.title, options: options)
}

view CastScreen() at "/cast" in Shell {
  live cut = await Server.overview.get()
  live rows = @cut.everyone.map(member => CastRow(member, @cut))
  live columns = [
    data_table.column("member.name", "Name", width: 300, also_shows: ["member.email"]),
  ]
    + Use.all.map(answer_column)
    + [data_table.column("frames", "Frames in the cut")]
  live table = data_table.table(@rows, row => row.member.id, @columns, is_paged: false)
  var is_inviting = false
  var is_adding = false

  <title>"Cast"</title>
  <header>
    <hgroup>
      <h1>"Cast"</h1><p>"The dancers and neighbors. Only they can change their answers."</p>
    </hgroup>
    <button on.click={@is_adding = true}>"Add someone untraced"</button>
    <button class="primary" on.click={@is_inviting = true}>
      <Icon name={icons.mail}/>"Invite a performer"
    </button>
  </header>
  <data_table.DataTable table={@table} label="Cast" cell={CastCell}/>
  if @is_inviting {
    <InviteDialog title="Invite a performer" role={:performer} on.close={@is_inviting = false}/>
  }
  if @is_adding { <UntracedDialog on.close={@is_adding = false}/> }
}

view CastCell(row: CastRow, field: Text) {
  if Use.from_name(field.strip_prefix("member.permission.") else "") is some(use) {
    <AnswerBadge answer={row.member.permission.answer(use)}/>
  } else if field == "frames" {
    {row.frames.with_commas()}
  } else {
    <Person member={row.member} detail={row.member.email else "Not traced yet"}/>
  }
}
