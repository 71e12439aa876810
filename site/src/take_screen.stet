// One take, where an editor logs who appears in it.
import calls
import fields
import icons { Icon }
import router
import extra/data_table
import widgets/dialog
import ../../share/timecode { Timecode }
import ../../src/appearances { LoggedAppearance }
import ../../src/cast { CastMember }
import ../../src/takes { LoggedTake }
import ./layout { Shell }
import ./lookups { name_of }
import ./take_forms { EditAppearanceDialog, EditTakeDialog, NewAppearanceForm }
import ./timeline { TakeLanes }

view TakeScreen(id: Text) at "/takes/{id}" in Shell {
  live logged = await Server.takes.one(id)
  live everyone = await Server.cast.list()

  <title>{@logged.details.name}</title>
  <TakeHeader logged={@logged}/>
  if not @logged.appearances.is_empty() {
    <div class="card dark suite"><TakeLanes logged={@logged} everyone={@everyone}/></div>
  }
  <div class="columns">
    <section>
      <h2>"Log who appears"</h2>
      <NewAppearanceForm logged={@logged} everyone={@everyone}/>
      <p class="muted">
        "Is someone missing from the list? " <a href="/cast">"Add them to the cast."</a>
      </p>
    </section>
    <section>
      <h2>"Appearances"</h2>
      <AppearanceTable logged={@logged} everyone={@everyone}/>
    </section>
  </div>
}

view TakeHeader(logged: LoggedTake) {
  live decision = calls.deciding_on(logged)
  live frames = logged.details.frames
  var is_editing = false

  action delete_take() {
    skip if running

    detail = "The log of who appears in it is deleted too."
    if await dialog.confirm(
      "Delete “{logged.details.name}”?",
      detail,
      accept: "Delete",
      is_destructive: true,
    ) {
      await Server.takes.delete(@decision.seen)
      router.replace("/takes")
    }
  }

  <header>
    <hgroup>
      <h1>{logged.details.name}</h1>
      <p>
        "{@frames.length().with_noun("frame", "frames")}, numbered {@frames.label()}"
        if logged.details.start != Timecode {}.label() { ", starting at {logged.details.start}" }
      </p>
    </hgroup>
    <button class="ghost" on.click={@is_editing = true}>
      <Icon name={icons.pencil}/>"Edit take"
    </button>
    <button class="ghost" on.click={delete_take()}><Icon name={icons.trash}/>"Delete take"</button>
  </header>
  if @is_editing {
    <EditTakeDialog logged={logged} on.close={@is_editing = false}/>
  }
}

data AppearanceRow { name: Text, appearance: LoggedAppearance }

AppearanceRow is fields.Fields

view AppearanceTable(logged: LoggedTake, everyone: [CastMember]) {
  live rows = logged.appearances.map(it => AppearanceRow {
    name: name_of(everyone, it.person_id),
    appearance: it,
  })

  live columns = [
    data_table.column("name", "Who"),
    data_table.column("appearance.frames.first", "Frames"),
    data_table.actions_column("Changes", width: 96),
  ]
  live table = data_table.table(@rows, row => row.appearance.id, @columns, is_paged: false)

  <data_table.Table table={@table} label="Appearances" empty="Nobody is logged in this take yet.">
    view cell(row, field) {
      match field {
        "name" => "{row.name}"
        "actions" => <AppearanceButtons appearance={row.appearance} name={row.name}/>
        else => "{row.appearance.frames.label()}"
      }
    }
  </data_table.Table>
}

view AppearanceButtons(appearance: LoggedAppearance, name: Str) {
  live decision = calls.deciding_on(appearance)
  live label = "{name} in {appearance.frames.label()}"
  var is_editing = false

  action delete_appearance() {
    skip if running

    detail = "Their permission will no longer be needed for this appearance."
    if await dialog.confirm("Delete {@label}?", detail, accept: "Delete", is_destructive: true) {
      await Server.appearances.delete(@decision.seen)
    }
  }

  <button
    class="ghost icon small"
    aria-label="Edit {@label}"
    data-tip="Edit"
    on.click={@is_editing = true}
  >
    <Icon name={icons.pencil}/>
  </button>
  <button
    class="ghost icon small"
    aria-label="Delete {@label}"
    data-tip="Delete"
    on.click={delete_appearance()}
  >
    <Icon name={icons.trash}/>
  </button>
  if @is_editing {
    <EditAppearanceDialog appearance={appearance} name={name} on.close={@is_editing = false}/>
  }
}
