// Where an editor chooses an edit list, sees what it would change, and confirms it.
import fields
import uploads
import extra/data_table
import widgets/toasts
import ../../share/list_limit { ListText, most_list_bytes, too_large }
import ../../src/edit_list { Fault }
import ../../src/importing { Comparison, Plan, Preview }
import ./forms { FormDialog }

// `preview` is asked for once, and doesn't follow other editors' changes, since confirming goes by
// what was seen.
type Stage =
  | choosing
  | previewed(list: ListText, preview: Preview)
  | refused(reason: Text, list: ListText?)

pub view ImportDialog(on.close) {
  var file_name = ""
  var stage = Stage.choosing

  action choose(files: List<File>) {
    restart if running

    file = files.first() else return
    if confirm.running { return }

    ask_again.stop()
    @file_name = Files.name(file)
    @stage = :choosing
    @stage = await preview_file(file)
  }

  action ask_again(list: ListText) {
    skip if running

    @stage = await preview_list(list)
  }

  action confirm(list: ListText, plan: Plan) {
    skip if running

    await Server.importing.confirm(list, plan) catch error {
      @stage = :refused(error.message, list)
      return
    }

    toasts.show("The cut has been replaced.")
    on.close()
  }

  <FormDialog title="Import an edit list" class="importing" on.close={on.close()}>
    <uploads.DropZone class="row" on.files={choose(value)}>
      <uploads.FileButton accept=".edl,.txt" multiple={false} on.files={choose(value)}>
        "Choose a file"
      </uploads.FileButton>
      <span class="file-name muted">
        if @file_name.is_empty() {
          "Or drop a CMX 3600 edit list (EDL) here."
        } else {
          {@file_name}
        }
      </span>
    </uploads.DropZone>
    match @stage {
      :choosing => if choose.running { <p class="muted" role="status">"Reading the list…"</p> }
      :refused(reason, _) => <p class="alert danger" role="alert">{reason}</p>
      :previewed(_, :faulty(faults)) => <FaultTable faults={faults}/>
      :previewed(_, :ready(comparison)) => <ComparisonTable comparison={comparison}/>
    }
    <footer class="row choices">
      <button type="button" on.click={on.close()}>"Cancel"</button>
      match @stage {
        :previewed(list, :ready(comparison)) => <button
          class="primary"
          disabled={confirm.running}
          on.click={confirm(list, comparison.plan)}
        >
          "Replace the cut"
        </button>
        :previewed(list, :faulty(_)) | :refused(_, some(list)) => <button
          on.click={ask_again(list)}
        >
          "Preview again"
        </button>
        else => {}
      }
    </footer>
  </FormDialog>
}

fn preview_file(file: File) -> Stage {
  if Files.size(file) > most_list_bytes { return :refused(too_large, none) }

  bytes = await Files.read_bytes(file) else return :refused("That file can't be read.", none)

  // An accent in an older encoding mustn't spoil the whole list, since it may only be in a comment.
  list = ListText.of(bytes.utf8_lossy()) else return :refused(too_large, none)
  await preview_list(list)
}

fn preview_list(list: ListText) -> Stage {
  preview = await Server.importing.preview(list) catch error {
    return :refused(error.message, list)
  }

  :previewed(list, preview)
}

data FaultRow { line: Int, reason: Text }

FaultRow is fields.Fields

view FaultTable(faults: [Fault]) {
  live rows = faults.map(fault => FaultRow { line: fault.line, reason: fault.reason })
  live columns = [
    data_table.column("line", "Line", sortable: false, width: 72),
    data_table.column("reason", "What's wrong", sortable: false, cell_class: "wrap"),
  ]
  live table = data_table.table(@rows, row => "{row.line}", @columns)

  <p class="alert danger" role="alert">
    "This list can't be imported. It has {faults.size.with_noun("faulty line", "faulty lines")}."
  </p>
  <data_table.Table table={@table} label="Faulty lines" cards={false}/>
  if @table.page_count > 1 { <data_table.Footer table={@table}/> }
}

data FigureRow { name: Text, now: Int, after: Int }

FigureRow is fields.Fields

fn figure_rows(comparison: Comparison) -> List<FigureRow> {
  Comparison { now, after, plan: _ } = comparison
  var rows: List<FigureRow> = [
    FigureRow { name: "Pieces", now: now.pieces, after: after.pieces },
    FigureRow { name: "Length in frames", now: now.length, after: after.length },
  ]
  for i, total in now.uncleared {
    name: Text = "Frames uncleared for {total.use.name}"
    rows.push(FigureRow { name, now: total.frames, after: after.uncleared[i].frames })
  }

  rows
}

view ComparisonTable(comparison: Comparison) {
  live columns = [
    data_table.column("name", "The cut", sortable: false, cell_class: "wrap"),
    data_table.column("now", "Now", sortable: false, width: 88),
    data_table.column("after", "After", sortable: false, width: 88),
  ]
  live table = data_table.table(figure_rows(comparison), row => row.name, @columns, is_paged: false)

  <data_table.Table table={@table} label="Now and after importing" cards={false}/>
  <p class="muted">
    "Importing replaces the whole cut. The takes, the log and the answers stay as they are."
  </p>
}
