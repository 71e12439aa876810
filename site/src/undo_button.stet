// Where an editor undoes the last import.
import icons { Icon }
import locale
import widgets/toasts
import ../../src/undoing { Undo }
import ./forms { FormDialog }

// `dialog.confirm` would drop its question when the button goes, and the editor wouldn't learn why.
pub view UndoButton(is_offered: Bool) {
  // This doesn't follow other editors' changes, since confirming goes by what was asked.
  var asked: Undo? = none

  action confirm(undo: Undo) {
    skip if running

    @asked = none
    await Server.undoing.confirm(undo)
    toasts.show("The import has been undone.")
  }

  if is_offered {
    <button disabled={confirm.running} on.click={@asked = await Server.undoing.preview()}>
      <Icon name={icons.undo_2}/>"Undo import"
    </button>
  }
  if @asked is some(undo) {
    <FormDialog
      title="Undo the import of {locale.date_time(undo.imported_at)}?"
      on.close={@asked = none}
    >
      <p>
        "The cut from just before it comes back, with {undo.pieces.with_noun("piece", "pieces")} "
        "and {undo.length.with_noun("frame", "frames")}. There's no redo."
      </p>
      <footer class="row choices">
        <button type="button" on.click={@asked = none}>"Cancel"</button>
        <button class="danger" on.click={confirm(undo)}>"Undo the import"</button>
      </footer>
    </FormDialog>
  }
}
