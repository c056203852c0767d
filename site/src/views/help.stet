import icons { Icon }
import widgets/dialog
import widgets/shortcuts as shortcut_widgets
import ../state/shortcuts

pub view ShortcutHelp() {
  var is_open = false

  <button
    class="icon wide-only"
    aria-label="Keyboard shortcuts"
    data-tip="Keyboard shortcuts"
    on.click={@is_open = true}
  >
    <Icon name={icons.keyboard}/>
  </button>
  if @is_open {
    <dialog.Dialog aria-label="Shortcuts" on.close={@is_open = false}>
      <div class="row">
        <h2>"Keyboard shortcuts"</h2>
        <button class="end" on.click={@is_open = false}>"Close"</button>
      </div>
      <shortcut_widgets.Sheet commands={shortcuts.commands}/>
    </dialog.Dialog>
  }
}
