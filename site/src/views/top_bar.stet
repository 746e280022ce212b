import icons { Icon }
import ../editor/history
import ./file_menu { FileMenu }
import ./printing { PrintButton }

pub view TopBar() {
  <header class="top-bar">
    <h1>"Arithmetic Worksheet Builder"</h1>
    <button
      class="ghost icon"
      aria-label="Undo"
      data-tip="Undo"
      disabled={not history.can_undo}
      on.click={history.undo_change()}
    >
      <Icon name={icons.undo_2}/>
    </button>
    <button
      class="ghost icon"
      aria-label="Redo"
      data-tip="Redo"
      disabled={not history.can_redo}
      on.click={history.redo_change()}
    >
      <Icon name={icons.redo_2}/>
    </button>
    <FileMenu/>
    <PrintButton/>
  </header>
}
