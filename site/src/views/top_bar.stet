import icons { Icon }
import ../editor
import ./file_menu { FileMenu }
import ./printing { PrintButton }

pub view TopBar() {
  <header class="top-bar">
    <h1>"Arithmetic Worksheet Builder"</h1>
    <button
      class="ghost icon"
      aria-label="Undo"
      data-tip="Undo"
      disabled={not editor.can_undo}
      on.click={editor.undo_change()}
    >
      <Icon name={icons.undo_2}/>
    </button>
    <button
      class="ghost icon"
      aria-label="Redo"
      data-tip="Redo"
      disabled={not editor.can_redo}
      on.click={editor.redo_change()}
    >
      <Icon name={icons.redo_2}/>
    </button>
    <FileMenu/>
    <PrintButton/>
  </header>
}
