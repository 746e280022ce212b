import site
import widgets/dialog
import widgets/shortcuts
import widgets/toasts
import widgets/tooltips
import ./editor
import ./views/block_list { BlockList }
import ./views/desk { Desk }
import ./views/page_settings { PageSettings }
import ./views/palette { Palette }
import ./views/printing { Printout }
import ./views/top_bar { TopBar }
import ./worksheet/worksheet { Worksheet }

// No change loses a lock or a typed problem unless the teacher agrees, or it's the one that she's
// unlocking or removing.
claim before editor.commit(next, _) {
  (Worksheet.locks_lost_in(_, next.worksheet) returned 0
      and Worksheet.typed_lost_in(_, next.worksheet) returned 0)
    or dialog.confirm returned true
    or Worksheet.toggle_lock called
    or Worksheet.remove_typed called
}

const config = site.Config { base: "./" }

type Shortcut = undo | redo

const commands = [
  shortcuts.Command { id: Shortcut.undo, label: "Undo", keys: "mod+z" },
  shortcuts.Command { id: Shortcut.redo, label: "Redo", keys: "mod+shift+z" },
]

view Page() {
  var listener = shortcuts.Listener()

  fn hear(key: KeyEvent) {
    pressed = @listener.press(key, commands) else return
    match pressed {
      :undo => editor.undo_change()
      :redo => editor.redo_change()
    }
  }

  <div on.keydown={hear(event)}>
    <Builder/>
    <Printout/>
  </div>
}

view Builder() {
  <div class="app">
    <TopBar/>
    <aside class="sidebar" aria-label="Blocks and settings">
      <Palette/>
      <BlockList/>
      <PageSettings/>
    </aside>
    <Desk/>
    <dialog.ConfirmDialog/>
    <toasts.ToastList/>
    <tooltips.Tooltips/>
  </div>
}
