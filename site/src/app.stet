import site
import widgets/dialog
import widgets/shortcuts
import widgets/toasts
import widgets/tooltips
import ./editor/focus
import ./editor/history
import ./views/block_list { BlockList }
import ./views/desk { Desk }
import ./views/page_settings { PageSettings }
import ./views/palette { Palette }
import ./views/printing { Printout }
import ./views/top_bar { TopBar }
import ./worksheet/worksheet { Worksheet }

// No change loses a lock or a typed problem unless the teacher agrees, or it's the one that she's
// unlocking or removing.
claim before history.commit(next, _) {
  (Worksheet.locks_lost_in(_, next.worksheet) returned 0
      and Worksheet.typed_lost_in(_, next.worksheet) returned 0)
    or dialog.confirm returned true
    or Worksheet.toggle_lock called
    or Worksheet.remove_typed called
}

const config = site.Config { base: "./" }

type Shortcut = undo | redo

const commands = [
  shortcuts.Command { id: Shortcut.undo, label: "Undo", keys: "mod+z" },
  shortcuts.Command { id: Shortcut.redo, label: "Redo", keys: "mod+shift+z" },
  shortcuts.Command { id: Shortcut.redo, label: "Redo", keys: "mod+y" },
]

// The worksheet is left alone under a question, and from text that's begun and not yet entered.
fn obey(shortcut: Shortcut) {
  is_asking = not Window.find("dialog[open]", "id").is_empty()
  if is_asking or focus.is_in_begun_text() { return }
  match shortcut {
    :undo => history.undo_change()
    :redo => history.redo_change()
  }
}

view Page() {
  var listener = shortcuts.Listener()

  // Even a text field doesn't keep these keys. The browser has one history for all of the fields,
  // so its own Undo would change whichever was typed in last.
  fn hear(key: KeyEvent) {
    obey(@listener.press(KeyEvent { ..key, in_text_field: false }, commands) else return)
  }

  // The browser's own Undo can still be reached from its menus, and by keys in a dialog.
  fn intercept(editing: TextEvent) {
    shortcut: Shortcut = match editing.input_type {
      "historyUndo" => :undo
      "historyRedo" => :redo
      else => return
    }

    editing.prevent_default()
    obey(shortcut)
  }

  <div on.keydown={hear(event)} on.beforeinput={intercept(event)}>
    <Builder/>
    <Printout/>
  </div>
}

view Builder() {
  <div class="app">
    <TopBar/>
    <aside class="sidebar" aria-label="Blocks and settings">
      <Palette/>
      <BlockList/>
      <PageSettings/>
    </aside>
    <Desk/>
    <dialog.ConfirmDialog/>
    <toasts.ToastList/>
    <tooltips.Tooltips/>
  </div>
}
