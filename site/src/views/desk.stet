// The preview of one version, with the controls that act on it.
import icons { Icon }
import widgets/tabs
import ../editor
import ../worksheet/messages
import ./paper { Paper }
import ./versions { Versions }

pub view Desk() {
  <main class="desk">
    <div class="pinned">
      <DeskBar/>
      <Notices/>
    </div>
    <tabs.Panel id="versions" class="preview">
      <Paper doc={editor.doc} version={editor.version} is_key={editor.is_key} has_tools/>
    </tabs.Panel>
  </main>
}

view DeskBar() {
  <div class="desk-bar">
    <Versions/>
    <div class="segmented" role="group" aria-label="Show">
      <button aria-pressed={not editor.is_key} on.click={editor.show_key(false)}>
        "Pupil’s sheet"
      </button>
      <button aria-pressed={editor.is_key} on.click={editor.show_key(true)}>"Worked key"</button>
    </div>
    <button
      class="reroll-all"
      data-tip="New problems on every version, except the locked ones"
      disabled={editor.doc.worksheet.blocks.is_empty()}
      on.click={editor.reroll(:everything)}
    >
      <Icon name={icons.dices}/>"Reroll all"
    </button>
  </div>
}

fn all_notices() -> List<Text> {
  var found = List<Text>()
  if editor.is_unsaved { found.push(messages.unsaved) }
  if editor.is_unreadable { found.push(messages.unreadable_save) }
  for at, it in editor.doc.worksheet.blocks {
    for notice in editor.notices(it) { found.push("Block {at + 1}: {notice}") }
  }

  found
}

// They scroll if there are too many for the window, so the page says how many there are.
view Notices() {
  live all = all_notices()

  if @all.size > 1 { <p class="notice-count">"{@all.size} notices"</p> }
  <div class="notices" role="status">
    for notice in @all { <p class="alert warning">{notice}</p> }
    if @all.size > 1 {
      <div class="more" aria-hidden="true"><span>"More below ↓"</span></div>
    }
  </div>
}
