// The preview of one version, with the controls that act on it.
import icons { Icon }
import widgets/tabs
import ../editor
import ./paper { Paper }
import ./versions { Versions }

pub view Desk() {
  <main class="desk">
    <div class="pinned">
      <DeskBar/>
      <Notices/>
    </div>
    <tabs.Panel id="versions" class="preview">
      <Paper doc={editor.doc} version={editor.version} is_key={editor.is_key} has_tools/>
    </tabs.Panel>
  </main>
}

view DeskBar() {
  <div class="desk-bar">
    <Versions/>
    <div class="segmented" role="group" aria-label="Show">
      <button aria-pressed={not editor.is_key} on.click={editor.show_key(false)}>
        "Pupil’s sheet"
      </button>
      <button aria-pressed={editor.is_key} on.click={editor.show_key(true)}>"Worked key"</button>
    </div>
    <button
      class="reroll-all"
      data-tip="New problems on every version, except the locked ones"
      disabled={editor.doc.worksheet.blocks.is_empty()}
      on.click={editor.reroll(:everything)}
    >
      <Icon name={icons.dices}/>"Reroll all"
    </button>
  </div>
}

view Notices() {
  <div class="notices" role="status">
    if editor.is_unreadable {
      <p class="alert warning">"Your saved worksheet couldn’t be read, so this is the sample."</p>
    }
    for at, it in editor.doc.worksheet.blocks {
      for notice in editor.notices(it) { <p class="alert warning">"Block {at + 1}: {notice}"</p> }
    }
  </div>
}
