// The preview of one version, with the controls that act on it.
import icons { Icon }
import widgets/tabs
import ../editor/commands
import ../editor/current
import ../editor/notices
import ../editor/showing
import ./paper { Paper }
import ./versions { Versions }

pub view Desk() {
  <main class="desk">
    <div class="pinned">
      <DeskBar/>
      <Notices/>
    </div>
    <tabs.Panel id="versions" class="preview">
      <Paper doc={current.doc} sheet_index={showing.sheet_index} is_key={showing.is_key} has_tools/>
    </tabs.Panel>
  </main>
}

view DeskBar() {
  <div class="desk-bar">
    <Versions/>
    <div class="segmented" role="group" aria-label="Show">
      <button aria-pressed={not showing.is_key} on.click={showing.show_key(false)}>
        "Pupil’s sheet"
      </button>
      <button aria-pressed={showing.is_key} on.click={showing.show_key(true)}>"Worked key"</button>
    </div>
    <button
      class="reroll-all"
      data-tip="New problems on every version, except the locked ones"
      disabled={current.doc.worksheet.blocks.is_empty()}
      on.click={commands.reroll(:everything)}
    >
      <Icon name={icons.dices}/>"Reroll all"
    </button>
  </div>
}

// They scroll if there are too many for the window, so the page says how many there are.
view Notices() {
  live all = notices.above_paper()

  if @all.size > 1 { <p class="notice-count">"{@all.size} notices"</p> }
  <div class="notices" role="status">
    for notice in @all { <p class="alert warning">{notice}</p> }
    if @all.size > 1 {
      <div class="more" aria-hidden="true"><span>"More below ↓"</span></div>
    }
  </div>
}
