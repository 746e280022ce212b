// Where new blocks come from.
import icons { Icon }
import widgets/menus
import ../editor
import ../worksheet/presets { Kind, Trouble }
import ../worksheet/worksheet

pub view Palette() {
  live is_full = editor.doc.worksheet.blocks.size == worksheet.most_blocks

  <section>
    <div class="heading">
      <h2>"Add a block"</h2>
      <TroubleMenu is_full={@is_full}/>
    </div>
    <div class="tiles">
      for kind in Kind.all {
        <button
          class="plain tile {kind.name}"
          aria-label="Add {kind.label.lower_ascii()}"
          disabled={@is_full}
          on.click={editor.add_block(kind.recipe())}
        >
          <span class="sign">{kind.sign}</span>
          {kind.label}
        </button>
      }
    </div>
    if @is_full {
      <small>"A worksheet holds up to {worksheet.most_blocks} blocks."</small>
    }
  </section>
}

view TroubleMenu(is_full: Bool) {
  <menus.Menu class="small" disabled={is_full}>
    view label() {
      "What did they find hard?" <Icon name={icons.chevron_down}/>
    }
    for trouble in Trouble.all {
      kind = presets.kind_of(trouble.recipe())
      <menus.MenuItem aria-label={trouble.label} on.click={editor.add_block(trouble.recipe())}>
        <span class="trouble {kind.name}">
          <span class="sign">{kind.sign}</span>
          {trouble.label}
          <small>{trouble.example}</small>
        </span>
      </menus.MenuItem>
    }
  </menus.Menu>
}
