// Where new blocks come from.
import ../editor
import ../worksheet/presets { Kind }
import ../worksheet/worksheet

pub view Palette() {
  live is_full = editor.doc.worksheet.blocks.size == worksheet.most_blocks

  <section>
    <h2>"Add a block"</h2>
    <div class="tiles">
      for kind in Kind.all {
        <button
          class="plain tile {kind.name}"
          aria-label="Add {kind.label.lower_ascii()}"
          disabled={@is_full}
          on.click={editor.add_block(kind.recipe())}
        >
          <span class="sign">{kind.sign}</span>
          {kind.label}
        </button>
      }
    </div>
    if @is_full {
      <small>"A worksheet holds up to {worksheet.most_blocks} blocks."</small>
    }
  </section>
}
