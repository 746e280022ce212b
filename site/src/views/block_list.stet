// The worksheet's blocks in order, each on a card.
import icons { Icon }
import extra/sortable { Sortable }
import ../editor/commands
import ../editor/current
import ../editor/notices
import ../editor/showing
import ../worksheet/block { Block }
import ../worksheet/presets
import ../worksheet/wording
import ./block_editor { BlockEditor }

pub view BlockList() {
  live blocks = current.doc.worksheet.blocks

  <section class="blocks" tabindex="-1">
    <h2>"On this worksheet"</h2>
    if @blocks.is_empty() {
      <p class="empty">"There are no blocks yet. Choose one above."</p>
    }
    <Sortable
      items={@blocks}
      id={it => it.id}
      name={it => wording.summary(it.recipe)}
      label="Blocks"
      by_handle_only
      on.move={commands.move_block(value.id, value.before)}
    >
      view row(it) {
        <Card asked={it} number={1 + (@blocks.find(it) else 0)}/>
      }
    </Sortable>
  </section>
}

view Card(asked: Block, number: Int) {
  kind = presets.kind_of(asked.recipe)
  is_open = showing.open_block == asked.id

  <div id="block-{asked.id}" class="block {kind.name}" class.open={is_open}>
    <div class="block-head">
      <button
        class="plain opener"
        aria-label="Block {number}: {kind.label}"
        aria-expanded={is_open}
        on.click={showing.toggle_open(asked.id)}
      >
        <span class="sign">{kind.sign}</span>
        <span>
          <strong>{kind.label}<Icon name={icons.chevron_down}/></strong>
          <small>{wording.summary(asked.recipe)}</small>
        </span>
      </button>
      <button
        class="ghost icon small"
        aria-label="Reroll block {number}"
        data-tip="Reroll this block on this version"
        on.click={commands.reroll(:block(showing.sheet_index, asked.id))}
      >
        <Icon name={icons.refresh_cw}/>
      </button>
      <button
        class="ghost icon small"
        aria-label="Remove block {number}"
        data-tip="Remove this block"
        on.click={commands.remove_block(asked.id)}
      >
        <Icon name={icons.trash_2}/>
      </button>
    </div>
    if is_open { <BlockEditor asked={asked}/> }
    for notice in notices.on_card(asked) { <p class="alert warning">{notice}</p> }
  </div>
}
