// Where new blocks come from.
import icons { Icon }
import extra/sortable/dragging
import widgets/menus
import ../editor/commands
import ../editor/current
import ../worksheet/presets { Kind, Trouble }
import ../worksheet/worksheet
import ./landing
import ./problem_field { ProblemField }

pub view Palette() {
  live is_full = current.doc.worksheet.blocks.size == worksheet.most_blocks

  <section>
    <div class="heading">
      <h2>"Add a block"</h2>
      <TroubleMenu is_full={@is_full}/>
    </div>
    <Tiles is_full={@is_full}/>
    <ProblemField label="A problem they got wrong" action_label="More like this" hint="503 − 278"/>
    if @is_full {
      <small>"A worksheet holds up to {worksheet.most_blocks} blocks."</small>
    }
  </section>
}

// A tile can be clicked, or dragged to a place on the paper.
view Tiles(is_full: Bool) {
  var held: Kind? = none
  live drag = dragging.drag<Kind>(
    on.lift: lift(value),
    on.follow: aim(),
    on.drop: put_down(),
    on.cancel: let_go(),
  )

  fn lift(kind: Kind) {
    @held = kind
    aim()
  }

  fn aim() { landing.aim(@drag.pointer.x, @drag.pointer.y) }

  fn put_down() {
    kind = @held else return
    match landing.spot {
      :before(id) => commands.add_block(kind.recipe(), before: id)
      :last => commands.add_block(kind.recipe())
      :nowhere => {}
    }

    let_go()
  }

  fn let_go() {
    @held = none
    landing.clear()
  }

  task hear_escape {
    run while @held is not none

    await Window.wait_for_key("Escape")
    @drag.stop()
    let_go()
  }

  <div
    class="tiles"
    class.lifted={@held is not none}
    on.touchmove={if @drag.is_lifted { event.prevent_default() }}
  >
    for kind in Kind.all {
      <button
        class="plain tile {kind.name}"
        aria-label="Add {kind.label.lower_ascii()}"
        disabled={is_full}
        on.click={commands.add_block(kind.recipe())}
        on.pointerdown={if not is_full { @drag.begin(kind, event.handle) }}
      >
        <span class="sign">{kind.sign}</span>
        {kind.label}
      </button>
    }
  </div>
  if @held is some(kind) {
    <div class="held {kind.name}" style.left="{@drag.pointer.x}px" style.top="{@drag.pointer.y}px">
      <span class="sign">{kind.sign}</span>
      match landing.spot {
        :nowhere => "Drop it on the paper"
        :before(_) => "Add it at the line"
        :last => "Add it at the end"
      }
    </div>
  }
}

view TroubleMenu(is_full: Bool) {
  <menus.Menu class="small" disabled={is_full}>
    view label() {
      "What did they find hard?" <Icon name={icons.chevron_down}/>
    }
    for trouble in Trouble.all {
      kind = presets.kind_of(trouble.recipe())
      <menus.MenuItem aria-label={trouble.label} on.click={commands.add_block(trouble.recipe())}>
        <span class="trouble {kind.name}">
          <span class="sign">{kind.sign}</span>
          {trouble.label}
          <small>{trouble.example}</small>
        </span>
      </menus.MenuItem>
    }
  </menus.Menu>
}
