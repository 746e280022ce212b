// The settings inside an open block's card.
import ../arithmetic/fractions { Operation }
import ../arithmetic/problem { Recipe }
import ../editor/commands
import ../search/pool { Pool }
import ../worksheet/block { Block }
import ../worksheet/choices { Choice }
import ../worksheet/wording
import ./count_field { CountField }
import ./problem_field { ProblemField }
import ./segments { Segments }

pub view BlockEditor(asked: Block) {
  <div class="settings">
    <Traits
      recipe={asked.recipe}
      on.choose={commands.update_block(Block { ..asked, recipe: value })}
    />
    <CountField
      count={asked.count}
      on.enter={commands.update_block(Block { ..asked, count: value })}
    />
    <Segments label="Spare rows" hint="On top of the room that the steps need.">
      for spare_rows in 0..=block.most_spare_rows {
        <button
          aria-pressed={spare_rows == asked.spare_rows}
          aria-label="Spare rows: {spare_rows}"
          on.click={commands.update_block(Block { ..asked, spare_rows })}
        >
          "{spare_rows}"
        </button>
      }
    </Segments>
    <label class="setting">
      <span>"Instruction"</span>
      <input
        value={asked.instruction}
        maxlength={block.longest_line}
        placeholder={wording.usual_instruction(asked.recipe)}
        on.input={commands.set_instruction(asked, value)}
      />
    </label>
    <label>
      <input
        type="checkbox"
        role="switch"
        checked={asked.has_example}
        on.change={commands.update_block(Block { ..asked, has_example: checked })}
      />
      "Work the first one as an example"
    </label>
    <TypedProblems asked={asked}/>
  </div>
}

view TypedProblems(asked: Block) {
  <div class="typed-problems" role="group" aria-label="Typed problems" tabindex="-1">
    for it in asked.typed key it.question() {
      <div class="typed-problem">
        <span>{it.question()}</span>
        <button
          class="ghost small"
          aria-label="Remove {it.question()}"
          on.click={commands.remove_typed(it)}
        >
          "Remove"
        </button>
      </div>
    }
    <ProblemField label="Type a problem for this block" action_label="Add" block_id={asked.id}/>
  </div>
}

view Traits(recipe: Recipe, on.choose: Recipe) {
  live variety = Pool(recipe).variety()

  for it in choices.traits_of(recipe) {
    <Segments label={it.label} hint={it.hint}>
      for offered in it.choices {
        <ChoiceButton
          name={it.label}
          offered={offered}
          is_chosen={offered.recipe == recipe}
          on.choose={on.choose(offered.recipe)}
        />
      }
    </Segments>
  }
  <p class="variety">
    "Different problems with these traits: " <strong>{@variety.with_commas()}</strong>
  </p>
}

// A choice that would leave no problems is struck out. It can still be made, on the way to another.
view ChoiceButton(name: Str, offered: Choice, is_chosen: Bool, on.choose) {
  live is_dead_end = Pool(offered.recipe).variety() == 0

  <button
    class.dead-end={@is_dead_end}
    class.operation={Operation.all.any(it => it.sign == offered.label)}
    aria-label="{name}: {offered.label}"
    aria-pressed={is_chosen}
    data-tip={if @is_dead_end { "No problem has this along with the other traits" } else { none }}
    on.click={on.choose()}
  >
    {offered.label}
  </button>
}
