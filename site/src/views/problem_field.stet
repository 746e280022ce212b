// A field to type a problem in, which says why if that's refused.
import ../arithmetic/typing
import ../editor/commands
import ../editor/focus

// The problem goes in the block that has this id, or with none it starts a block of its own.
pub view ProblemField(label: Str, action_label: Str, block_id: Int? = none, hint: Str? = none) {
  var text = ""
  var reason: Text? = none
  live id: HtmlName = if block_id is some(it) { "typing-{it}" } else { "typing" }

  // The field may be at the foot of the window, with the reason below it.
  fn refuse(why: Str) {
    @reason = why
    Window.scroll_into_view("{@id}-refusal")
  }

  fn submit() {
    @reason = none
    wanted = typing.parse(@text) catch mistake { return refuse(mistake.reason) }
    outcome = match block_id {
      some(chosen) => await commands.add_typed(chosen, wanted)
      none => await commands.add_block_like(wanted)
    }

    match outcome {
      :added => @text = ""
      :refused(why) => refuse(why)
      :called_off => {}
    }
  }

  <form class="problem-field" on.submit={await submit()}>
    <label for={@id}>{label}</label>
    <input
      id={@id}
      class={focus.field_class(not @text.is_empty())}
      value={edit @text}
      placeholder={hint}
      autocomplete="off"
      autocapitalize="off"
      spellcheck="false"
      aria-invalid={@reason is not none}
      aria-describedby={if @reason is none { none } else { "{@id}-refusal" }}
      on.input={@reason = none}
    />
    <button>{action_label}</button>
    if @reason is some(why) {
      <p id="{@id}-refusal" class="refusal danger" role="alert">{why}</p>
    }
  </form>
}
