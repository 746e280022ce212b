// A block's count of problems. It waits to be entered, since on the way to 15 it reads 1.
import widgets/toasts
import ../editor/focus
import ../worksheet/block { Count }
import ../worksheet/messages

// Only one card is open at a time, so there's only one such field.
const field_id: HtmlName = "count"

pub view CountField(count: Count, on.enter: Count) {
  // What's been typed in the count's place, and not yet entered.
  var begun: Text? = none

  fn enter() {
    text = @begun.take() else return
    if text.trim().to_int() is some(number) and Count.of(number) is some(wanted) {
      on.enter(wanted)
    } else {
      toasts.show(messages.not_a_count, kind: :error)
    }
  }

  // A switch to another window blurs the field too, but it keeps the focus and she may type on.
  fn leave() {
    if not focus.is_on(field_id) { enter() }
  }

  <label class="setting">
    <span>"Problems"</span>
    <input
      id={field_id}
      class={focus.field_class(@begun is not none)}
      value={@begun else "{count}"}
      inputmode="numeric"
      placeholder="1 to {block.most_problems}"
      autocomplete="off"
      on.input={@begun = value}
      on.keydown.enter.prevent={enter()}
      on.blur={leave()}
    />
  </label>
}
