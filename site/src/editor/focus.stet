// Where the keyboard's focus is. `Window.find` is the only way to ask, and it gives each match's
// value for an attribute, along with whether that match has the focus.

// This stays true while another window is in front, which `:focus` in a selector doesn't.
pub fn is_on(id: Str) -> Bool {
  Window.find("#{id}", "id").any(((_, has_focus)) => has_focus)
}

// No style uses this class. It's how `is_in_begun_text` knows such a field.
const begun_class: Literal = "begun"

// The class for a field whose text waits to be entered, such as a count or a problem.
pub fn field_class(has_begun_text: Bool) -> Literal {
  if has_begun_text { begun_class } else { "" }
}

// Whether the teacher is in one of those fields, and has begun some text and not yet entered it.
pub fn is_in_begun_text() -> Bool {
  not Window.find("input.{begun_class}:focus", "id").is_empty()
}

// A change can move problems about on the paper, so if one has the focus, it's given back. That
// relies on the ids in views/problem_tools.stet, which follow a problem.
internal fn keep_on_problem(make_change: fn()) {
  focused = Window.find(".problem-tools :focus", "id")
  make_change()
  if focused.first() is some((id, _)) { Window.focus(id) }
}
