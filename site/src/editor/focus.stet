// Where the keyboard's focus is.

// A change can move problems about on the paper, so if one has the focus, it's given back.
internal fn keep_on_problem(make_change: fn()) {
  focused = Window.find(".problem-tools :focus", "id")
  make_change()
  if focused.first() is some((id, _)) { Window.focus(id) }
}
