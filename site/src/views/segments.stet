// A labeled row of buttons, of which one is chosen.
pub view Segments(label: Str, children: view(), hint: Str = "") {
  <div class="setting" role="group" aria-label={label}>
    <span>{label}</span>
    <div class="segmented">children()</div>
    if not hint.is_empty() { <small>{hint}</small> }
  </div>
}
