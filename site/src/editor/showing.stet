// What's on the screen: which version, its key or the pupil's sheet, and the open card. None of it
// is saved or undone.
import ../worksheet/sheet { Letter }
import ./current

// This outlasts its version, so a removal shows the next letter, and Undo goes back to this one.
var chosen_letter = Letter.a
pub live sheet_index = current.doc.worksheet.sheet_index_near(@chosen_letter)
pub var is_key = false
pub var open_block: Int? = 1

pub fn show_letter(letter: Letter) { @chosen_letter = letter }

pub fn show_key(is_shown: Bool) { @is_key = is_shown }

pub fn toggle_open(id: Int) {
  @open_block = if @open_block == id { none } else { id }
}

// In a narrow window the paper is below the settings, and scrolling to it would hide them. The
// width is the one at which style.css puts them side by side.
internal fn show_on_paper(id: Int) {
  if Window.matches_media("(min-width: 56rem)") { Window.scroll_into_view("heading-{id}") }
}

internal fn show_new_block(id: Int) {
  @open_block = id
  show_on_paper(id)
  Window.scroll_into_view("block-{id}")
}

// Another worksheet starts on its first version, with no card open.
internal fn start_over() {
  @chosen_letter = :a
  @open_block = none
}
