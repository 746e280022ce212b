// The page's state, and every way that a teacher can change it.
import storage
import extra/undo
import widgets/dialog
import widgets/toasts
import ./arithmetic/problem { Problem, Recipe }
import ./paper/pages { Squares }
import ./worksheet/block { Block, Line }
import ./worksheet/choices
import ./worksheet/document { Document }
import ./worksheet/messages { Cause, Loss, Question }
import ./worksheet/overlap
import ./worksheet/presets
import ./worksheet/sheet { Letter }
import ./worksheet/worksheet { Scope, Worksheet }

// This area outlasts a crash of the browser.
live saved = storage.slot(
  "worksheet",
  document.sample(),
  from_text: document.from_saved,
  area: :unsent,
  shows_notice: false,
  on.outside_change: forget_history(),
)

// Earlier builds saved here. It's only read, and only counts until this build saves something.
live saved_earlier = storage.slot(
  "worksheet",
  document.sample(),
  from_text: document.from_saved,
  on.outside_change: forget_history(),
)

live has_saved = @saved.found is not none or @saved.is_unreadable
pub live doc = if @has_saved { @saved.value } else { @saved_earlier.value }

pub live is_unsaved = @saved.has_failed

pub live is_unreadable = if @has_saved {
  @saved.is_unreadable
} else {
  @saved_earlier.is_unreadable
}

// This outlasts its version, so a removal shows the next letter, and Undo goes back to this one.
var chosen_letter = Letter.a
pub live version = @doc.worksheet.version_near(@chosen_letter)
pub var is_key = false
pub var open_block: Int? = 1

var history = undo.History<Document>.new(max_steps: 100)
pub live can_undo = @history.can_undo()
pub live can_redo = @history.can_redo()

// The field that the latest step was typed in. More typing there joins that step.
type Field = title | instruction(block_id: Int)
var typing_in: Field? = none

live overlaps = overlap.by_block(@doc.worksheet)
pub live has_sharing = not @overlaps.is_empty()

pub fn notices(asked: Block) -> List<Text> {
  var found = List<Text>()
  if messages.shortage(asked, @doc.worksheet, @version) is some(notice) { found.push(notice) }
  if @overlaps.get(asked.id) is some(shared) { found.push(messages.sharing(shared)) }
  found
}

pub fn show_key(is_shown: Bool) { @is_key = is_shown }

fn new_seed() -> Int { Random.below(1 << 48) }

fn changed(make_change: fn(edit Document)) -> Document {
  var next = @doc
  make_change(edit next)
  next
}

// A change can move problems about on the paper, so if one has the focus, it's given back.
fn save(next: Document) {
  focused = Window.find(".problem-tools :focus", "id")
  @saved.set(next)
  if focused.first() is some((id, _)) { Window.focus(id) }
}

fn commit(next: Document, field: Field? = none) {
  if next == @doc { return }
  if field is none or field != @typing_in { @history.record(@doc) }
  @typing_in = field
  save(next)
}

// Undo would otherwise erase what another tab has done.
fn forget_history() {
  @history.clear()
  @typing_in = none
}

pub fn undo_change() {
  if not @can_undo { return }
  @typing_in = none
  save(changed(it => _ = @history.undo(edit it)))
}

pub fn redo_change() {
  if not @can_redo { return }
  @typing_in = none
  save(changed(it => _ = @history.redo(edit it)))
}

// Makes a change, unless it would lose a locked or a typed problem and the teacher says no.
// Returns whether it was made.
fn commit_if_agreed(next: Document, cause: Cause = :other, field: Field? = none) -> Bool {
  loss = Loss {
    locked: @doc.worksheet.locks_lost_in(next.worksheet),
    typed: @doc.worksheet.typed_lost_in(next.worksheet),
    left_out: if cause is :joining(file) { file.locks_left_out_of(next.worksheet) } else { 0 },
  }

  is_agreed = loss.locked + loss.typed + loss.left_out == 0 or await ask(loss, cause)
  if is_agreed { commit(next, field: field) }
  is_agreed
}

// The same, for a command that needn't wait for the answer.
action propose(next: Document, field: Field? = none) {
  skip if running

  _ = await commit_if_agreed(next, field: field)
}

// A yes is about the worksheet as it was, so it doesn't count if another tab has changed that.
fn ask(loss: Loss, cause: Cause) -> Bool {
  before = copy @doc
  Question { heading, reason } = messages.discarding(loss, cause)
  if not await dialog.confirm(heading, detail: reason, accept: "Discard", is_destructive: true) {
    return false
  }

  if @doc != before { toasts.show(messages.changed_meanwhile) }
  @doc == before
}

pub fn reroll(scope: Scope) {
  next = changed(it => it.worksheet.reroll(scope, new_seed()))
  if next == @doc { toasts.show(messages.nothing_changed(next.worksheet)) }
  propose(next)
}

pub fn toggle_lock(chosen: Problem) {
  commit(changed(it => it.worksheet.toggle_lock(@version, chosen)))
}

// In a narrow window the paper is below the settings, and scrolling to it would hide them.
fn show_on_paper(id: Int) {
  if Window.matches_media("(min-width: 56rem)") { Window.scroll_into_view("heading-{id}") }
}

pub fn toggle_open(id: Int) {
  @open_block = if @open_block == id { none } else { id }
}

pub fn add_block(recipe: Recipe, before: Int? = none) {
  var next = copy @doc
  count = presets.starting_count(recipe, next.squares)
  id = next.worksheet.add_block(recipe, count, new_seed()) else return
  next.worksheet.move_block(id, before)
  propose(next)
  show_new_block(id)
}

fn show_new_block(id: Int) {
  @open_block = id
  show_on_paper(id)
  Window.scroll_into_view("block-{id}")
}

pub type Outcome = added | refused(reason: Text) | called_off

// Starts a block that has a typed problem, and all of its traits.
pub fn add_block_like(wanted: Problem) -> Outcome {
  var next = copy @doc
  recipe = choices.recipe_like(wanted)
  count = presets.starting_count(recipe, next.squares)
  id = next.worksheet.add_block_with(wanted, recipe, count, new_seed()) catch why {
    return :refused(messages.refusal(why, wanted, recipe))
  }

  if not await commit_if_agreed(next, cause: :typing) { return :called_off }
  show_new_block(id)
  :added
}

pub fn add_typed(id: Int, wanted: Problem) -> Outcome {
  var next = copy @doc
  place = next.worksheet.blocks.find_where(it => it.id == id) else return :called_off
  next.worksheet.add_typed(place, wanted, new_seed()) catch why {
    return :refused(messages.refusal(why, wanted, next.worksheet.blocks[place].recipe))
  }

  if not await commit_if_agreed(next, cause: :typing) { return :called_off }
  show_on_paper(id)
  :added
}

pub fn remove_typed(unwanted: Problem) {
  commit(changed(it => it.worksheet.remove_typed(unwanted, new_seed())))
}

pub fn move_block(id: Int, before: Int?) {
  propose(changed(it => it.worksheet.move_block(id, before)))
}

pub fn remove_block(id: Int) {
  propose(changed(it => it.worksheet.remove_block(id, new_seed())))
}

pub fn update_block(asked: Block) {
  propose(changed(it => it.worksheet.update_block(asked, new_seed())))
  show_on_paper(asked.id)
}

pub fn show_version(chosen: Letter) { @chosen_letter = chosen }

pub fn add_version() {
  letter = @doc.worksheet.free_letter() else return
  propose(changed(it => it.worksheet.add_version(new_seed())))
  @chosen_letter = letter
}

pub fn remove_version() {
  propose(changed(it => it.worksheet.remove_version(@version)))
}

pub fn set_title(title: Line) { propose(Document { ..@doc, title }, field: :title) }

pub fn set_instruction(asked: Block, instruction: Line) {
  next = changed(it => it.worksheet.update_block(Block { ..asked, instruction }, new_seed()))
  propose(next, field: :instruction(asked.id))
}

pub fn set_squares(squares: Squares) { propose(Document { ..@doc, squares }) }

pub fn set_grid(shows_grid: Bool) { propose(Document { ..@doc, shows_grid }) }

pub fn start_afresh() {
  load(Document { worksheet: Worksheet() }, messages.started_afresh)
}

pub fn open(file: Document) { load(file, messages.opened) }

// Puts another worksheet in this one's place, as a step that can be undone.
action load(other: Document, news: Text) {
  skip if running

  var next = copy other
  next.worksheet.top_up(new_seed())
  if not await commit_if_agreed(next) { return }
  @chosen_letter = :a
  @open_block = none
  toasts.show(news)
}

// Puts a file's blocks after this worksheet's own, as one step that can be undone.
pub action add_blocks_of(file: Worksheet) {
  skip if running

  var next = copy @doc
  first = next.worksheet.add_blocks_of(file, new_seed()) catch why {
    return toasts.show(messages.obstacle(why), kind: :error)
  }

  if not await commit_if_agreed(next, cause: :joining(file)) { return }
  show_new_block(first)
  toasts.show(messages.added_blocks(file.blocks.size))
}
