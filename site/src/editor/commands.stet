// Every way that a teacher can change the document, apart from Undo and Redo.
import widgets/toasts
import ../arithmetic/problem { Problem, Recipe }
import ../paper/pages { Squares }
import ../worksheet/block { Block, Line }
import ../worksheet/choices
import ../worksheet/document { Document }
import ../worksheet/messages
import ../worksheet/presets
import ../worksheet/worksheet { Scope, Worksheet }
import ./asking { commit_if_agreed }
import ./current { changed }
import ./history { Field }
import ./showing

fn new_seed() -> Int { Random.below(1 << 48) }

// Makes a change, asking first if it has to, for a command that needn't wait for the answer.
action propose(next: Document, field: Field? = none) {
  skip if running

  _ = await commit_if_agreed(next, field: field)
}

pub fn reroll(scope: Scope) {
  next = changed(it => it.worksheet.reroll(scope, new_seed()))
  if next == current.doc { toasts.show(messages.nothing_changed(next.worksheet)) }
  propose(next)
}

// This doesn't ask, since the only lock that it can lose is the one that she's pressing.
pub fn toggle_lock(chosen: Problem) {
  history.commit(changed(it => it.worksheet.toggle_lock(showing.sheet_index, chosen)))
}

pub fn add_block(recipe: Recipe, before: Int? = none) {
  var next = copy current.doc
  count = presets.starting_count(recipe, next.squares)
  id = next.worksheet.add_block(recipe, count, new_seed()) else return
  next.worksheet.move_block(id, before)
  propose(next)
  showing.show_new_block(id)
}

pub type Outcome = added | refused(reason: Text) | called_off

// Starts a block that has a typed problem, and all of its traits.
pub fn add_block_like(wanted: Problem) -> Outcome {
  var next = copy current.doc
  recipe = choices.recipe_like(wanted)
  count = presets.starting_count(recipe, next.squares)
  id = next.worksheet.add_block_with(wanted, recipe, count, new_seed()) catch why {
    return :refused(messages.refusal(why, wanted, recipe))
  }

  if not await commit_if_agreed(next, cause: :typing) { return :called_off }
  showing.show_new_block(id)
  :added
}

pub fn add_typed(id: Int, wanted: Problem) -> Outcome {
  var next = copy current.doc
  place = next.worksheet.blocks.find_where(it => it.id == id) else return :called_off
  next.worksheet.add_typed(place, wanted, new_seed()) catch why {
    return :refused(messages.refusal(why, wanted, next.worksheet.blocks[place].recipe))
  }

  if not await commit_if_agreed(next, cause: :typing) { return :called_off }
  showing.show_on_paper(id)
  :added
}

// Like the lock button, this doesn't ask.
pub fn remove_typed(unwanted: Problem) {
  history.commit(changed(it => it.worksheet.remove_typed(unwanted, new_seed())))
}

pub fn move_block(id: Int, before: Int?) {
  propose(changed(it => it.worksheet.move_block(id, before)))
}

pub fn remove_block(id: Int) {
  propose(changed(it => it.worksheet.remove_block(id, new_seed())))
}

pub fn update_block(asked: Block) {
  propose(changed(it => it.worksheet.update_block(asked, new_seed())))
  showing.show_on_paper(asked.id)
}

pub fn add_version() {
  letter = current.doc.worksheet.free_letter() else return
  propose(changed(it => it.worksheet.add_version(new_seed())))
  showing.show_letter(letter)
}

pub fn remove_version() {
  propose(changed(it => it.worksheet.remove_version(showing.sheet_index)))
}

pub fn set_title(title: Line) { propose(Document { ..current.doc, title }, field: :title) }

pub fn set_instruction(asked: Block, instruction: Line) {
  next = changed(it => it.worksheet.update_block(Block { ..asked, instruction }, new_seed()))
  propose(next, field: :instruction(asked.id))
}

pub fn set_squares(squares: Squares) { propose(Document { ..current.doc, squares }) }

pub fn set_grid(shows_grid: Bool) { propose(Document { ..current.doc, shows_grid }) }

pub fn start_afresh() {
  load(Document { worksheet: Worksheet() }, messages.started_afresh)
}

pub fn open(file: Document) { load(file, messages.opened) }

// Puts another worksheet in this one's place, as a step that can be undone.
action load(other: Document, news: Text) {
  skip if running

  var next = copy other
  next.worksheet.top_up(new_seed())
  if not await commit_if_agreed(next) { return }
  showing.start_over()
  toasts.show(news)
}

// Puts a file's blocks after this worksheet's own, as one step that can be undone.
pub action add_blocks_of(file: Worksheet) {
  skip if running

  var next = copy current.doc
  first = next.worksheet.add_blocks_of(file, new_seed()) catch why {
    return toasts.show(messages.obstacle(why), kind: :error)
  }

  if not await commit_if_agreed(next, cause: :joining(file)) { return }
  showing.show_new_block(first)
  toasts.show(messages.added_blocks(file.blocks.size))
}
