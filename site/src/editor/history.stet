// The steps that Undo and Redo go through.
import extra/undo
import ../worksheet/document { Document }
import ./current

var steps = undo.History<Document>.new(max_steps: 100)
pub live can_undo = @steps.can_undo()
pub live can_redo = @steps.can_redo()

// The field that the latest step was typed in. More typing there joins that step.
internal type Field = title | instruction(block_id: Int)
var typing_in: Field? = none

// Makes a change, without asking, as a step that can be undone.
internal fn commit(next: Document, field: Field? = none) {
  if next == current.doc { return }
  if field is none or field != @typing_in { @steps.record(current.doc) }
  @typing_in = field
  current.save(next)
}

// Undo would otherwise erase what another tab has done.
internal fn forget() {
  @steps.clear()
  @typing_in = none
}

pub fn undo_change() {
  if not @can_undo { return }
  @typing_in = none
  current.save(current.changed(it => _ = @steps.undo(edit it)))
}

pub fn redo_change() {
  if not @can_redo { return }
  @typing_in = none
  current.save(current.changed(it => _ = @steps.redo(edit it)))
}
