// Asking before a change loses a locked or a typed problem. The claim about it is in app.stet.
import widgets/dialog
import widgets/toasts
import ../worksheet/document { Document }
import ../worksheet/messages { Cause, Loss, Question }
import ./current
import ./history { Field }

// Makes a change, unless it would lose a locked or a typed problem and the teacher says no.
// Returns whether it was made.
internal fn commit_if_agreed(next: Document, cause: Cause = :other, field: Field? = none) -> Bool {
  loss = Loss {
    locked: current.doc.worksheet.locks_lost_in(next.worksheet),
    typed: current.doc.worksheet.typed_lost_in(next.worksheet),
    left_out: if cause is :joining(file) { file.locks_left_out_of(next.worksheet) } else { 0 },
  }

  is_agreed = loss.locked + loss.typed + loss.left_out == 0 or await ask(loss, cause)
  if is_agreed { history.commit(next, field: field) }
  is_agreed
}

// A yes is about the worksheet as it was, so it doesn't count if another tab has changed that.
fn ask(loss: Loss, cause: Cause) -> Bool {
  before = copy current.doc
  Question { heading, reason } = messages.discarding(loss, cause)
  if not await dialog.confirm(heading, detail: reason, accept: "Discard", is_destructive: true) {
    return false
  }

  if current.doc != before { toasts.show(messages.changed_meanwhile) }
  current.doc == before
}
