// The page's state, and every way that a teacher can change it.
import storage
import widgets/toasts
import ./arithmetic/problem { Problem }
import ./worksheet/document { Document }
import ./worksheet/worksheet { Scope }

live saved = storage.slot("worksheet", document.sample())
pub live doc = @saved.value

pub live version = 0
pub var is_key = false

pub fn show_key(is_shown: Bool) { @is_key = is_shown }

fn new_seed() -> Int { Random.below(1 << 48) }

fn changed(make_change: fn(edit Document)) -> Document {
  var next = @doc
  make_change(edit next)
  next
}

fn commit(next: Document) { @saved.set(next) }

pub fn reroll(scope: Scope) {
  next = changed(it => it.worksheet.reroll(scope, new_seed()))
  if next == @doc {
    toasts.show("Nothing changed. These problems are locked, or no others have their traits.")
  }

  commit(next)
}

pub fn toggle_lock(chosen: Problem) {
  commit(changed(it => it.worksheet.toggle_lock(@version, chosen)))
}
