// The document that's being edited, and how the browser keeps it.
import storage
import ../worksheet/document { Document }
import ./focus
import ./history

// This area outlasts a crash of the browser.
live saved = storage.slot(
  "worksheet",
  document.sample(),
  from_text: document.from_saved,
  area: :unsent,
  shows_notice: false,
  on.outside_change: history.forget(),
)

// Earlier builds saved here. It's only read, and only counts until this build saves something.
live saved_earlier = storage.slot(
  "worksheet",
  document.sample(),
  from_text: document.from_saved,
  on.outside_change: history.forget(),
)

live has_saved = @saved.found is not none or @saved.is_unreadable
pub live doc = if @has_saved { @saved.value } else { @saved_earlier.value }

pub live is_unsaved = @saved.has_failed

pub live is_unreadable = if @has_saved {
  @saved.is_unreadable
} else {
  @saved_earlier.is_unreadable
}

// A copy of the document, with a change made to it.
internal fn changed(make_change: fn(edit Document)) -> Document {
  var next = @doc
  make_change(edit next)
  next
}

// This is for history.stet. A command goes through that, so that it can be undone.
internal fn save(next: Document) { focus.keep_on_problem(() => @saved.set(next)) }
