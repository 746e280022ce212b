// How the browser keeps the worksheet, and what the page says while it can't.
import test_tabs { BrowserTab, css, open_blank_tab, open_tab, wait }
import ../worksheet/block { Block }
import ../worksheet/drafts { Draft }
import ../worksheet/fixtures { small_differences }
import ./helpers {
  locked_numbers, more_like, open_file, open_with_saved, problems, saved_file, set_count,
  start_new_worksheet,
}

with test_tabs

// A test can't kill the browser. But only the area :unsent is sure to outlast that, so this opens
// the page in another browser that has nothing else.
fn after_a_crash(tab: BrowserTab) -> BrowserTab {
  restarted = open_tab("/", browser: "restarted")
  for key in tab.stored_keys(:unsent) { restarted.store(:unsent, key, tab.stored(:unsent, key)) }
  restarted.reload()
  restarted
}

test "a lock outlasts a crash" {
  tab = open_tab("/")
  tab.click("Lock problem 9")
  expect after_a_crash(tab).attribute("Lock problem 9", "aria-pressed") == "true"
}

test "a worksheet that an earlier build saved still opens, and gives way to any change" {
  tab = open_blank_tab()
  tab.store(
    :local,
    "worksheet",
    `{"worksheet":{"blocks":[],"sheets":[{"entries":[]}]},"title":"Old"}`,
  )
  tab.visit("/")
  expect tab.value("Title") == "Old"
  tab.type("Title", "New")
  tab.click("Undo")
  expect after_a_crash(tab).value("Title") == "Old"
  tab.click("Redo")
  tab.reload()
  expect tab.value("Title") == "New"
}

test "even the sample can take the place of what an earlier build saved" {
  tab = open_tab("/")
  sample = saved_file(tab)
  tab.store(:local, "worksheet", sample.replace("Arithmetic practice", "Old"))
  expect tab.value("Title") == "Old"
  open_file(tab, sample)
  tab.reload()
  expect tab.value("Title") == "Arithmetic practice"
}

test "if the browser has no room to save, the page says so and keeps the change" {
  saved = Draft { blocks: [Block { id: 1, recipe: small_differences, count: 5 }] }
  tab = open_with_saved(saved.text())
  tab.set_storage_full(true)
  tab.click("Lock problem 2")
  expect tab.attribute("Lock problem 2", "aria-pressed") == "true" and problems(tab).size == 5
  expect tab.screen().contains("Your changes couldn’t be saved on this device.")
}

const unsaved = "Your changes couldn’t be saved on this device. Use “Save as a file” to keep them."

fn expect_only_the_warning(tab: BrowserTab) {
  expect tab.texts(css(".notices")) == [unsaved] and tab.count(css("#notices p")) == 0
}

test "the warning stays above the paper until a save works, and a file has the changes" {
  set_time_limit(120s)
  tab = open_tab("/")
  tab.set_storage_full(true)
  for label in ["Lock problem 2", "Lock problem 3", "Reroll all", "File"] {
    tab.click(label)
    expect_only_the_warning(tab)
  }

  tab.press("escape")
  file = saved_file(tab)
  expect_only_the_warning(tab)
  other = open_tab("/", browser: "other")
  open_file(other, file)
  expect locked_numbers(other) == ["2.", "3."] and problems(other) == problems(tab)

  tab.set_storage_full(false)
  expect tab.is_visible(unsaved)
  tab.click("Reroll all")
  expect not tab.is_visible(unsaved)
  tab.reload()
  expect locked_numbers(tab) == ["2.", "3."]
}

test "the warning comes before a block's notice, and counts as one" {
  tab = open_tab("/")
  tab.set_storage_full(true)
  for label in ["Block 2: Subtraction", "Borrows: 0"] { tab.click(label) }
  expect tab.is_visible("2 notices")
  expect tab.texts(css(".notices .alert"))
    == [unsaved, "Block 2: Found 0 of 6 problems. No problem has all these traits, so loosen one."]
}

type Change = lock | reroll | title | count | typed | version | new_worksheet | undo | redo

fn make(tab: BrowserTab, change: Change) {
  match change {
    :lock => tab.click("Lock problem 2")
    :reroll => tab.click("Reroll all")
    :title => tab.type("Title", "Week 4")
    :count => set_count(tab, 3)
    :typed => more_like(tab, "503-278")
    :version => tab.click("Add a version")
    :new_worksheet => start_new_worksheet(tab)
    :undo => tab.click("Undo")
    :redo => tab.click("Redo")
  }
}

// Whether a new tab, which starts on A, would show what this one does.
fn is_saved(tab: BrowserTab) -> Bool {
  tab.click("A")
  other = open_tab("/")
  paper = css("[role=tab], .preview, .locked")
  is_same = other.texts(paper) == tab.texts(paper)
  other.close()
  is_same
}

test "the page warns exactly while a reload would lose a change, whatever the change is" {
  set_time_limit(120s)
  tab = open_tab("/")
  for label in ["Remove block 4", "Remove block 3", "Undo"] { tab.click(label) }
  tab.set_storage_full(true)
  make(tab, each(Change.all))
  expect not is_saved(tab) and tab.is_visible(unsaved)

  // Nothing but a save takes it away.
  tab.press("escape")
  tab.hide()
  wait(10m)
  tab.show()
  for label in ["Worked key", "Pupil’s sheet"] { tab.click(label) }
  expect not is_saved(tab) and tab.is_visible(unsaved) and tab.count(css(".notices button")) == 0

  for at, is_full in [true, false, true, false] {
    tab.set_storage_full(is_full)
    tab.type("Title", "Try {at}")
    expect is_saved(tab) == not is_full and tab.is_visible(unsaved) == is_full
  }
}
