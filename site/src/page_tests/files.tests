import test_tabs { BrowserTab, TabStorageArea, css, open_tab }
import ./helpers {
  both_versions, locked_numbers, open_file, problems, saved_file, start_new_worksheet,
}
import ../worksheet/block { Block }
import ../worksheet/drafts { Draft, dealt }
import ../worksheet/fixtures { small_differences, sums }

with test_tabs

test "a saved file brings back its problems and its locks" {
  tab = open_tab("/")
  tab.click("Reroll all")
  tab.click("Lock problem 9")
  before = problems(tab)
  file = saved_file(tab)
  expect tab.downloads()[0].name == "Arithmetic practice.json"
  start_new_worksheet(tab)
  tab.click("Discard")
  expect problems(tab).is_empty() and tab.is_disabled("Print")
  expect tab.is_visible("Add a block, and its problems will appear here.")

  open_file(tab, file)
  expect problems(tab) == before and tab.attribute("Lock problem 9", "aria-pressed") == "true"
  tab.click("Undo")
  expect problems(tab).is_empty()
}

test "a file is named after the title, without the spaces at its ends" {
  (title, name) = each((" Week 4 ", "Week 4.json"), ("   ", "Worksheet.json"))
  tab = open_tab("/")
  tab.type("Title", title)
  _ = saved_file(tab)
  expect tab.downloads().map(it => it.name) == [name]
}

fn expect_page_settings(tab: BrowserTab, title: Str, squares: Str, shows_grid: Bool) {
  expect tab.value("Title") == title and tab.attribute(squares, "aria-pressed") == "true"
  expect tab.is_checked("Draw the grid lines") == shows_grid
}

test "a new worksheet has the usual settings, and one Undo brings back the last one" {
  set_time_limit(120s)
  tab = open_tab("/")
  before = both_versions(tab)
  tab.type("Title", "Week 4")
  for label in ["9 mm", "Draw the grid lines", "File", "New worksheet"] { tab.click(label) }
  expect tab.is_visible("Here’s a blank worksheet. Undo brings back the last one.")
  expect problems(tab).is_empty() and tab.texts(css("[role=tab]")) == ["A"]
  expect_page_settings(tab, "Arithmetic practice", "6 mm", true)

  tab.click("Undo")
  expect_page_settings(tab, "Week 4", "9 mm", false)
  expect tab.texts(css("[role=tab]")) == ["A", "B"]
  expect both_versions(tab) == before and before.all(it => it.size == 22)
}

test "a file that isn't a worksheet changes nothing" {
  tab = open_tab("/")
  open_file(tab, `{"title":"Marks"}`)
  expect tab.is_visible("That file isn’t a worksheet from this page, or it’s damaged.")
  expect problems(tab).size == 22 and tab.is_disabled("Undo")
}

// Tries it where this build saves, and where earlier ones did.
fn open_with_saved(text: Str) -> BrowserTab {
  tab = open_tab("/")
  tab.store(each(TabStorageArea.unsent, TabStorageArea.local), "worksheet", text, is_heard: false)
  tab.reload()
  tab
}

test "the page says so if what it had saved is damaged" {
  tab = open_with_saved("oops")

  // With nothing to undo or redo, these mustn't save the sample in its place.
  for key in ["ctrl+z", "ctrl+shift+z"] { tab.press(key) }
  expect tab.texts(css(".alert"))
    == ["Your saved worksheet couldn’t be read, so this is the sample."]
  tab.click("Reroll all")
  expect tab.count(css(".alert")) == 0
}

// One block, with 9 − 1 on version A, and 9 − 1 to 9 − 5 on B. The last few of those are locked.
fn five_problems(count: Int, locked: Int) -> Text {
  all: List<Text> = ["9 − 1", "9 − 2", "9 − 3", "9 − 4", "9 − 5"]
  Draft {
    blocks: [Block { id: 1, recipe: small_differences, count }],
    sheets: [dealt(1, ["9 − 1"]), dealt(1, all, locked: all[5 - locked..])],
  }.text()
}

test "a block that's read with too many problems loses its last unlocked ones" {
  (count, locked, expected) =
    each((2, 0, "9−1 9−2"), (2, 1, "9−1 9−5"), (2, 3, "9−3 9−4 9−5"), (5, 0, "9−1 9−2 9−3 9−4 9−5"))

  is_file = each(true, false)
  tab = if is_file { open_tab("/") } else { open_with_saved(five_problems(count, locked)) }
  if is_file {
    open_file(tab, five_problems(count, locked))
    tab.click("Block 1: Subtraction")
  }

  tab.click("B")
  expect problems(tab).join(" ") == expected
  expect tab.value("Problems") == "{max(count, locked)}"

  // Version A was read with too few, and there are plenty more.
  tab.click("A")
  expect problems(tab).size == max(count, locked)
  shared = "1 problem is on more than one version."
  notices: List<Text> = if expected.contains("9−1") { [shared, "Block 1: {shared}"] } else { [] }
  expect tab.texts(css(".alert")) == notices
}

test "a new worksheet asks before it drops a locked problem" {
  tab = open_tab("/")
  before = problems(tab)
  for label in ["Lock problem 9", "File", "New worksheet"] { tab.click(label) }
  expect tab.is_visible("Discard 1 locked problem?")
  tab.click("Cancel")
  expect tab.count(css(".toast")) == 0
  tab.reload()
  expect problems(tab) == before and tab.attribute("Lock problem 9", "aria-pressed") == "true"
}

test "opening a file asks about the locked problems that it lacks, even if it has as many" {
  tab = open_tab("/")
  for label in ["Lock problem 1", "Lock problem 2"] { tab.click(label) }
  file = saved_file(tab)
  for label in ["Lock problem 2", "Lock problem 3"] { tab.click(label) }
  open_file(tab, file)
  expect tab.is_visible("Discard 1 locked problem?")

  (answer, locked, toasts) = each(("Cancel", "1. 3.", 0), ("Discard", "1. 2.", 1))
  tab.click(answer)
  expect locked_numbers(tab).join(" ") == locked
  expect tab.count(css(".toast")) == toasts
}

test "if the browser has no room to save, the page says so and keeps the change" {
  tab = open_with_saved(five_problems(5, 0))
  tab.set_storage_full(true)
  tab.click("Lock problem 2")
  expect tab.attribute("Lock problem 2", "aria-pressed") == "true" and problems(tab).size == 5
  expect tab.screen().contains("Your changes couldn’t be saved on this device.")
}

// One block that asks for `count` problems, and holds `first` + 10, the next + 10 and so on.
fn many_sums(count: Int, held: Int, is_locked: Bool, first: Int = 50) -> Text {
  all = List.filled_by(held, at => "{first + at} + 10")
  Draft {
    blocks: [Block { id: 1, recipe: sums("{first}".size, 2), count }],
    sheets: [dealt(1, all, locked: if is_locked { all } else { [] })],
  }.text()
}

// Tries it as a file, and as what the browser had saved.
fn expect_damaged(text: Str) {
  tab = open_tab("/")
  sample = problems(tab)
  open_file(tab, text)
  expect tab.is_visible("That file isn’t a worksheet from this page, or it’s damaged.")
  expect problems(tab) == sample and tab.is_disabled("Undo")

  reloaded = open_with_saved(text)
  expect reloaded.texts(css(".alert"))
    == ["Your saved worksheet couldn’t be read, so this is the sample."]
  expect problems(reloaded) == sample
}

test "a worksheet with 31 problems in a block is damaged, whether or not they're locked" {
  expect_damaged(many_sums(30, 31, each(true, false)))
}

test "a worksheet of 40,000 problems is damaged" {
  set_time_limit(120s)
  expect_damaged(many_sums(30, 40_000, false, first: 10_000))
}

test "a block that asks for 2 problems and holds 30 locked ones opens with them all" {
  tab = open_tab("/")
  open_file(tab, many_sums(2, 30, true))
  tab.click("Block 1: Addition")
  expect problems(tab) == List.filled_by(30, at => "{50 + at}+10")
  expect tab.count(css(".preview .locked")) == 30 and tab.value("Problems") == "30"
}

test "a worksheet that gives a letter twice, or one outside A to F, is damaged" {
  set_time_limit(120s)

  // With no letter of its own, the second version is B too.
  second: Text? = each(some("B"), some("G"), none)
  expect_damaged(Draft { blocks: [], sheets: [[], []], letters: ["B", second] }.text())
}
