// What the page makes of a file or a saved worksheet that is damaged, has too many problems, or
// comes from an earlier build.
import test_tabs { TabStorageArea, css, open_tab }
import ../worksheet/block { Block }
import ../worksheet/drafts { Draft, dealt }
import ../worksheet/fixtures { small_differences, sums }
import ./helpers {
  listed, locked_numbers, open_file, open_with_saved, problems, read_version, tabs,
}

with test_tabs

test "a file that isn't a worksheet changes nothing" {
  tab = open_tab("/")
  open_file(tab, `{"title":"Marks"}`)
  expect tab.is_visible("That file isn’t a worksheet from this page, or it’s damaged.")
  expect problems(tab).size == 22 and tab.is_disabled("Undo")
}

test "the page says so if what it had saved is damaged" {
  tab = open_with_saved("oops")

  // With nothing to undo or redo, these mustn't save the sample in its place.
  for key in ["ctrl+z", "ctrl+shift+z"] { tab.press(key) }
  expect tab.texts(css(".alert"))
    == ["Your saved worksheet couldn’t be read, so this is the sample."]
  tab.click("Reroll all")
  expect tab.count(css(".alert")) == 0
}

// Tries it as a file, and as what the browser had saved.
fn expect_damaged(text: Str) {
  tab = open_tab("/")
  sample = problems(tab)
  open_file(tab, text)
  expect tab.is_visible("That file isn’t a worksheet from this page, or it’s damaged.")
  expect problems(tab) == sample and tab.is_disabled("Undo")

  reloaded = open_with_saved(text)
  expect reloaded.texts(css(".alert"))
    == ["Your saved worksheet couldn’t be read, so this is the sample."]
  expect problems(reloaded) == sample
}

// One block that asks for `count` problems, and holds `first` + 10, the next + 10 and so on.
fn many_sums(count: Int, held: Int, is_locked: Bool, first: Int = 50) -> Text {
  all = List.filled_by(held, at => "{first + at} + 10")
  Draft {
    blocks: [Block { id: 1, recipe: sums("{first}".size, 2), count }],
    sheets: [dealt(1, all, locked: if is_locked { all } else { [] })],
  }.text()
}

test "a worksheet with 31 problems in a block is damaged, whether or not they're locked" {
  expect_damaged(many_sums(30, 31, each(true, false)))
}

test "a worksheet of 40,000 problems is damaged" {
  set_time_limit(120s)
  expect_damaged(many_sums(30, 40_000, false, first: 10_000))
}

test "a worksheet that gives a letter twice, or one outside A to F, is damaged" {
  set_time_limit(120s)

  // With no letter of its own, the second version is B too.
  second: Text? = each(some("B"), some("G"), none)
  expect_damaged(Draft { blocks: [], sheets: [[], []], letters: ["B", second] }.text())
}

// One block, with 9 − 1 on version A, and 9 − 1 to 9 − 5 on B. The last few of those are locked.
fn five_problems(count: Int, locked: Int) -> Text {
  all: List<Text> = ["9 − 1", "9 − 2", "9 − 3", "9 − 4", "9 − 5"]
  Draft {
    blocks: [Block { id: 1, recipe: small_differences, count }],
    sheets: [dealt(1, ["9 − 1"]), dealt(1, all, locked: all[5 - locked..])],
  }.text()
}

test "a block that's read with too many problems loses its last unlocked ones" {
  (count, locked, expected) =
    each((2, 0, "9−1 9−2"), (2, 1, "9−1 9−5"), (2, 3, "9−3 9−4 9−5"), (5, 0, "9−1 9−2 9−3 9−4 9−5"))

  is_file = each(true, false)
  tab = if is_file { open_tab("/") } else { open_with_saved(five_problems(count, locked)) }
  if is_file {
    open_file(tab, five_problems(count, locked))
    tab.click("Block 1: Subtraction")
  }

  tab.click("B")
  expect problems(tab).join(" ") == expected
  expect tab.value("Problems") == "{max(count, locked)}"

  // Version A was read with too few, and there are plenty more.
  tab.click("A")
  expect problems(tab).size == max(count, locked)
  shared = "1 problem is on more than one version."
  notices: List<Text> = if expected.contains("9−1") { [shared, "Block 1: {shared}"] } else { [] }
  expect tab.texts(css(".alert")) == notices
}

test "a block that asks for 2 problems and holds 30 locked ones opens with them all" {
  tab = open_tab("/")
  open_file(tab, many_sums(2, 30, true))
  tab.click("Block 1: Addition")
  expect problems(tab) == List.filled_by(30, at => "{50 + at}+10")
  expect tab.count(css(".preview .locked")) == 30 and tab.value("Problems") == "30"
}

// The builds before letters wrote none.
pub const saved_without_letters = `{"worksheet":{"blocks":[`
  + `{"id":2,"recipe":{"subtraction":{"top_digits":1,"bottom_digits":1}},"count":1}],"sheets":[`
  + `{"entries":[{"block_id":2,"problem":{"subtraction":{"top":9,"bottom":1}},"is_locked":true}]},`
  + `{"entries":[{"block_id":2,"problem":{"subtraction":{"top":9,"bottom":2}},"is_locked":false}]},`
  + `{"entries":[{"block_id":2,"problem":{"subtraction":{"top":9,"bottom":3}},"is_locked":true}]}`
  + `]}}`

test "a worksheet that was saved without letters is lettered from A" {
  tab = open_tab("/")
  if each(true, false) {
    open_file(tab, saved_without_letters)
  } else {
    tab.store(each(TabStorageArea.unsent, TabStorageArea.local), "worksheet", saved_without_letters)
  }

  expect tabs(tab) == "[A] B C"
  for (letter, problem, locks) in [("A", "9−1", 1), ("B", "9−2", 0), ("C", "9−3", 1)] {
    expect read_version(tab, letter) == [problem] and tab.count(css(".locked")) == locks
  }
}

// This is just as the build before typed problems wrote it.
const saved_before_typing = `{"worksheet":{"blocks":[{"id":1,"recipe":{"subtraction":`
  + `{"top_digits":1,"bottom_digits":1}},"count":2,"instruction":"","spare_rows":0,`
  + `"has_example":false}],"sheets":[{"letter":"B","entries":[`
  + `{"block_id":1,"problem":{"subtraction":{"top":9,"bottom":1}},"is_locked":false},`
  + `{"block_id":1,"problem":{"subtraction":{"top":7,"bottom":4}},"is_locked":true}]}]},`
  + `"title":"Old","squares":"small","shows_grid":true}`

test "an older worksheet opens with its problems and locks, and none typed" {
  tab = open_tab("/")
  if each(true, false) {
    open_file(tab, saved_before_typing)
    tab.click("Block 1: Subtraction")
  } else {
    tab.store(:unsent, "worksheet", saved_before_typing)
  }

  expect problems(tab) == ["9−1", "7−4"] and locked_numbers(tab) == ["2."]
  expect listed(tab) == [] and tab.count(css(".typed")) == 0
}
