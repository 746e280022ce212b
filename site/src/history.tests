import test_tabs { BrowserTab, css, open_tab }
import ./helpers { card_field, got_wrong, problems }

with test_tabs

test "a reroll can be undone and redone, by button or by key" {
  tab = open_tab("/")
  before = problems(tab)
  tab.click("Carries: 2")
  expect tab.is_disabled("Undo")
  tab.click("Reroll all")
  after = problems(tab)
  tab.click("Undo")
  expect problems(tab) == before
  tab.press("ctrl+shift+z")
  expect problems(tab) == after and tab.is_disabled("Redo")
  tab.press("ctrl+z")
  tab.reload()
  expect problems(tab) == before
}

test "a run of typing in one field is one step" {
  tab = open_tab("/")
  tab.type("Title", "Friday")
  tab.type("Instruction", "Go slowly.")
  tab.click("Undo")
  expect (tab.value("Title"), tab.value("Instruction")) == ("Friday", "")
  tab.type("Instruction", "Go on.")
  tab.click("Undo")
  expect tab.value("Title") == "Friday"
  tab.click("Undo")
  expect tab.value("Title") == "Arithmetic practice"
}

test "a lock that's made in one tab holds in another, and can't be undone from there" {
  (one, other) = (open_tab("/"), open_tab("/"))
  other.click("Reroll all")
  one.click("Lock problem 4")
  kept = problems(one)[3]
  expect other.is_disabled("Undo")
  other.click("Reroll all")
  expect problems(other)[3] == kept and problems(one) == problems(other)
}

test "a question that was left open doesn't overwrite another tab's work" {
  (one, other) = (open_tab("/"), open_tab("/"))
  one.click("Lock problem 4")
  one.click("Remove block 1")
  other.click("Add fractions")
  one.click("Discard")
  expect problems(one).size == 26
  expect one.is_visible("Another tab changed the worksheet. Please try again.")
}

// Chromium has a history of its own for text, which all of a page's fields share. Measuring the
// page moves a test there.
fn open_in_chromium() -> BrowserTab {
  tab = open_tab("/")
  _ = tab.bounding_box(css(".app"))
  tab
}

fn enter(tab: BrowserTab, field: Str, text: Str) {
  tab.type(field, text)
  tab.press("enter")
}

test "the keys take back a typed problem before an earlier title, and restore both" {
  tab = open_in_chromium()
  tab.type("Title", "Week 4")
  enter(tab, got_wrong, "503-278")
  added = problems(tab)
  for (key, count, title) in [
    ("ctrl+z", 22, "Week 4"),
    ("ctrl+z", 22, "Arithmetic practice"),
    ("ctrl+y", 22, "Week 4"),
    ("ctrl+shift+z", 28, "Week 4"),
  ] {
    tab.press(key)
    expect (problems(tab).size, tab.value("Title")) == (count, title)
  }

  expect problems(tab) == added and added[22] == "503−278"
}

test "Ctrl+Z in a card's field takes back its problem and then a lock, and leaves the instruction" {
  tab = open_in_chromium()
  tab.type("Instruction", "Show your work")
  for label in ["Reroll all", "Lock problem 2"] { tab.click(label) }
  rerolled = problems(tab)
  enter(tab, card_field, "158+267")
  expect problems(tab)[0] == "158+267"
  for locked in [1, 0] {
    tab.press("ctrl+z")
    expect problems(tab) == rerolled and tab.count(css(".locked")) == locked
  }

  tab.reload()
  expect problems(tab) == rerolled and tab.value("Instruction") == "Show your work"
}

test "Ctrl+Y redoes a reroll, and not some typing that was undone before it" {
  tab = open_in_chromium()
  for key in ["end", "space", "4"] { tab.press_in("Title", key) }
  expect tab.value("Title") == "Arithmetic practice 4"
  tab.press("ctrl+z")
  tab.click("Reroll all")
  rerolled = problems(tab)
  for key in ["ctrl+z", "ctrl+y"] { tab.press(key) }
  expect problems(tab) == rerolled and tab.value("Title") == "Arithmetic practice"
}

test "Ctrl+Z in a problem that's only begun leaves the worksheet alone" {
  tab = open_in_chromium()
  tab.type(got_wrong, "503")
  tab.type("Title", "Week 4")
  tab.click("Reroll all")
  rerolled = problems(tab)
  tab.click(got_wrong)
  tab.press("ctrl+z")
  expect problems(tab) == rerolled and tab.value("Title") == "Week 4"
}
