// Undo and Redo, by button and by keys.
import test_tabs { BrowserTab, css, open_tab }
import ./helpers { card_field, got_wrong, problems, set_count }

with test_tabs

test "a reroll can be undone and redone, by button or by key" {
  tab = open_tab("/")
  before = problems(tab)
  tab.click("Carries: 2")
  expect tab.is_disabled("Undo")
  tab.click("Reroll all")
  after = problems(tab)
  tab.click("Undo")
  expect problems(tab) == before
  tab.press("ctrl+shift+z")
  expect problems(tab) == after and tab.is_disabled("Redo")
  tab.press("ctrl+z")
  tab.reload()
  expect problems(tab) == before
}

test "Undo goes back 100 changes, and no further" {
  set_time_limit(120s)
  tab = open_tab("/")
  for _ in 0..101 { tab.click("Lock problem 1") }
  for _ in 0..100 {
    expect tab.is_enabled("Undo")
    tab.click("Undo")
  }

  expect tab.is_disabled("Undo") and tab.attribute("Lock problem 1", "aria-pressed") == "true"
}

test "a run of typing in one field is one step" {
  tab = open_tab("/")
  tab.type("Title", "Friday")
  tab.type("Instruction", "Go slowly.")
  tab.click("Undo")
  expect (tab.value("Title"), tab.value("Instruction")) == ("Friday", "")
  tab.type("Instruction", "Go on.")
  tab.click("Undo")
  expect tab.value("Title") == "Friday"
  tab.click("Undo")
  expect tab.value("Title") == "Arithmetic practice"
}

test "a lock that's made in one tab holds in another, and can't be undone from there" {
  (one, other) = (open_tab("/"), open_tab("/"))
  other.click("Reroll all")
  one.click("Lock problem 4")
  kept = problems(one)[3]
  expect other.is_disabled("Undo")
  other.click("Reroll all")
  expect problems(other)[3] == kept and problems(one) == problems(other)
}

// Chromium has a history of its own for text, which all of a page's fields share. Measuring the
// page moves a test there.
fn open_in_chromium() -> BrowserTab {
  tab = open_tab("/")
  _ = tab.bounding_box(css(".app"))
  tab
}

fn enter(tab: BrowserTab, field: Str, text: Str) {
  tab.type(field, text)
  tab.press("enter")
}

test "the keys take back a typed problem before an earlier title, and restore both" {
  tab = open_in_chromium()
  tab.type("Title", "Week 4")
  enter(tab, got_wrong, "503-278")
  added = problems(tab)
  for (key, count, title) in [
    ("ctrl+z", 22, "Week 4"),
    ("ctrl+z", 22, "Arithmetic practice"),
    ("ctrl+y", 22, "Week 4"),
    ("ctrl+shift+z", 28, "Week 4"),
  ] {
    tab.press(key)
    expect (problems(tab).size, tab.value("Title")) == (count, title)
  }

  expect problems(tab) == added and added[22] == "503−278"
}

test "Ctrl+Z in a card's field takes back its problem and then a lock, and leaves the instruction" {
  tab = open_in_chromium()
  tab.type("Instruction", "Show your work")
  for label in ["Reroll all", "Lock problem 2"] { tab.click(label) }
  rerolled = problems(tab)
  enter(tab, card_field, "158+267")
  expect problems(tab)[0] == "158+267"
  for locked in [1, 0] {
    tab.press("ctrl+z")
    expect problems(tab) == rerolled and tab.count(css(".locked")) == locked
  }

  tab.reload()
  expect problems(tab) == rerolled and tab.value("Instruction") == "Show your work"
}

test "Ctrl+Y redoes a reroll, and not some typing that was undone before it" {
  tab = open_in_chromium()
  for key in ["end", "space", "4"] { tab.press_in("Title", key) }
  expect tab.value("Title") == "Arithmetic practice 4"
  tab.press("ctrl+z")
  tab.click("Reroll all")
  rerolled = problems(tab)
  for key in ["ctrl+z", "ctrl+y"] { tab.press(key) }
  expect problems(tab) == rerolled and tab.value("Title") == "Arithmetic practice"
}

test "Ctrl+Z in a problem that's only begun leaves the worksheet alone" {
  tab = open_in_chromium()
  tab.type(got_wrong, "503")
  tab.type("Title", "Week 4")
  tab.click("Reroll all")
  rerolled = problems(tab)
  tab.click(got_wrong)
  tab.press("ctrl+z")
  expect problems(tab) == rerolled and tab.value("Title") == "Week 4"
}

const undo_and_redo = ["ctrl+z", "ctrl+shift+z", "ctrl+y"]

// All that's saved, and what the fields show of it.
fn state(tab: BrowserTab) -> (Text?, List<Text>) {
  (tab.stored(:unsent, "worksheet"), ["Title", "Instruction", "Problems"].map(it => tab.value(it)))
}

// Makes a change in each field, and some by buttons. Returns the state before and after each one.
fn change_everything(tab: BrowserTab) -> List<(Text?, List<Text>)> {
  tab.click("Remove block 4")
  var states = [state(tab)].list()
  for step in 0..6 {
    match step {
      0 => tab.type("Title", "Week 4")
      1 => tab.click("Lock problem 2")
      2 => set_count(tab, 12)
      3 => tab.type("Instruction", "Go")
      4 => enter(tab, card_field, "158+267")
      else => tab.click("Reroll all")
    }

    states.push(state(tab))
  }

  states
}

test "wherever the focus is, the keys go back through every change and forward again" {
  set_time_limit(120s)
  tab = open_in_chromium()
  states = change_everything(tab)
  match each("field", "menu", "nowhere") {
    "field" => tab.click(each("Title", "Instruction", "Problems", got_wrong, card_field))
    "menu" => tab.click(each("File", "Print", "What did they find hard?"))
    else => tab.click(css("h1"))
  }

  for earlier in reverse states[..6] {
    tab.press("ctrl+z")
    expect state(tab) == earlier
  }

  for at, later in states[1..] {
    tab.press(if at % 2 == 0 { "ctrl+y" } else { "ctrl+shift+z" })
    expect state(tab) == later
  }

  for key in ["ctrl+y", "ctrl+shift+z"] { tab.press(key) }
  expect state(tab) == states[6]
}

test "the keys work on every control that Tab reaches" {
  set_time_limit(120s)
  tab = open_in_chromium()
  for number in [4, 3, 2] { tab.click("Remove block {number}") }
  set_count(tab, 1)
  before = state(tab)
  tab.type("Title", "Week 4")
  after = state(tab)
  tab.focus("Undo")
  while not tab.is_focused("Lock problem 1") {
    tab.press("tab")
    tab.press("ctrl+z")
    expect state(tab) == before
    tab.press("ctrl+y")
    expect state(tab) == after
  }
}

test "the keys go on working once Undo has removed the field that had the focus" {
  set_time_limit(120s)
  tab = open_in_chromium()
  tab.type("Title", "Week 4")
  tab.click("Add addition")
  tab.type("Instruction", "Go")
  tab.focus(each("Instruction", "Problems", card_field))
  for _ in 0..3 { tab.press("ctrl+z") }
  expect problems(tab).size == 22 and tab.value("Title") == "Arithmetic practice"
  for _ in 0..3 { tab.press("ctrl+y") }
  expect problems(tab).size == 28 and tab.value("Instruction") == "Go"
}

test "in text that's begun and not entered, the keys never change the worksheet" {
  set_time_limit(120s)
  tab = open_in_chromium()
  states = change_everything(tab)
  tab.click("Undo")
  (field, text) = each(
    (got_wrong, "503"),
    (card_field, "158"),
    ("Problems", "1"),
    ("Problems", ""),
    ("Problems", "12"),
  )
  tab.type(field, text)
  for key in undo_and_redo {
    for _ in 0..8 {
      tab.press(key)
      expect tab.stored(:unsent, "worksheet") == states[5].0 and tab.value("Title") == "Week 4"
    }
  }

  expect tab.is_enabled("Redo")
}

test "while the page is asking a question, the keys do nothing, then or afterward" {
  set_time_limit(120s)
  tab = open_in_chromium()
  tab.click("Lock problem 1")
  states = change_everything(tab)
  tab.click("Undo")
  match each("button", "count", "problem") {
    "button" => tab.click("Remove block 1")
    "count" => set_count(tab, 1)
    else => enter(tab, got_wrong, "457+813")
  }

  // A click on the question's words takes the focus off its buttons.
  if each(false, true) { tab.click(css("dialog[open] h2")) }
  typed = tab.value(got_wrong)
  for key in undo_and_redo {
    for _ in 0..8 {
      tab.press(key)
      expect state(tab) == states[5] and tab.value(got_wrong) == typed
    }
  }

  tab.click("Cancel")
  expect state(tab) == states[5] and tab.value(got_wrong) == typed and tab.is_enabled("Redo")
}
