import test_tabs { open_tab }
import ./helpers { problems }

with test_tabs

test "a reroll can be undone and redone, by button or by key" {
  tab = open_tab("/")
  before = problems(tab)
  tab.click("Carries: 2")
  expect tab.is_disabled("Undo")
  tab.click("Reroll all")
  after = problems(tab)
  tab.click("Undo")
  expect problems(tab) == before
  tab.press("ctrl+shift+z")
  expect problems(tab) == after and tab.is_disabled("Redo")
  tab.press("ctrl+z")
  tab.reload()
  expect problems(tab) == before
}

test "a run of typing in one field is one step" {
  tab = open_tab("/")
  tab.type("Title", "Friday")
  tab.type("Instruction", "Go slowly.")
  tab.click("Undo")
  expect (tab.value("Title"), tab.value("Instruction")) == ("Friday", "")
  tab.type("Instruction", "Go on.")
  tab.click("Undo")
  expect tab.value("Title") == "Friday"
  tab.click("Undo")
  expect tab.value("Title") == "Arithmetic practice"
}

test "a lock that's made in one tab holds in another, and can't be undone from there" {
  (one, other) = (open_tab("/"), open_tab("/"))
  other.click("Reroll all")
  one.click("Lock problem 4")
  kept = problems(one)[3]
  expect other.is_disabled("Undo")
  other.click("Reroll all")
  expect problems(other)[3] == kept and problems(one) == problems(other)
}

test "a question that was left open doesn't overwrite another tab's work" {
  (one, other) = (open_tab("/"), open_tab("/"))
  one.click("Lock problem 4")
  one.click("Remove block 1")
  other.click("Add fractions")
  one.click("Discard")
  expect problems(one).size == 26
  expect one.is_visible("Another tab changed the worksheet. Please try again.")
}
