// The page asks before it loses a locked or a typed problem. Entering a count, typing a problem and
// adding a file's blocks test their own questions too.
import test_tabs { BrowserTab, css, open_tab }
import ./helpers { got_wrong, locked_numbers, more_like, open_file, problems, saved_file }

with test_tabs

fn expect_question_and_cancel(tab: BrowserTab, question: Str, reason: Str) {
  expect tab.is_visible(question) and tab.is_visible(reason)
  tab.click("Cancel")
}

test "the question counts the problems, and says why they would go" {
  set_time_limit(120s)
  tab = open_tab("/")
  for label in ["Lock problem 1", "Remove block 1"] { tab.click(label) }
  expect_question_and_cancel(
    tab,
    "Discard 1 locked problem?",
    "This change leaves no place for it.",
  )
  more_like(tab, "813 + 457")
  expect_question_and_cancel(
    tab,
    "Discard 1 locked problem?",
    "The one that you typed would replace it.",
  )
  for label in ["Lock problem 2", "Carries: 0"] { tab.click(label) }
  expect_question_and_cancel(
    tab,
    "Discard 2 locked problems?",
    "This change leaves no place for them.",
  )
  expect locked_numbers(tab) == ["1.", "2."]
}

test "removing a block asks first if it has a locked problem" {
  tab = open_tab("/")
  before = problems(tab)
  tab.click("Lock problem 2")
  tab.click("Remove block 1")
  expect tab.is_visible("Discard 1 locked problem?")
  tab.click("Cancel")
  expect problems(tab) == before
  tab.click("Remove block 1")
  tab.click("Discard")
  expect problems(tab) == before[6..]
  for _ in 0..3 { tab.click("Remove block 1") }
  expect tab.is_visible("There are no blocks yet. Choose one above.")
}

test "new traits keep a locked problem that has them, and ask about one that doesn't" {
  tab = open_tab("/")
  before = problems(tab)
  kept = before[2]
  tab.click("Lock problem 3")
  tab.click("Carries: Any")
  for at, now in problems(tab) { expect (now == before[at]) == (at == 2 or at >= 6) }
  tab.click("Carries: 0")
  tab.press("escape")
  expect problems(tab)[2] == kept and tab.attribute("Carries: Any", "aria-pressed") == "true"
  tab.click("Carries: 0")
  tab.click("Discard")
  expect not problems(tab).has(kept)
}

test "a new worksheet asks before it drops a locked problem" {
  tab = open_tab("/")
  before = problems(tab)
  for label in ["Lock problem 9", "File", "New worksheet"] { tab.click(label) }
  expect tab.is_visible("Discard 1 locked problem?")
  tab.click("Cancel")
  expect tab.count(css(".toast")) == 0
  tab.reload()
  expect problems(tab) == before and tab.attribute("Lock problem 9", "aria-pressed") == "true"
}

test "opening a file asks about the locked problems that it lacks, even if it has as many" {
  tab = open_tab("/")
  for label in ["Lock problem 1", "Lock problem 2"] { tab.click(label) }
  file = saved_file(tab)
  for label in ["Lock problem 2", "Lock problem 3"] { tab.click(label) }
  open_file(tab, file)
  expect tab.is_visible("Discard 1 locked problem?")

  (answer, locked, toasts) = each(("Cancel", "1. 3.", 0), ("Discard", "1. 2.", 1))
  tab.click(answer)
  expect locked_numbers(tab).join(" ") == locked
  expect tab.count(css(".toast")) == toasts
}

test "a question that was left open doesn't overwrite another tab's work" {
  (one, other) = (open_tab("/"), open_tab("/"))
  one.click("Lock problem 4")
  one.click("Remove block 1")
  other.click("Add fractions")
  one.click("Discard")
  expect problems(one).size == 26
  expect one.is_visible("Another tab changed the worksheet. Please try again.")
}

test "a typed problem's question doesn't overwrite what another tab has typed meanwhile" {
  set_time_limit(120s)
  (one, other) = (open_tab("/"), open_tab("/"))
  one.click("Lock problem 1")
  more_like(one, "813 + 457")
  more_like(other, "503 − 278")
  one.click("Discard")
  expect one.is_visible("Another tab changed the worksheet. Please try again.")
  expect one.texts(css(".typed .problem-number")) == ["23."] and problems(one) == problems(other)
  expect one.value(got_wrong) == "813 + 457"
}
