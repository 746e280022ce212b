// The page asks before it loses a locked or a typed problem.
import test_tabs { BrowserTab, css, open_tab }
import ./helpers { locked_numbers, more_like }

with test_tabs

fn expect_question_and_cancel(tab: BrowserTab, question: Str, reason: Str) {
  expect tab.is_visible(question) and tab.is_visible(reason)
  tab.click("Cancel")
}

test "the question counts the problems, and says why they would go" {
  set_time_limit(120s)
  tab = open_tab("/")
  for label in ["Lock problem 1", "Remove block 1"] { tab.click(label) }
  expect_question_and_cancel(
    tab,
    "Discard 1 locked problem?",
    "This change leaves no place for it.",
  )
  more_like(tab, "813 + 457")
  expect_question_and_cancel(
    tab,
    "Discard 1 locked problem?",
    "The one that you typed would replace it.",
  )
  for label in ["Lock problem 2", "Carries: 0"] { tab.click(label) }
  expect_question_and_cancel(
    tab,
    "Discard 2 locked problems?",
    "This change leaves no place for them.",
  )
  expect locked_numbers(tab) == ["1.", "2."]
}
