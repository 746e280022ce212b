import test_tabs { css, open_tab }
import ./helpers { problems }

with test_tabs

test "a first visit shows a sample of each kind of block, with answers only on the key" {
  tab = open_tab("/")
  expect tab.texts(css(".preview h3")) == [
    "Add. Show any carrying.",
    "Subtract. Show any borrowing.",
    "Divide. Show every step.",
    "Add. Give each answer in its simplest form.",
  ]
  expect tab.texts(css(".preview .problem-number")) == List.filled_by(22, at => "{at + 1}.")
  expect tab.count(css(".preview text.answer, .preview text.step, .preview text.note")) == 0
  tab.click("Worked key")
  expect tab.count(css(".preview text.answer")) > 22
}

test "rerolling one problem changes that one alone" {
  tab = open_tab("/")
  before = problems(tab)
  tab.click("Reroll problem 8")
  for at, now in problems(tab) { expect (now != before[at]) == (at == 7) }
  expect before.size == 22 and tab.is_focused("Reroll problem 8")
}

test "a locked problem outlasts rerolls and a reload, until it's unlocked" {
  tab = open_tab("/")
  before = problems(tab)
  tab.click("Lock problem 14")
  tab.click("Reroll all")
  for at, now in problems(tab) { expect (now == before[at]) == (at == 13) }
  tab.reload()
  tab.click("Reroll all")
  expect problems(tab)[13] == before[13]
  expect tab.attribute("Lock problem 14", "aria-pressed") == "true"
  tab.click("Lock problem 14")
  tab.click("Reroll problem 14")
  expect problems(tab)[13] != before[13]
}
