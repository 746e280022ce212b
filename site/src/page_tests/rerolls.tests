// Rerolling a problem, a block or everything, and the locks that outlast it.
import test_tabs { css, open_tab }
import ./helpers {
  add_small_differences, ask_for_carrying_facts, open_small_differences, problems, set_count,
}

with test_tabs

test "rerolling one problem changes that one alone" {
  tab = open_tab("/")
  before = problems(tab)
  tab.click("Reroll problem 8")
  for at, now in problems(tab) { expect (now != before[at]) == (at == 7) }
  expect before.size == 22 and tab.is_focused("Reroll problem 8")
}

test "rerolling a block changes its problems alone" {
  tab = open_tab("/")
  before = problems(tab)
  tab.click("Reroll block 2")
  for at, now in problems(tab) { expect (now != before[at]) == (6 <= at < 12) }
}

test "a locked problem outlasts rerolls and a reload, until it's unlocked" {
  tab = open_tab("/")
  before = problems(tab)
  tab.click("Lock problem 14")
  tab.click("Reroll all")
  for at, now in problems(tab) { expect (now == before[at]) == (at == 13) }
  tab.reload()
  tab.click("Reroll all")
  expect problems(tab)[13] == before[13]
  expect tab.attribute("Lock problem 14", "aria-pressed") == "true"
  tab.click("Lock problem 14")
  tab.click("Reroll problem 14")
  expect problems(tab)[13] != before[13]
}

const nothing_changed =
  "Nothing changed. These problems are locked, or every one with their traits is already in use."

test "a reroll that changes nothing doesn't deny that other versions have more" {
  tab = open_small_differences(12, 3)
  for number in 2..=12 { tab.click("Lock problem {number}") }
  before = problems(tab)
  tab.click("Reroll block 1")
  expect problems(tab) == before and tab.has_text(css(".toast"), nothing_changed)
}

type Obstacle = lock | own_block | other_block

test "whatever else stops a reroll, the page's reason covers it" {
  set_time_limit(120s)
  obstacle = each(Obstacle.lock, Obstacle.own_block, Obstacle.other_block)
  tab = open_small_differences(if obstacle == :lock { 1 } else { 30 }, 1)
  match obstacle {
    :lock => tab.click("Lock problem 1")
    :own_block => {
      for label in ["Remove block 1", "Add addition"] { tab.click(label) }
      ask_for_carrying_facts(tab)
      set_count(tab, 25)
    }
    :other_block => add_small_differences(tab, 6)
  }

  before = problems(tab)
  tab.click(each("Reroll block 1", "Reroll all"))
  expect problems(tab) == before and tab.has_text(css(".toast"), nothing_changed)
}
