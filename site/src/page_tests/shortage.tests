// What the page says when a block can't find enough problems.
import test_tabs { css, open_tab }
import ../arithmetic/fractions
import ../worksheet/block { Block }
import ../worksheet/drafts { Draft, dealt }
import ./helpers { ask_for_carrying_facts, open_draft, problems, read_version, set_count }

with test_tabs

test "a block that can't find enough says so, and why" {
  tab = open_tab("/")
  tab.click("Digits on top: 1")
  tab.click("Digits below: 1")
  expect tab.texts(css(".block .alert"))
    == ["Found 0 of 6 problems. No problem has all these traits, so loosen one."]
  tab.click("Carries: 1")
  expect tab.count(css(".alert")) == 0
  set_count(tab, 30)
  expect problems(tab).size == 25 + 16
  tab.click("Add addition")
  ask_for_carrying_facts(tab)
  expect tab.texts(css(".desk .alert")) == [
    "Block 1: Found 25 of 30 problems. There are no more with these traits.",
    "Block 1: 25 problems are on more than one version.",
    "Block 5: Found 0 of 6 problems. Other blocks have the rest of those with these traits.",
  ]

  tab.click("Reroll problem 1")
  expect tab.has_text(css(".toast"), "Nothing changed.")
  tab.click("Remove block 1")
  expect tab.count(css(".alert")) == 0 and problems(tab).size == 22
}

test "a notice counts the problems of the version that's showing" {
  tab = open_tab("/")
  for label in ["Digits on top: 1", "Digits below: 1", "Carries: Any"] { tab.click(label) }
  set_count(tab, 30)
  tab.click("Add addition")
  ask_for_carrying_facts(tab)
  set_count(tab, 30)
  for _ in 0..4 {
    tab.click("Add a version")
    expect tab.has_text(css(".desk .alert"), "Found {problems(tab).size - 46} of 30 problems.")
  }
}

// The second block has just two problems to choose from. On version B, the first has one of them.
fn short_on_b() -> Draft {
  loose = fractions.Traits { operation: :subtract, largest_denominator: 4 }
  narrow = fractions.Traits { ..loose, denominators: :related }
  Draft {
    blocks: [
      Block { id: 1, recipe: :fractions(loose), count: 1 },
      Block { id: 2, recipe: :fractions(narrow), count: 2 },
    ],
    sheets: [dealt(1, ["2/3 − 1/3"]), dealt(1, ["1/2 − 1/4"])],
  }
}

test "a block says that it's short on a version that isn't showing" {
  tab = open_draft(short_on_b())
  reason = "Other blocks have the rest of those with these traits."
  shared = "2 problems are on more than one version."
  for (letter, size, whose) in [("A", 3, " for Version B"), ("B", 2, "")] {
    short = "Found 1 of 2 problems{whose}. {reason}"
    expect read_version(tab, letter).size == size
    expect tab.texts(css("#block-2 .alert")) == [short, shared]
    expect tab.texts(css(".desk .alert")) == [
      "Block 1: 1 problem is on more than one version.",
      "Block 2: {short}",
      "Block 2: {shared}",
    ]
  }
}

test "a notice names a version by its own letter" {
  tab = open_draft(Draft { ..short_on_b(), letters: [none, "E"] })
  expect tab.texts(css("#block-2 .alert"))[0].starts_with("Found 1 of 2 problems for Version E.")
}

test "a short block is mentioned before printing" {
  tab = open_tab("/")
  tab.click("Block 2: Subtraction")
  tab.click("Borrows: 0")
  tab.click("Print")
  expect tab.is_visible("A block has fewer problems than you asked for.")
}
