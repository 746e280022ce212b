import test_tabs { css, open_tab }
import ../arithmetic/fractions
import ./helpers {
  add_small_differences, ask_for_carrying_facts, open_draft, open_file, open_small_differences,
  problems, read_version, set_count,
}
import ../worksheet/block { Block }
import ../worksheet/drafts { Draft, dealt }
import ../worksheet/fixtures { small_differences }

with test_tabs

const letters: List<Text> = ["A", "B", "C", "D", "E", "F"]

test "two versions have nothing in common after Reroll all" {
  tab = open_small_differences(12, 2)
  tab.click("Reroll all")
  expect Set.of(read_version(tab, "A") + read_version(tab, "B")).size == 24
}

test "versions that have to share are full, say how many they share, and are still dealt afresh" {
  tab = open_small_differences(12, 6)
  var seen = List<List<Text>>()
  for _ in 0..2 {
    var dealt = List<Text>()
    for letter in letters {
      shown = read_version(tab, letter).sorted()
      expect shown.size == 12 and Set.of(shown).size == 12 and not seen.has(shown)
      dealt.extend(shown)
      seen.push(shown)
    }

    shared = Set.of(dealt.filter(it => dealt.count(other => other == it) > 1))
    notice = "{shared.size} problems are on more than one version."
    expect tab.texts(css(".alert")) == [notice, "Block 1: {notice}"]
    tab.click("Reroll all")
  }
}

test "a file whose versions share a problem keeps it on both" {
  file = Draft {
    blocks: [Block { id: 1, recipe: small_differences, count: 12 }],
    sheets: [dealt(1, ["6 − 5"]), dealt(1, ["6 − 5"])],
  }

  tab = open_tab("/")
  open_file(tab, file.text())
  (first, second) = (read_version(tab, "A"), read_version(tab, "B"))
  expect first[0] == "6−5" and second[0] == "6−5"

  // Opening it dealt the other 11 of each.
  expect Set.of(first + second).size == 23
}

const nothing_changed =
  "Nothing changed. These problems are locked, or every one with their traits is already in use."

test "a reroll that changes nothing doesn't deny that other versions have more" {
  tab = open_small_differences(12, 3)
  for number in 2..=12 { tab.click("Lock problem {number}") }
  before = problems(tab)
  tab.click("Reroll block 1")
  expect problems(tab) == before and tab.has_text(css(".toast"), nothing_changed)
}

type Obstacle = lock | own_block | other_block

test "whatever else stops a reroll, the page's reason covers it" {
  set_time_limit(120s)
  obstacle = each(Obstacle.lock, Obstacle.own_block, Obstacle.other_block)
  tab = open_small_differences(if obstacle == :lock { 1 } else { 30 }, 1)
  match obstacle {
    :lock => tab.click("Lock problem 1")
    :own_block => {
      for label in ["Remove block 1", "Add addition"] { tab.click(label) }
      ask_for_carrying_facts(tab)
      set_count(tab, 25)
    }
    :other_block => add_small_differences(tab, 6)
  }

  before = problems(tab)
  tab.click(each("Reroll block 1", "Reroll all"))
  expect problems(tab) == before and tab.has_text(css(".toast"), nothing_changed)
}

// The second block has just two problems to choose from. On version B, the first has one of them.
fn short_on_b() -> Draft {
  loose = fractions.Traits { operation: :subtract, largest_denominator: 4 }
  narrow = fractions.Traits { ..loose, denominators: :related }
  Draft {
    blocks: [
      Block { id: 1, recipe: :fractions(loose), count: 1 },
      Block { id: 2, recipe: :fractions(narrow), count: 2 },
    ],
    sheets: [dealt(1, ["2/3 − 1/3"]), dealt(1, ["1/2 − 1/4"])],
  }
}

test "a block says that it's short on a version that isn't showing" {
  tab = open_draft(short_on_b())
  reason = "Other blocks have the rest of those with these traits."
  shared = "2 problems are on more than one version."
  for (letter, size, whose) in [("A", 3, " for Version B"), ("B", 2, "")] {
    short = "Found 1 of 2 problems{whose}. {reason}"
    expect read_version(tab, letter).size == size
    expect tab.texts(css("#block-2 .alert")) == [short, shared]
    expect tab.texts(css(".desk .alert")) == [
      "Block 1: 1 problem is on more than one version.",
      "Block 2: {short}",
      "Block 2: {shared}",
    ]
  }
}

test "a notice names a version by its own letter" {
  tab = open_draft(Draft { ..short_on_b(), letters: [none, "E"] })
  expect tab.texts(css("#block-2 .alert"))[0].starts_with("Found 1 of 2 problems for Version E.")
}
