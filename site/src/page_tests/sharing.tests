// When versions share problems, and what the page says then.
import test_tabs { BrowserTab, css, open_tab }
import ../worksheet/block { Block }
import ../worksheet/drafts { Draft, dealt }
import ../worksheet/fixtures { small_differences, sums }
import ./helpers {
  ask_for_carrying_facts, open_file, open_new_worksheet, open_small_differences, read_version,
  set_count, warns_before_printing,
}

with test_tabs

test "two versions have nothing in common after Reroll all" {
  tab = open_small_differences(12, 2)
  tab.click("Reroll all")
  expect Set.of(read_version(tab, "A") + read_version(tab, "B")).size == 24
}

const letters: List<Text> = ["A", "B", "C", "D", "E", "F"]

test "versions that have to share are full, say how many they share, and are still dealt afresh" {
  tab = open_small_differences(12, 6)
  var seen = List<List<Text>>()
  for _ in 0..2 {
    var dealt = List<Text>()
    for letter in letters {
      shown = read_version(tab, letter).sorted()
      expect shown.size == 12 and Set.of(shown).size == 12 and not seen.has(shown)
      dealt.extend(shown)
      seen.push(shown)
    }

    shared = Set.of(dealt.filter(it => dealt.count(other => other == it) > 1))
    notice = "{shared.size} problems are on more than one version."
    expect tab.texts(css(".alert")) == [notice, "Block 1: {notice}"]
    tab.click("Reroll all")
  }
}

test "a file whose versions share a problem keeps it on both" {
  file = Draft {
    blocks: [Block { id: 1, recipe: small_differences, count: 12 }],
    sheets: [dealt(1, ["6 − 5"]), dealt(1, ["6 − 5"])],
  }

  tab = open_tab("/")
  open_file(tab, file.text())
  (first, second) = (read_version(tab, "A"), read_version(tab, "B"))
  expect first[0] == "6−5" and second[0] == "6−5"

  // Opening it dealt the other 11 of each.
  expect Set.of(first + second).size == 23
}

const gives_away = "A worked example gives an answer away."

// The notices of a worksheet's only block, which are on its card and above the paper.
fn notices(tab: BrowserTab) -> List<Text> {
  on_card = tab.texts(css(".block .alert"))
  expect tab.texts(css(".desk .alert")) == on_card.map(it => "Block 1: {it}")
  on_card
}

test "a fourth version of 12 small differences brings a notice, and removing it ends that" {
  set_time_limit(120s)
  tab = open_small_differences(12, 3)
  expect notices(tab) == [] and not warns_before_printing(tab)
  tab.click("Add a version")
  for letter in ["A", "B", "C", "D"] {
    tab.click(letter)
    expect notices(tab) == ["12 problems are on more than one version."]
  }

  expect warns_before_printing(tab)
  tab.click("Remove Version D")
  expect notices(tab) == [] and not warns_before_printing(tab)
}

// The two numbers of a version's first sum, whichever way round they are.
fn first_sum(tab: BrowserTab, letter: Str) -> List<u8> {
  read_version(tab, letter)[0].bytes.sorted()
}

test "a block can be short and share too, and neither notice is printed" {
  set_time_limit(120s)
  tab = open_new_worksheet(1)
  tab.click("Add addition")
  ask_for_carrying_facts(tab)
  set_count(tab, 30)
  tab.click("Add a version")
  short = "Found 25 of 30 problems. There are no more with these traits."
  expect notices(tab) == [short, "25 problems are on more than one version."]
  expect first_sum(tab, "A") != first_sum(tab, "B")
  tab.click("Work the first one as an example")
  expect notices(tab) == [short, "25 problems are on more than one version. {gives_away}"]

  for label in ["Print", "Print 4 pages"] { tab.click(label) }
  tab.set_printing(true)
  expect tab.texts(css(".masthead")).size == 4 and tab.texts(css(".alert")) == []
}

test "an example gives nothing away if it's worked on the other version too" {
  (on_b, warning) = each(
    (dealt(1, ["58 + 27", "12 + 65"]), ""),
    (dealt(1, ["12 + 65", "58 + 27"]), " {gives_away}"),
  )

  file = Draft {
    blocks: [Block { id: 1, recipe: sums(2, 2), count: 2, has_example: true }],
    sheets: [dealt(1, ["27 + 58", "31 + 44"]), on_b],
  }

  tab = open_tab("/")
  open_file(tab, file.text())
  expect notices(tab) == ["1 problem is on more than one version.{warning}"]
}

test "two blocks that share a problem both say so, until it's rerolled" {
  // 27 + 58 is the first block's example on A, and the second block's question on B.
  file = Draft {
    blocks: [7, 3, 1].map(id => Block { id, recipe: sums(2, 2), count: 1, has_example: id == 7 }),
    sheets: [dealt(7, ["27 + 58"]), dealt(3, ["27 + 58"])],
  }

  tab = open_tab("/")
  open_file(tab, file.text())
  notice = "1 problem is on more than one version."
  expect tab.texts(css(".desk .alert")) == ["Block 1: {notice} {gives_away}", "Block 2: {notice}"]
  expect tab.texts(css("#block-3 .alert")) == [notice] and tab.count(css("#block-1 .alert")) == 0
  tab.click("Reroll problem 1")
  expect tab.count(css(".alert")) == 0
}
