// Setting a block's traits on its card.
import test_tabs { BrowserTab, css, open_tab }
import ./helpers { ask_for_carrying_facts, headings, problems, set_count }

with test_tabs

// The two numbers of each problem that has this sign.
fn operands(tab: BrowserTab, sign: Str) -> List<(Int, Int)> {
  problems(tab).filter_map(text => {
    (top, bottom) = text.cut_text(sign)
    (try top.to_int(), try (try bottom).to_int())
  })
}

fn answer_digits(tab: BrowserTab) -> Text {
  tab.click("Worked key")
  digits = tab.texts(css(".preview text.answer")).join("")
  tab.click("Pupil’s sheet")
  digits
}

test "sums with no carries have none, and the key has their answers" {
  tab = open_tab("/")
  tab.click("Digits below: 2")
  tab.click("Carries: 0")
  var expected = ""
  for (a, b) in operands(tab, "+")[..6] {
    expect a >= 100 and 10 <= b < 100 and a % 10 + b % 10 < 10 and a % 100 + b < 100

    // An answer is written from the ones leftward.
    expected.add("{(a + b) % 10}{(a + b) / 10 % 10}{(a + b) / 100}")
  }

  expect answer_digits(tab).starts_with(expected)

  // That's 55 pairs of ones, 45 pairs of tens and 9 hundreds.
  expect tab.texts(css(".variety strong")) == ["22,275"]
}

test "every subtraction in the sample borrows across its zero" {
  tab = open_tab("/")
  tab.click("Block 2: Subtraction")
  set_count(tab, 30)
  found = operands(tab, "−")
  expect Set.of(found).size == 30
  for (a, b) in found { expect a / 10 % 10 == 0 and a % 10 < b % 10 and a > b >= 100 }
}

test "a block that can't find enough says so, and why" {
  tab = open_tab("/")
  tab.click("Digits on top: 1")
  tab.click("Digits below: 1")
  expect tab.texts(css(".block .alert"))
    == ["Found 0 of 6 problems. No problem has all these traits, so loosen one."]
  tab.click("Carries: 1")
  expect tab.count(css(".alert")) == 0
  set_count(tab, 30)
  expect problems(tab).size == 25 + 16
  tab.click("Add addition")
  ask_for_carrying_facts(tab)
  expect tab.texts(css(".desk .alert")) == [
    "Block 1: Found 25 of 30 problems. There are no more with these traits.",
    "Block 1: 25 problems are on more than one version.",
    "Block 5: Found 0 of 6 problems. Other blocks have the rest of those with these traits.",
  ]

  tab.click("Reroll problem 1")
  expect tab.has_text(css(".toast"), "Nothing changed.")
  tab.click("Remove block 1")
  expect tab.count(css(".alert")) == 0 and problems(tab).size == 22
}

test "choices that would leave no problems are struck out" {
  tab = open_tab("/")
  tab.click("Block 2: Subtraction")
  expect tab.texts(css("[aria-label=Borrows] .dead-end")) == ["0", "1"]

  // The operations are struck out in a way of their own, so that their signs can be read.
  expect tab.count(css(".operation")) == 0
  for label in ["Block 4: Fractions", "Answer over 1: Always"] { tab.click(label) }
  expect tab.texts(css(".operation.dead-end")) == ["−", "×"]
}

test "a count that would drop a locked problem goes back if that's refused" {
  tab = open_tab("/")
  kept = problems(tab)[4..6]
  tab.click("Lock problem 5")
  tab.click("Lock problem 6")
  set_count(tab, 2)
  set_count(tab, 1)
  tab.click("Cancel")
  expect tab.value("Problems") == "2" and problems(tab)[..2] == kept
}

test "a block can have its own instruction, and one worked example" {
  tab = open_tab("/")
  tab.type("Instruction", "Mind the tens!")
  expect headings(tab)[0] == "Mind the tens!"
  tab.type("Instruction", " ")
  expect headings(tab)[0] == "Add. Show any carrying."
  expect problems(tab)[0] == "457+813"
  tab.click("Work the first one as an example")
  expect tab.texts(css(".preview text.answer")) == ["0", "7", "2", "1"]
  expect tab.is_visible("The first one is done for you.")
}

test "a notice counts the problems of the version that's showing" {
  tab = open_tab("/")
  for label in ["Digits on top: 1", "Digits below: 1", "Carries: Any"] { tab.click(label) }
  set_count(tab, 30)
  tab.click("Add addition")
  ask_for_carrying_facts(tab)
  set_count(tab, 30)
  for _ in 0..4 {
    tab.click("Add a version")
    expect tab.has_text(css(".desk .alert"), "Found {problems(tab).size - 46} of 30 problems.")
  }
}
