// Setting a block's traits on its card.
import test_tabs { BrowserTab, css, open_tab }
import ./helpers { problems, set_count }

with test_tabs

// The two numbers of each problem that has this sign.
fn operands(tab: BrowserTab, sign: Str) -> List<(Int, Int)> {
  problems(tab).filter_map(text => {
    (top, bottom) = text.cut_text(sign)
    (try top.to_int(), try (try bottom).to_int())
  })
}

fn answer_digits(tab: BrowserTab) -> Text {
  tab.click("Worked key")
  digits = tab.texts(css(".preview text.answer")).join("")
  tab.click("Pupil’s sheet")
  digits
}

test "sums with no carries have none, and the key has their answers" {
  tab = open_tab("/")
  tab.click("Digits below: 2")
  tab.click("Carries: 0")
  var expected = ""
  for (a, b) in operands(tab, "+")[..6] {
    expect a >= 100 and 10 <= b < 100 and a % 10 + b % 10 < 10 and a % 100 + b < 100

    // An answer is written from the ones leftward.
    expected.add("{(a + b) % 10}{(a + b) / 10 % 10}{(a + b) / 100}")
  }

  expect answer_digits(tab).starts_with(expected)

  // That's 55 pairs of ones, 45 pairs of tens and 9 hundreds.
  expect tab.texts(css(".variety strong")) == ["22,275"]
}

test "every subtraction in the sample borrows across its zero" {
  tab = open_tab("/")
  tab.click("Block 2: Subtraction")
  set_count(tab, 30)
  found = operands(tab, "−")
  expect Set.of(found).size == 30
  for (a, b) in found { expect a / 10 % 10 == 0 and a % 10 < b % 10 and a > b >= 100 }
}

test "choices that would leave no problems are struck out" {
  tab = open_tab("/")
  tab.click("Block 2: Subtraction")
  expect tab.texts(css("[aria-label=Borrows] .dead-end")) == ["0", "1"]

  // The operations are struck out in a way of their own, so that their signs can be read.
  expect tab.count(css(".operation")) == 0
  for label in ["Block 4: Fractions", "Answer over 1: Always"] { tab.click(label) }
  expect tab.texts(css(".operation.dead-end")) == ["−", "×"]
}
