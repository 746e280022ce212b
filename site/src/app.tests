import test_tabs { BrowserTab, css, open_tab }
import ./page_tests/helpers { expect_to_end_with, numbers_of, problems }

with test_tabs

test "a first visit shows a sample of each kind of block, with answers only on the key" {
  tab = open_tab("/")
  expect tab.texts(css(".preview h3")) == [
    "Add. Show any carrying.",
    "Subtract. Show any borrowing.",
    "Divide. Show every step.",
    "Add. Give each answer in its simplest form.",
  ]
  expect tab.texts(css(".preview .problem-number")) == List.filled_by(22, at => "{at + 1}.")
  expect tab.count(css(".preview text.answer, .preview text.step, .preview text.note")) == 0
  tab.click("Worked key")
  expect tab.count(css(".preview text.answer")) > 22
}

// A key that's printed later has to match a sheet that was printed from the sample.
test "the sample always has the same problems" {
  tab = open_tab("/")
  version_a: List<Text> = [
    "457 + 813", "769 + 717", "871 + 882", "197 + 971", "949 + 145", "299 + 479", "604 − 266",
    "502 − 249", "603 − 385", "402 − 163", "804 − 636", "800 − 147", "436 ÷ 2", "330 ÷ 6",
    "704 ÷ 2", "552 ÷ 6", "865 ÷ 5", "876 ÷ 2", "4/7 + 2/3", "3/7 + 1/2", "3/4 + 2/7", "5/6 + 1/8",
  ]

  expect_to_end_with(tab, 1, version_a)
  tab.click("B")
  for (question, number) in [
    ("643 + 395", "1."), ("902 − 277", "7."), ("332 ÷ 4", "13."), ("1/7 + 7/8", "19."),
  ] {
    expect numbers_of(tab, question) == [number]
  }
}

test "rerolling one problem changes that one alone" {
  tab = open_tab("/")
  before = problems(tab)
  tab.click("Reroll problem 8")
  for at, now in problems(tab) { expect (now != before[at]) == (at == 7) }
  expect before.size == 22 and tab.is_focused("Reroll problem 8")
}

test "a locked problem outlasts rerolls and a reload, until it's unlocked" {
  tab = open_tab("/")
  before = problems(tab)
  tab.click("Lock problem 14")
  tab.click("Reroll all")
  for at, now in problems(tab) { expect (now == before[at]) == (at == 13) }
  tab.reload()
  tab.click("Reroll all")
  expect problems(tab)[13] == before[13]
  expect tab.attribute("Lock problem 14", "aria-pressed") == "true"
  tab.click("Lock problem 14")
  tab.click("Reroll problem 14")
  expect problems(tab)[13] != before[13]
}

// Reads a drawing square by square, by where its numbers are on the screen.
fn squares(tab: BrowserTab, question: Str, across: Int, down: Int) -> List<Text> {
  figure = ".preview [aria-label='{question}']"
  frame = tab.bounding_box(css(figure))
  texts = tab.texts(css("{figure} text"))
  var rows = List.filled(down, List<Text>.filled(across, "."))
  for at, box in tab.bounding_boxes(css("{figure} text")) {
    x = (box.x + box.width / 2.0 - frame.x) / frame.width * F64(across)
    y = (box.y + box.height / 2.0 - frame.y) / frame.height * F64(down)
    rows[y.floor().to_int() else -1][x.floor().to_int() else -1] = texts[at]
  }

  rows.map(row => row.join(" "))
}

test "the key draws each number in its square" {
  tab = open_tab("/")
  tab.click("Worked key")
  expect squares(tab, "457 + 813", 4, 4) == ["1 . 1 .", ". 4 5 7", "+ 8 1 3", "1 2 7 0"]
  expect squares(tab, "604 − 266", 4, 5)
    == [". . 9 .", ". 5 10 14", ". 6 0 4", "− 2 6 6", ". 3 3 8"]
  expect squares(tab, "552 ÷ 6", 4, 8)[..6]
    == [". . 9 2", "6 5 5 2", "− 5 4 .", ". . 1 2", ". − 1 2", ". . . 0"]
}

test "clicking and typing at random breaks nothing" {
  set_time_limit(120s)
  open_tab("/").run_random_steps(120)
}

test "the key names each block's traits, and rules a line above each answer" {
  tab = open_tab("/")
  tab.click("Worked key")
  expect tab.texts(css(".preview .instruction small")) == [
    "3-digit + 3-digit, 2 carries",
    "3-digit − 3-digit, borrowing across zero",
    "3-digit ÷ 1-digit, no remainder",
    "Add, unrelated denominators up to 8",
  ]

  // The line is four squares long, and two below the top of the first number.
  expect tab.attribute(css(".preview [aria-label='457 + 813'] path.given"), "d") == "M-40 20H0"
}
