// The page as a whole. The tests of each of its subjects are in page_tests/.
import test_tabs { css, open_tab }
import ./page_tests/helpers {
  answer, expect_to_end_with, more_like, numbers_of, open_new_worksheet, problems, summaries, tabs,
}

with test_tabs

test "a first visit shows a sample of each kind of block, with answers only on the key" {
  tab = open_tab("/")
  expect tab.texts(css(".preview h3")) == [
    "Add. Show any carrying.",
    "Subtract. Show any borrowing.",
    "Divide. Show every step.",
    "Add. Give each answer in its simplest form.",
  ]
  expect tab.texts(css(".preview .problem-number")) == List.filled_by(22, at => "{at + 1}.")
  expect tab.count(css(".preview text.answer, .preview text.step, .preview text.note")) == 0
  tab.click("Worked key")
  expect tab.count(css(".preview text.answer")) > 22
}

// A key that's printed later has to match a sheet that was printed from the sample.
test "the sample always has the same problems" {
  tab = open_tab("/")
  version_a: List<Text> = [
    "457 + 813", "769 + 717", "871 + 882", "197 + 971", "949 + 145", "299 + 479", "604 − 266",
    "502 − 249", "603 − 385", "402 − 163", "804 − 636", "800 − 147", "436 ÷ 2", "330 ÷ 6",
    "704 ÷ 2", "552 ÷ 6", "865 ÷ 5", "876 ÷ 2", "4/7 + 2/3", "3/7 + 1/2", "3/4 + 2/7", "5/6 + 1/8",
  ]

  expect_to_end_with(tab, 1, version_a)
  tab.click("B")
  for (question, number) in [
    ("643 + 395", "1."), ("902 − 277", "7."), ("332 ÷ 4", "13."), ("1/7 + 7/8", "19."),
  ] {
    expect numbers_of(tab, question) == [number]
  }
}

test "the example in README.md runs as it's shown" {
  set_time_limit(120s)
  tab = open_new_worksheet(1)
  more_like(tab, "503-278")
  expect summaries(tab) == ["3-digit − 3-digit, 2 borrows, borrowing across zero"]
  on_a = problems(tab)
  expect on_a.size == 6 and on_a[0] == "503−278"

  tab.click("Add a version")
  on_b = problems(tab)
  expect tabs(tab) == "A [B]" and on_b.size == 6 and on_b.filter(it => on_a.has(it)) == on_a[..1]
  expect on_b[0] == "503−278"

  // A column's answer is written from the ones leftward.
  expect answer(tab, "503 − 278") == "5 2 2"

  for label in ["Worked key", "Print", "Print 4 pages"] { tab.click(label) }
  tab.set_printing(true)
  expect tab.texts(css(".masthead")) == [
    "Arithmetic practice Version A Name Date",
    "Arithmetic practice Version B Name Date",
    "Arithmetic practice Version A Answer key",
    "Arithmetic practice Version B Answer key",
  ]
}

test "clicking and typing at random breaks nothing" {
  set_time_limit(120s)
  open_tab("/").run_random_steps(120)
}
