import test_tabs { css, open_tab }

with test_tabs

test "a first visit shows a sample of each kind of block, with answers only on the key" {
  tab = open_tab("/")
  expect tab.texts(css(".preview h3")) == [
    "Add. Show any carrying.",
    "Subtract. Show any borrowing.",
    "Divide. Show every step.",
    "Add. Give each answer in its simplest form.",
  ]
  expect tab.texts(css(".preview .problem-number")) == List.filled_by(22, at => "{at + 1}.")
  expect tab.count(css(".preview text.answer, .preview text.step, .preview text.note")) == 0
  tab.click("Worked key")
  expect tab.count(css(".preview text.answer")) > 22
}
