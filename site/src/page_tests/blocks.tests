// Adding, moving and removing blocks, and a block's instruction and example.
import test_tabs { css, open_tab }
import ./helpers { headings, problems }

with test_tabs

test "a new block goes last, and leaves the other problems alone" {
  tab = open_tab("/")
  before = problems(tab)
  tab.click("Add subtraction")
  expect problems(tab).size == 28 and problems(tab)[..22] == before
  expect headings(tab)[4] == "Subtract. Show any borrowing."
  expect tab.texts(css(".preview .page-number"))
    == ["Version A, page 1 of 2", "Version A, page 2 of 2"]
}

test "a new block starts with 5 if five fit across" {
  tab = open_tab("/")
  (squares, count) = each(("6 mm", "6"), ("7 mm", "5"), ("9 mm", "6"))
  for label in [squares, "Add subtraction"] { tab.click(label) }
  expect tab.value("Problems") == count
}

test "the palette says when the worksheet is full" {
  set_time_limit(120s)
  tab = open_tab("/")
  for _ in 0..8 { tab.click("Add fractions") }
  expect tab.is_disabled("Add addition") and tab.is_visible("A worksheet holds up to 12 blocks.")
}

test "a block takes its problems with it when it's moved" {
  tab = open_tab("/")
  before = problems(tab)
  tab.press_in(css(".blocks li:first-of-type > button"), "space")
  tab.press("down")
  tab.press("space")
  expect problems(tab) == before[6..12] + before[..6] + before[12..]
}

test "a trouble spot adds a block that has its traits" {
  tab = open_tab("/")
  tab.click("What did they find hard?")
  tab.click("Borrowing across two zeros")
  expect problems(tab).size == 27
  for added in problems(tab)[22..] { expect added[1..3] == "00" }
}

test "a block can be dropped on the paper, before another or at the end" {
  tab = open_tab("/")
  tab.resize(1280, 2400)
  before = headings(tab)
  tab.drag("Add long division", css("#heading-2"))
  tab.drag("Add addition", css(".preview .page:last-child .page-number"))
  expect headings(tab) == [0, 2, 1, 2, 3, 0].map(at => before[at])
}

test "a drag that's called off, or that ends where it began, adds nothing" {
  tab = open_tab("/")
  tab.hover("Add addition")
  tab.pointer_down()
  tab.point_at(css("#heading-2"), 20.0, 20.0)
  expect tab.count(css("#heading-2.landing")) == 1
  if each(true, false) { tab.press("escape") } else { tab.point_at("Add addition", 9.0, 9.0) }
  tab.pointer_up()
  expect headings(tab).size == 4 and tab.count(css(".landing, .held")) == 0
}

test "a block can have its own instruction, and one worked example" {
  tab = open_tab("/")
  tab.type("Instruction", "Mind the tens!")
  expect headings(tab)[0] == "Mind the tens!"
  tab.type("Instruction", " ")
  expect headings(tab)[0] == "Add. Show any carrying."
  expect problems(tab)[0] == "457+813"
  tab.click("Work the first one as an example")
  expect tab.texts(css(".preview text.answer")) == ["0", "7", "2", "1"]
  expect tab.is_visible("The first one is done for you.")
}
