// Starting a block from a problem that's typed.
import test_tabs { BrowserTab, css, open_tab }
import ./helpers {
  answer, ask_for_carrying_facts, card_field, got_wrong, is_asking, locked_numbers, more_like,
  open_file, open_new_worksheet, problems, read_version, saved_file, set_count, start_new_worksheet,
  summaries, warns_before_printing,
}

with test_tabs

test "503-278 starts a block, and is problem 1 on both versions" {
  set_time_limit(120s)
  tab = open_new_worksheet(2)
  tab.type(got_wrong, "503-278")
  tab.press_in(got_wrong, "enter")
  expect summaries(tab) == ["3-digit − 3-digit, 2 borrows, borrowing across zero"]
  expect tab.value(got_wrong) == "" and tab.value("Problems") == "6"

  var all = Set<Text>()
  for letter in ["A", "B"] {
    shown = read_version(tab, letter)
    expect shown.size == 6 and shown[0] == "503−278"
    for it in shown { all.add(it) }

    // A column's answer is written from the ones leftward.
    expect answer(tab, "503 − 278") == "5 2 2"
  }

  expect all.size == 11 and tab.count(css(".alert")) == 0 and not warns_before_printing(tab)
}

test "a problem that's pasted from a word processor is the one that it looks like" {
  set_time_limit(120s)
  pasted = each("503 \u{2013} 278", "503\u{2014}278", "_503_−_278_=_".replace("_", "\u{a0}"))
  (field, count) = each((got_wrong, 28), (card_field, 22))
  tab = open_tab("/")
  tab.click("Block 2: Subtraction")
  tab.paste(field, pasted)
  tab.press("enter")
  expect tab.texts(css(".refusal")) == [] and problems(tab).size == count
  expect problems(tab)[if field == got_wrong { 22 } else { 6 }] == "503−278"
  expect answer(tab, "503 − 278") == "5 2 2"
  if field == got_wrong {
    expect summaries(tab)[4] == "3-digit − 3-digit, 2 borrows, borrowing across zero"
  }
}

test "a difference of fractions can have an en dash too" {
  tab = open_tab("/")
  more_like(tab, "3/4 \u{2013} 1/8")
  expect answer(tab, "3/4 − 1/8") == "5 8"
}

test "a typed problem outlasts a reroll, new and removed versions, a reload and a file" {
  set_time_limit(120s)
  tab = open_new_worksheet(2)
  more_like(tab, "503-278")
  for label in ["Reroll all", "Add a version", "A", "Remove Version A"] {
    tab.click(label)
    expect problems(tab)[0] == "503−278" and not is_asking(tab)
  }

  tab.reload()
  expect tab.texts(css("[role=tab]")) == ["B", "C"]
  before = (read_version(tab, "B"), read_version(tab, "C"))
  expect before.0[0] == "503−278" and before.1[0] == "503−278"
  file = saved_file(tab)
  start_new_worksheet(tab)
  expect tab.is_visible("Discard 1 typed problem?")
  tab.click("Discard")
  open_file(tab, file)
  expect (read_version(tab, "B"), read_version(tab, "C")) == before
  expect tab.texts(css(".typed .problem-number")) == ["1."]
}

test "a typed problem is marked on the screen and has no buttons, and is plain on paper" {
  set_time_limit(120s)
  tab = open_new_worksheet(1)
  more_like(tab, "503-278")
  expect tab.texts(css(".cell:has(.typed-mark) .problem-number")) == ["1."]
  expect tab.texts(css(".cell:has(button) .problem-number")) == ["2.", "3.", "4.", "5.", "6."]
  tab.set_printing(true)
  expect tab.count(css(".printout .cell")) == 12
    and tab.count(css(".printout :is(.typed, .typed-mark)")) == 0
}

test "sums and divisions start blocks too, and one Undo takes the last away" {
  set_time_limit(120s)
  tab = open_new_worksheet(1)
  more_like(tab, "4,997 + 8 =")
  expect problems(tab).size == 5 and answer(tab, "4997 + 8") == "5 0 0 5"
  more_like(tab, "824 / 4")
  expect answer(tab, "824 ÷ 4") == "2 0 6"
  before = problems(tab)
  more_like(tab, "125 ÷ 10")
  expect answer(tab, "125 ÷ 10") == "1 2 R 5"
  expect summaries(tab) == [
    "4-digit + 1-digit, 3 carries",
    "3-digit ÷ 1-digit, no remainder, zero in the quotient",
    "3-digit ÷ 2-digit, with a remainder, no zero in the quotient",
  ]

  tab.click("Undo")
  expect summaries(tab).size == 2 and problems(tab) == before
}

test "fractions start blocks, and one that's never dealt is printed as it was typed" {
  set_time_limit(120s)
  tab = open_new_worksheet(1)
  for text in ["1/2 + 1/4", "3/4 / 2/5", "2/4 + 1/3"] { more_like(tab, text) }
  expect summaries(tab) == [
    "Add, related denominators up to 10, no simplifying, answer at most 1",
    "Divide, unrelated denominators up to 6, no simplifying, answer over 1",
    "Add, unrelated denominators up to 12, needs simplifying, answer at most 1",
  ]

  expect answer(tab, "3/4 ÷ 2/5") == "1 7 8" and answer(tab, "2/4 + 1/3") == "5 6"
  expect problems(tab)[8] == "24+13="
  set_count(tab, 6)
  expect tab.texts(css("#block-3 .alert"))
    == ["Found 5 of 6 problems. There are no more with these traits."]
}

test "a refusal says why, keeps the text and leaves nothing to undo" {
  set_time_limit(120s)
  tab = open_new_worksheet(1)
  tab.reload()
  unreadable = "Type two whole numbers or two fractions, as in 503 − 278 or 1/2 + 1/4."
  not_positive = "The first number has to be larger than the one that’s taken away."
  for (text, reason) in [
    ("12 × 4", "Only fractions can be multiplied here."),
    ("278 − 503", not_positive),
    ("7 − 7", not_positive),
    ("5 + 0", "A problem can’t have the number 0."),
    ("1234567 + 1", "A number can have up to 6 digits."),
    ("4,99 + 8", unreadable),
    ("1.5 + 2", unreadable),
    ("1 + 2 + 3", unreadable),
    ("15 ÷ 90", "The dividend can’t be smaller than the divisor."),
    ("9 ÷ 3", "Long division takes a dividend of 2 to 5 digits, and a divisor of 1 or 2."),
    ("50 ÷ 0", "A problem can’t have the number 0."),
    ("50 ÷ 1", "A problem can’t divide by 1."),
    ("5/4 + 1/2", "A fraction’s top has to be smaller than its bottom."),
    ("1/13 + 1/2", "Denominators go up to 12."),
    ("1/3 - 1/2", not_positive),
    ("2 + 1/2", "Use two whole numbers or two fractions, and not one of each."),
    ("1 1/12 + 1/4", unreadable),
  ] {
    more_like(tab, text)
    expect tab.texts(css(".refusal")) == [reason] and tab.value(got_wrong) == text
    expect problems(tab).is_empty() and tab.is_disabled("Undo")
  }

  tab.type(got_wrong, "1")
  expect tab.count(css(".refusal")) == 0
}

test "a problem that's already typed is refused, and so is a thirteenth block" {
  set_time_limit(120s)
  tab = open_tab("/")
  more_like(tab, "4997 + 8")
  more_like(tab, "8 + 4997")
  expect tab.texts(css(".refusal")) == ["Block 5 already has 8 + 4997."]
  for _ in 0..7 { tab.click("Add fractions") }
  before = problems(tab)
  more_like(tab, "503-278")
  expect tab.texts(css(".refusal")) == ["There’s no room for another, since 12 blocks is the most."]
  expect problems(tab) == before and tab.value(got_wrong) == "503-278"
}

fn open_all_carrying_facts() -> BrowserTab {
  tab = open_new_worksheet(2)
  tab.click("Add addition")
  ask_for_carrying_facts(tab)
  set_count(tab, 25)
  tab
}

test "a dealt copy gives way, and asks first if it's locked" {
  set_time_limit(120s)
  tab = open_all_carrying_facts()
  is_locked = each(false, true)
  before = problems(tab)
  number = 1 + (before.find_where(it => it == "8+7" or it == "7+8") else panic("it has them all"))
  if is_locked {
    tab.click("Lock problem {number}")
    more_like(tab, "8 + 7")
    expect tab.is_visible("Discard 1 locked problem?")
    tab.click("Cancel")
    expect problems(tab) == before and locked_numbers(tab) == ["{number}."]
    expect tab.value(got_wrong) == "8 + 7" and tab.value("Problems") == "25"
  }

  more_like(tab, "8 + 7")
  if is_locked { tab.click("Discard") }
  for letter in ["A", "B"] {
    shown = read_version(tab, letter)
    expect shown[24..] == ["8+7"] and not shown[..24].any(it => it == "8+7" or it == "7+8")
  }

  others = "Other blocks have the rest of those with these traits."
  expect tab.texts(css("#block-2 .alert")) == ["Found 1 of 6 problems. {others}"]
  expect tab.texts(css("#block-1 .alert"))
    == ["Found 24 of 25 problems. {others}", "24 problems are on more than one version."]
  expect tab.value(got_wrong) == ""
}
