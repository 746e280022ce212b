// The worked key, read back from the page's drawings.
import json
import test_tabs { BrowserTab, css, open_tab }
import ../arithmetic/division
import ../arithmetic/fractions
import ../arithmetic/problem { Recipe }
import ../arithmetic/subtraction
import ../paper/working
import ../worksheet/block { Block }
import ../worksheet/document { Document }
import ../worksheet/drafts { Draft, dealt }
import ./helpers { answer, headings, more_like, open_draft }

with test_tabs

// Reads a drawing square by square, by where its numbers are on the screen.
fn squares(tab: BrowserTab, question: Str, across: Int, down: Int) -> List<Text> {
  figure = ".preview [aria-label='{question}']"
  frame = tab.bounding_box(css(figure))
  texts = tab.texts(css("{figure} text"))
  var rows = List.filled(down, List<Text>.filled(across, "."))
  for at, box in tab.bounding_boxes(css("{figure} text")) {
    x = (box.x + box.width / 2.0 - frame.x) / frame.width * F64(across)
    y = (box.y + box.height / 2.0 - frame.y) / frame.height * F64(down)
    rows[y.floor().to_int() else -1][x.floor().to_int() else -1] = texts[at]
  }

  rows.map(row => row.join(" "))
}

test "the key draws each number in its square" {
  tab = open_tab("/")
  tab.click("Worked key")
  expect squares(tab, "457 + 813", 4, 4) == ["1 . 1 .", ". 4 5 7", "+ 8 1 3", "1 2 7 0"]
  expect squares(tab, "604 − 266", 4, 5)
    == [". . 9 .", ". 5 10 14", ". 6 0 4", "− 2 6 6", ". 3 3 8"]
  expect squares(tab, "552 ÷ 6", 4, 8)[..6]
    == [". . 9 2", "6 5 5 2", "− 5 4 .", ". . 1 2", ". − 1 2", ". . . 0"]
}

test "the key names each block's traits, and rules a line above each answer" {
  tab = open_tab("/")
  tab.click("Worked key")
  expect tab.texts(css(".preview .instruction small")) == [
    "3-digit + 3-digit, 2 carries",
    "3-digit − 3-digit, borrowing across zero",
    "3-digit ÷ 1-digit, no remainder",
    "Add, unrelated denominators up to 8",
  ]

  // The line is four squares long, and two below the top of the first number.
  expect tab.attribute(css(".preview [aria-label='457 + 813'] path.given"), "d") == "M-40 20H0"
}

test "after a reroll, each version's key draws every step of its own problems" {
  set_time_limit(120s)
  tab = open_tab("/")

  // A product's working has terms that are wider than a square.
  for label in ["Block 4: Fractions", "Operation: ×", "Worked key", "Reroll all"] {
    tab.click(label)
  }

  saved = json.decode<Document>(tab.stored(:unsent, "worksheet") else panic("a reroll is saved"))
  for sheet_index, letter in ["A", "B"] {
    tab.click(letter)
    expect tab.count(css(".preview .cell")) == saved.worksheet.sheets[sheet_index].entries.size
    for entry in saved.worksheet.sheets[sheet_index].entries {
      figure = ".preview [aria-label='{entry.problem.question()}']"
      written = working.of(entry.problem)
      expect tab.count(css("{figure} > :not(.squares)")) == written.size
      for mark in written {
        :text(text) = mark.shape else continue

        // A square is ten units, and text is centered in its squares.
        (x, y) = (5 * (mark.area.left + mark.area.right), 5 * (mark.area.top + mark.area.bottom))
        expect tab.texts(css("{figure} text.{mark.ink.name}[x='{x}'][y='{y}']")) == [text]
      }
    }
  }
}

test "strikes, brackets, arrows and bars are drawn on their squares" {
  recipes: List<Recipe> = [
    :subtraction(subtraction.Traits { top_digits: 2, bottom_digits: 1 }),
    :division(division.Traits { dividend_digits: 2, divisor_digits: 1 }),
    :fractions(fractions.Traits { operation: :add, largest_denominator: 4 }),
  ]

  tab = open_draft(Draft {
    blocks: List.filled_by(3, at => Block { id: at + 1, recipe: recipes[at], count: 1 }),
    sheets: [dealt(1, ["42 − 7"]) + dealt(2, ["42 ÷ 3"]) + dealt(3, ["1/4 + 1/4"])],
  })

  tab.click("Worked key")
  for (question, ink, line) in [
    ("42 − 7", "note", "M-18 9L-12 2"),
    ("42 − 7", "note", "M-8 9L-2 2"),
    ("42 ÷ 3", "given", "M-1 10Q3 5 -1 0H20"),
    ("42 ÷ 3", "note", "M15 11V19m-1.2 -2l1.2 2l1.2 -2"),
    ("42 ÷ 3", "step", "M0 20H10"),
    ("42 ÷ 3", "step", "M0 40H20"),
    ("1/4 + 1/4", "given", "M1 10H9"),
    ("1/4 + 1/4", "step", "M41 10H49"),
    ("1/4 + 1/4", "answer", "M61 10H69"),
  ] {
    expect tab.count(css(".preview [aria-label='{question}'] path.{ink}[d='{line}']")) == 1
  }

  // A drawing shows all of its room, from the quotient down to the last difference.
  expect tab.attribute(css(".preview [aria-label='42 ÷ 3']"), "viewBox") == "-10 -10 30 60"
}

test "the largest problems of each kind have their answers and instructions" {
  set_time_limit(120s)
  tab = open_tab("/")
  for text in ["999,999 + 999,999", "99,999 / 99", "11/12 / 1/12"] { more_like(tab, text) }

  // A column's answer is written from the ones leftward, so this is 1999998.
  expect answer(tab, "999999 + 999999") == "8 9 9 9 9 9 1"
  expect answer(tab, "99999 ÷ 99") == "1 0 1 0 R 9"
  expect answer(tab, "11/12 ÷ 1/12") == "11"
  expect headings(tab)[4..] == [
    "Add. Show any carrying.",
    "Divide. Show every step, and any remainder.",
    "Divide. Give each answer in its simplest form.",
  ]
}
