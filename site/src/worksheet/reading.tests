// Which saved worksheets open, and what they open with.
import json
import ../arithmetic/addition { Addition }
import ../arithmetic/problem { Problem, Recipe }
import ../search/plain
import ./block { Block, Count }
import ./document { Document }
import ./drafts { Draft }
import ./fixtures { exact_divisions, two_blocks_in_two_versions }
import ./sheet { Entry }
import ./wording
import ./worksheet { Worksheet }

fn sum(block_id: Int, number: Int, is_locked: Bool = false) -> Entry {
  Entry { block_id, problem: :addition(Addition { top: 10_000 + number, bottom: 1 }), is_locked }
}

// Blocks 0 and 1 each ask for `count` of those sums.
fn two_blocks(count: Count, sheets: [List<Entry>], typed: [List<Problem>] = [[], []]) -> Draft {
  blocks =
    List.filled_by(2, id => Block { id, recipe: fixtures.sums(5, 1), count, typed: typed[id] })
  Draft { blocks, sheets }
}

type Held = Int where 27 <= it <= 31

test "a worksheet opens just when no block has over 30 on one version, and with all its locks" (
  held: [[Held; 2]; 2],
  count: Count,
  locks: [Bool; 31],
) {
  sheets = held.map(sizes => [0, 1].flat_map(id => {
    List.filled_by(sizes[id], at => sum(id, 100 * id + at, is_locked: locks[at]))
  }))

  found = two_blocks(count, sheets).opened()
  expect (found is none) == held.any(sizes => sizes.has(31))
  opened = found else return
  for at, entries in sheets {
    expect opened.sheets[at].entries.filter(it => it.is_locked)
      == entries.filter(it => it.is_locked)
  }
}

// Comparing every pair of them would take minutes, which is longer than a test is given.
test "200,000 problems are refused at once, however they're spread" {
  (blocks, versions) = each((1, 1), (10_000, 1), (2, 2), (2, 1000))
  entries = List.filled_by(200_000 / versions, at => sum(at % blocks, at))
  is_refused = two_blocks(30, List.filled(versions, entries)).opened() is none
  expect is_refused
}

type Place = Int where 0 <= it <= 6

test "a worksheet opens just when its letters differ and are from A to F, and in their order" (
  places: [Place; 3],
) {
  given = List.filled_by(3, at => (Text("ABCDEFG"[places[at]..places[at] + 1]), sum(0, at)))
  unlettered = two_blocks(1, given.map(((_, entry)) => List.filled(1, entry)))
  found = Draft { ..unlettered, letters: given.map(((letter, _)) => some(letter)) }.opened()
  expect (found is none) == (places.has(6) or Set.of(places).size < 3)
  opened = found else return
  expect opened.sheets.map(it => (Text(it.letter.label), it.entries[0]))
    == given.sorted_by(it => it.0)
}

fn sums(first: Int, count: Int) -> List<Problem> {
  List.filled_by(count, at => sum(0, first + at).problem)
}

test "a worksheet is damaged if a typed problem lacks its traits, or repeats on a sheet" {
  sheets: List<List<Entry>> = [[sum(0, 1)], [sum(1, 2)]]
  expect two_blocks(3, sheets, typed: [sums(3, 2), sums(5, 1)]).opened() is not none

  short = Problem.addition(Addition { top: 9999, bottom: 1 })
  typed: List<List<Problem>> = each(
    [[short], []],
    [sums(3, 1) + sums(3, 1), []],
    [sums(3, 2), sums(4, 1)],
    [sums(1, 1), []],
    [sums(2, 1), []],
  )

  expect two_blocks(3, sheets, typed: typed).opened() is none
}

type Some = Int where 0 <= it <= 31

test "typed problems count toward a block's 30, and a file that opens has them all" (
  typed: Some,
  locked: Some,
  count: Count,
) {
  entries = [sum(0, 99)] + List.filled_by(locked, at => sum(0, at, is_locked: true))
  found = two_blocks(count, [entries], typed: [sums(100, typed), []]).opened()
  expect (found is none) == (typed + locked + 1 > 30)
  opened = found else return
  expect opened.blocks[0].count == max(count, typed + locked)
  dealt = entries[if count > typed + locked { 0 } else { 1 }..].map(it => it.problem)
  expect opened.sheets[0].entries_of(opened.blocks[0]).map(it => it.problem)
    == sums(100, typed) + dealt
  expect json.try_decode<Worksheet>(json.encode(opened)) == opened
}

test "80,000 typed problems are refused at once" {
  is_refused = two_blocks(30, [[]], typed: [[], sums(0, 80_000)]).opened() is none
  expect is_refused
}

test "a saved problem's numbers may reach the limits, and not pass them" {
  over = each(0, 1)
  whole = json.fill(`{"addition":{"top":?,"bottom":1}}`, 999_999 + over)
  dividend = json.fill(`{"division":{"dividend":?,"divisor":2}}`, 99_999 + over)
  divisor = json.fill(`{"division":{"dividend":500,"divisor":?}}`, 99 + over)
  denominator = json.fill(
    `{"fractions":{"left":{"top":1,"bottom":?},"operation":"add","right":{"top":1,"bottom":2}}}`,
    12 + over,
  )

  for text in [whole, dividend, divisor, denominator] {
    expect (json.try_decode<Problem>(text) is none) == (over == 1)
  }
}

test "so may the lengths that a saved block asks for" {
  (dividend, divisor) = (each(1..=6), each(0..=3))
  text = json.fill(`{"division":{"dividend_digits":?,"divisor_digits":?}}`, dividend, divisor)
  expect (json.try_decode<Recipe>(text) is not none) == (2 <= dividend <= 5 and 1 <= divisor <= 2)
}

test "a block with more locked problems than any block can have isn't read" {
  divisions = plain.problems_for(exact_divisions)[..32]
  entries = divisions.map(it => Entry { block_id: 1, problem: it, is_locked: true })
  asked = Block { id: 1, recipe: exact_divisions, count: 2 }
  expect Draft { blocks: [asked], sheets: [entries] }.opened() is none
}

test "saved text that breaks a rule isn't read" {
  worksheet = two_blocks_in_two_versions()
  saved = json.encode(worksheet)
  [first, second, ..] = worksheet.sheets[0].entries.map(it => json.encode(it)) else panic("too few")
  expect json.try_decode<Worksheet>(saved) == worksheet
  expect json.try_decode<Worksheet>(saved.replace(second, first)) is none
  expect json.try_decode<Worksheet>(saved.replace(`"carries":1`, `"carries":0`)) is none
}

test "a worksheet is written back in the format that it's read in" {
  saved = `{"blocks":[{"id":1,"recipe":{"addition":{"top_digits":1,"bottom_digits":1,"carries":1}},`
    + `"count":1,"instruction":"","spare_rows":0,"has_example":false,"typed":[]}],`
    + `"sheets":[{"letter":"C","entries":[`
    + `{"block_id":1,"problem":{"addition":{"top":7,"bottom":9}},"is_locked":true}]}]}`
  expect json.encode(json.decode<Worksheet>(saved)) == saved
}

// Other tests write drafts, which would follow a change to the format. This one wouldn't.
const every_kind = `{"title":"Week 3","squares":"large","shows_grid":false,"worksheet":{"blocks":[`
  + `{"id":1,"count":2,"has_example":true,"typed":[{"subtraction":{"top":503,"bottom":278}}],`
  + `"recipe":{"subtraction":{"top_digits":3,"bottom_digits":3,"borrows":2,"across_zero":true}}},`
  + `{"id":2,"count":1,"spare_rows":2,"instruction":"Check it.","recipe":{"division":`
  + `{"dividend_digits":3,"divisor_digits":1,"remainder":false,"zero_in_quotient":true}}},`
  + `{"id":3,"count":1,"recipe":{"fractions":{"operation":"subtract","largest_denominator":6,`
  + `"denominators":"related","simplifying":false,"over_one":false}}}],"sheets":[{"entries":[`
  + `{"block_id":1,"problem":{"subtraction":{"top":602,"bottom":345}},"is_locked":true},`
  + `{"block_id":2,"problem":{"division":{"dividend":824,"divisor":4}}},`
  + `{"block_id":3,"problem":{"fractions":`
  + `{"left":{"top":1,"bottom":2},"operation":"subtract","right":{"top":1,"bottom":4}}}}]}]}}`

test "each setting and each kind of problem is read, and what's left out is as usual" {
  Document { worksheet, title, squares, shows_grid } = json.decode<Document>(every_kind)
  expect (title, squares, shows_grid) == ("Week 3", :large, false)
  expect worksheet.blocks.map(it => wording.summary(it.recipe)) == [
    "3-digit − 3-digit, 2 borrows, borrowing across zero",
    "3-digit ÷ 1-digit, no remainder, zero in the quotient",
    "Subtract, related denominators up to 6, no simplifying, answer at most 1",
  ]

  expect worksheet.blocks.map(it => (it.instruction, it.spare_rows, it.has_example))
    == [("", 0, true), ("Check it.", 2, false), ("", 0, false)]
  printed = worksheet.blocks.flat_map(it => worksheet.sheets[0].entries_of(it))
  expect printed.map(it => (it.problem.question(), it.is_locked))
    == [("503 − 278", false), ("602 − 345", true), ("824 ÷ 4", false), ("1/2 − 1/4", false)]

  bare = json.decode<Document>(`{"worksheet":{"blocks":[],"sheets":[{"entries":[]}]}}`)
  expect (bare.title, bare.squares, bare.shows_grid) == ("Arithmetic practice", :small, true)
}
