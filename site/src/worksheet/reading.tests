// Which saved worksheets open, and what they open with.
import json
import ../arithmetic/addition { Addition }
import ../arithmetic/problem { Problem, Recipe }
import ./block { Block, Count }
import ./sheet { Entry }
import ./worksheet { Worksheet }

fn sum(block_id: Int, number: Int, is_locked: Bool = false) -> Entry {
  Entry { block_id, problem: :addition(Addition { top: 10_000 + number, bottom: 1 }), is_locked }
}

// Blocks 0 and 1 each ask for `count` of those sums.
fn saved(count: Count, sheets: [List<Entry>], typed: [List<Problem>] = [[], []]) -> Text {
  traits = addition.Traits { top_digits: 5, bottom_digits: 1 }
  blocks = List.filled_by(2, id => Block { id, recipe: :addition(traits), count, typed: typed[id] })
  written = sheets.map(entries => json.fill(`{"entries":?}`, entries))
  `{"blocks":` + json.encode(blocks) + `,"sheets":[` + written.join(",") + "]}"
}

type Held = Int where 27 <= it <= 31

test "a worksheet opens just when no block has over 30 on one version, and with all its locks" (
  held: [[Held; 2]; 2],
  count: Count,
  locks: [Bool; 31],
) {
  sheets = held.map(sizes => [0, 1].flat_map(id => {
    List.filled_by(sizes[id], at => sum(id, 100 * id + at, is_locked: locks[at]))
  }))

  found = json.try_decode<Worksheet>(saved(count, sheets))
  expect (found is none) == held.any(sizes => sizes.has(31))
  opened = found else return
  for at, entries in sheets {
    expect opened.sheets[at].entries.filter(it => it.is_locked)
      == entries.filter(it => it.is_locked)
  }
}

// Comparing every pair of them would take minutes, which is longer than a test is given.
test "200,000 problems are refused at once, however they're spread" {
  (blocks, versions) = each((1, 1), (10_000, 1), (2, 2), (2, 1000))
  entries = List.filled_by(200_000 / versions, at => sum(at % blocks, at))
  is_refused = json.try_decode<Worksheet>(saved(30, List.filled(versions, entries))) is none
  expect is_refused
}

type Place = Int where 0 <= it <= 6

test "a worksheet opens just when its letters differ and are from A to F, and in their order" (
  places: [Place; 3],
) {
  given = List.filled_by(3, at => (Text("ABCDEFG"[places[at]..places[at] + 1]), sum(0, at)))
  var text = saved(1, given.map(((_, entry)) => List.filled(1, entry)))
  for (letter, entry) in given {
    entries = `"entries":[` + json.encode(entry)
    text = text.replace(entries, "\"letter\":\"{letter}\",{entries}")
  }

  found = json.try_decode<Worksheet>(text)
  expect (found is none) == (places.has(6) or Set.of(places).size < 3)
  opened = found else return
  expect opened.sheets.map(it => (Text(it.letter.label), it.entries[0]))
    == given.sorted_by(it => it.0)
}

fn sums(first: Int, count: Int) -> List<Problem> {
  List.filled_by(count, at => sum(0, first + at).problem)
}

test "a worksheet is damaged if a typed problem lacks its traits, or repeats on a sheet" {
  sheets: List<List<Entry>> = [[sum(0, 1)], [sum(1, 2)]]
  expect json.try_decode<Worksheet>(saved(3, sheets, typed: [sums(3, 2), sums(5, 1)])) is not none

  short = Problem.addition(Addition { top: 9999, bottom: 1 })
  typed: List<List<Problem>> = each(
    [[short], []],
    [sums(3, 1) + sums(3, 1), []],
    [sums(3, 2), sums(4, 1)],
    [sums(1, 1), []],
    [sums(2, 1), []],
  )

  expect json.try_decode<Worksheet>(saved(3, sheets, typed: typed)) is none
}

type Some = Int where 0 <= it <= 31

test "typed problems count toward a block's 30, and a file that opens has them all" (
  typed: Some,
  locked: Some,
  count: Count,
) {
  entries = [sum(0, 99)] + List.filled_by(locked, at => sum(0, at, is_locked: true))
  found = json.try_decode<Worksheet>(saved(count, [entries], typed: [sums(100, typed), []]))
  expect (found is none) == (typed + locked + 1 > 30)
  opened = found else return
  expect opened.blocks[0].count == max(count, typed + locked)
  dealt = entries[if count > typed + locked { 0 } else { 1 }..].map(it => it.problem)
  expect opened.sheets[0].entries_of(opened.blocks[0]).map(it => it.problem)
    == sums(100, typed) + dealt
  expect json.try_decode<Worksheet>(json.encode(opened)) == opened
}

test "80,000 typed problems are refused at once" {
  is_refused = json.try_decode<Worksheet>(saved(30, [[]], typed: [[], sums(0, 80_000)])) is none
  expect is_refused
}

test "a saved problem's numbers may reach the limits, and not pass them" {
  over = each(0, 1)
  whole = json.fill(`{"addition":{"top":?,"bottom":1}}`, 999_999 + over)
  dividend = json.fill(`{"division":{"dividend":?,"divisor":2}}`, 99_999 + over)
  divisor = json.fill(`{"division":{"dividend":500,"divisor":?}}`, 99 + over)
  denominator = json.fill(
    `{"fractions":{"left":{"top":1,"bottom":?},"operation":"add","right":{"top":1,"bottom":2}}}`,
    12 + over,
  )

  for text in [whole, dividend, divisor, denominator] {
    expect (json.try_decode<Problem>(text) is none) == (over == 1)
  }
}

test "so may the lengths that a saved block asks for" {
  (dividend, divisor) = (each(1..=6), each(0..=3))
  text = json.fill(`{"division":{"dividend_digits":?,"divisor_digits":?}}`, dividend, divisor)
  expect (json.try_decode<Recipe>(text) is not none) == (2 <= dividend <= 5 and 1 <= divisor <= 2)
}
