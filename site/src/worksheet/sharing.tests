// When versions may share a problem, and when they may not.
import ../arithmetic/addition
import ../arithmetic/problem { Problem, Recipe }
import ../arithmetic/subtraction
import ./block { Block, Count }
import ./document
import ./presets { Trouble }
import ./worksheet { Worksheet }

// There are 25 of these.
const carrying_facts =
  Recipe.addition(addition.Traits { top_digits: 1, bottom_digits: 1, carries: 1 })

// There are 36 of these.
const one_digit_each = subtraction.Traits { top_digits: 1, bottom_digits: 1 }
const small_differences = Recipe.subtraction(one_digit_each)

fn one_block(recipe: Recipe, count: Count, versions: Int, seed: Int) -> Worksheet {
  var made = Worksheet()
  _ = made.add_block(recipe, count, seed)
  for added in 1..versions { made.add_version(seed + added) }
  made
}

fn in_use(made: Worksheet) -> List<Problem> {
  made.sheets.flat_map(sheet => sheet.entries.map(entry => entry.problem))
}

fn count_different(made: Worksheet) -> Int {
  var different = List<Problem>()
  for it in in_use(made) {
    if not different.any(other => other.repeats(it)) { different.push(it) }
  }

  different.size
}

test "a new version doesn't get another's problem turned round" (seed: u32) {
  expect count_different(one_block(Trouble.mixed_numbers.recipe(), 4, 6, seed)) == 24
  expect count_different(one_block(carrying_facts, 12, 2, seed)) == 24
}

test "Reroll all shares nothing while there are enough to go round" (seed: u32) {
  var made = each(
    one_block(Trouble.mixed_numbers.recipe(), 4, 6, seed),
    one_block(carrying_facts, 12, 2, seed),
    one_block(small_differences, 12, 2, seed),
  )

  for press in 1..=3 {
    made.reroll(:everything, seed + press)
    expect count_different(made) == 24
  }
}

test "Reroll all keeps a locked problem, and takes every unused one" (seed: u32) {
  var made = one_block(small_differences, 12, 2, seed)
  before = in_use(made)
  made.toggle_lock(0, before[0])
  made.reroll(:everything, seed)
  first = made.sheets[0].entries[0]
  expect first.problem == before[0] and first.is_locked
  expect count_different(made) == 24
  expect in_use(made).count(it => not before.has(it)) == 12
}

test "a block's reroll takes the unused problems, and then its own old ones" (seed: u32) {
  var made = one_block(small_differences, 14, 2, seed)
  before = in_use(made)
  made.reroll(:block(0, 1), seed)
  after = in_use(made)
  expect after[14..] == before[14..]
  expect after[..14].count(it => not before.has(it)) == 8
  expect after[..14].count(it => before[..14].has(it)) == 6
}

test "new traits that allow the same problems share none of them" (seed: u32) {
  var made = one_block(small_differences, 12, 2, seed)
  recipe = Recipe.subtraction(subtraction.Traits { ..one_digit_each, borrows: 0 })
  made.update_block(Block { ..made.blocks[0], recipe }, seed)
  expect count_different(made) == 24
}

test "a single problem's reroll takes another version's if none is unused" (seed: u32) {
  var made = one_block(small_differences, 12, 3, seed)
  expect count_different(made) == 36
  before = in_use(made)
  made.reroll(:problem(0, 1, before[0]), seed)
  after = in_use(made)
  expect before[12..].has(after[0]) and after[1..] == before[1..]
}

test "a block with problems to spare shares none with a block that has run out" (seed: u32) {
  // There are 45 of these, and the carrying facts are among them.
  any_facts = Recipe.addition(addition.Traits { top_digits: 1, bottom_digits: 1 })
  var made = one_block(any_facts, 3, 3, seed)
  _ = made.add_block(carrying_facts, 6, seed)
  made.reroll(:everything, seed)
  for sheet in made.sheets {
    expect sheet.entries.size == 9
    for entry in sheet.entries_of(made.blocks[0]) {
      expect in_use(made).count(it => it.repeats(entry.problem)) == 1
    }
  }
}

test "the sample's two versions share nothing" {
  expect count_different(document.sample().worksheet) == 44
}
