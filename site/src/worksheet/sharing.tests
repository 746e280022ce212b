// When versions may share a problem, and when they may not.
import ../arithmetic/problem { Recipe }
import ../arithmetic/subtraction
import ./block { Block, Count }
import ./document
import ./fixtures { any_facts, carrying_facts, count_different, dealt_on, small_differences }
import ./presets { Trouble }
import ./worksheet { Worksheet }

fn one_block(recipe: Recipe, count: Count, versions: Int, seed: Int) -> Worksheet {
  var made = Worksheet()
  _ = made.add_block(recipe, count, seed)
  for added in 1..versions { made.add_version(seed + added) }
  made
}

fn variety_of(made: Worksheet) -> Int { count_different(dealt_on(made.sheets)) }

test "a new version doesn't get another's problem turned round" (seed: u32) {
  expect variety_of(one_block(Trouble.mixed_numbers.recipe(), 4, 6, seed)) == 24
  expect variety_of(one_block(carrying_facts, 12, 2, seed)) == 24
}

test "Reroll all shares nothing while there are enough to go round" (seed: u32) {
  var made = each(
    one_block(Trouble.mixed_numbers.recipe(), 4, 6, seed),
    one_block(carrying_facts, 12, 2, seed),
    one_block(small_differences, 12, 2, seed),
  )

  for press in 1..=3 {
    made.reroll(:everything, seed + press)
    expect variety_of(made) == 24
  }
}

test "Reroll all keeps a locked problem, and takes every unused one" (seed: u32) {
  var made = one_block(small_differences, 12, 2, seed)
  before = dealt_on(made.sheets)
  made.toggle_lock(0, before[0])
  made.reroll(:everything, seed)
  first = made.sheets[0].entries[0]
  expect first.problem == before[0] and first.is_locked
  expect variety_of(made) == 24
  expect dealt_on(made.sheets).count(it => not before.has(it)) == 12
}

test "a block's reroll takes the unused problems, and then its own old ones" (seed: u32) {
  var made = one_block(small_differences, 14, 2, seed)
  before = dealt_on(made.sheets)
  made.reroll(:block(0, 1), seed)
  after = dealt_on(made.sheets)
  expect after[14..] == before[14..]
  expect after[..14].count(it => not before.has(it)) == 8
  expect after[..14].count(it => before[..14].has(it)) == 6
}

test "new traits that allow the same problems share none of them" (seed: u32) {
  var made = one_block(small_differences, 12, 2, seed)
  recipe = Recipe.subtraction(subtraction.Traits { top_digits: 1, bottom_digits: 1, borrows: 0 })
  made.update_block(Block { ..made.blocks[0], recipe }, seed)
  expect variety_of(made) == 24
}

test "a single problem's reroll takes another version's if none is unused" (seed: u32) {
  var made = one_block(small_differences, 12, 3, seed)
  expect variety_of(made) == 36
  before = dealt_on(made.sheets)
  made.reroll(:problem(0, 1, before[0]), seed)
  after = dealt_on(made.sheets)
  expect before[12..].has(after[0]) and after[1..] == before[1..]
}

test "a block with problems to spare shares none with a block that has run out" (seed: u32) {
  var made = one_block(any_facts, 3, 3, seed)
  _ = made.add_block(carrying_facts, 6, seed)
  made.reroll(:everything, seed)
  for sheet in made.sheets {
    expect sheet.entries.size == 9
    for entry in sheet.entries_of(made.blocks[0]) {
      expect dealt_on(made.sheets).count(it => it.repeats(entry.problem)) == 1
    }
  }
}

test "the sample's two versions share nothing" {
  expect variety_of(document.sample().worksheet) == 44
}
