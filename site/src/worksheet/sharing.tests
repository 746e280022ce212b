// When versions may share a problem, and when they may not.
import ../arithmetic/addition
import ../arithmetic/problem { Problem, Recipe }
import ./block { Count }
import ./presets { Trouble }
import ./worksheet { Worksheet }

// There are 25 of these.
const carrying_facts =
  Recipe.addition(addition.Traits { top_digits: 1, bottom_digits: 1, carries: 1 })

fn one_block(recipe: Recipe, count: Count, versions: Int, seed: Int) -> Worksheet {
  var made = Worksheet()
  _ = made.add_block(recipe, count, seed)
  for added in 1..versions { made.add_version(seed + added) }
  made
}

fn in_use(made: Worksheet) -> List<Problem> {
  made.sheets.flat_map(version => version.entries.map(entry => entry.problem))
}

fn count_different(made: Worksheet) -> Int {
  var different = List<Problem>()
  for it in in_use(made) {
    if not different.any(other => other.repeats(it)) { different.push(it) }
  }

  different.size
}

test "a new version doesn't get another's problem turned round" (seed: u32) {
  expect count_different(one_block(Trouble.mixed_numbers.recipe(), 4, 6, seed)) == 24
  expect count_different(one_block(carrying_facts, 12, 2, seed)) == 24
}
