import random
import ../arithmetic/addition
import ../arithmetic/division
import ../arithmetic/fractions
import ../search/pool { Pool }

// These pools are small and overlap, so blocks often run short and compete.
const recipes: List<Recipe> = [
  :addition(addition.Traits { top_digits: 1, bottom_digits: 1 }),
  :addition(addition.Traits { top_digits: 1, bottom_digits: 1, carries: 1 }),
  :fractions(fractions.Traits { operation: :multiply, largest_denominator: 4 }),
  :division(division.Traits { dividend_digits: 3, divisor_digits: 1, remainder: false }),
]

type Pick = Int where 0 <= it <= 3

type Change =
  | add(recipe: Pick, count: Count)
  | update(id: Pick, recipe: Pick, count: Count)
  | remove(id: Pick)
  | move(id: Pick, before: Pick)
  | lock(at: u8)
  | reroll_block(id: Pick)
  | reroll_all
  | add_version
  | remove_version

fn Worksheet.apply(edit self, change: Change, seed: Int) {
  match change {
    :add(pick, count) => _ = @add_block(recipes[pick], count, seed)
    :update(id, pick, count) => @update_block(Block { id, recipe: recipes[pick], count }, seed)
    :remove(id) => @remove_block(id, seed)
    :move(id, before) => @move_block(id, before)
    :lock(at) => @toggle_lock(0, copy (@sheets[0].entries.get(at) else return).problem)
    :reroll_block(id) => @reroll(:block(0, id), seed)
    :reroll_all => @reroll(:everything, seed)
    :add_version => @add_version(seed)
    :remove_version => @remove_version(0)
  }
}

test "a block never has too many, and is short only if its whole pool is on the sheet" (
  changes: [Change; 8],
) {
  var worksheet = Worksheet(), rng = random.new(0)
  for seed, change in changes {
    worksheet.apply(change, seed)
    for version in worksheet.sheets {
      for it in worksheet.blocks {
        expect version.shortfall(it) >= 0
        if version.shortfall(it) == 0 { continue }
        unused = Pool(it.recipe).draw(edit rng, candidate => {
          not version.entries.any(entry => entry.problem.repeats(candidate))
        })

        expect unused is none
      }
    }
  }

  expect json.try_decode<Worksheet>(json.encode(worksheet)) == worksheet
}

fn two_blocks_in_two_versions() -> Worksheet {
  var worksheet = Worksheet()
  for change in [Change.add(3, 5), Change.add(1, 5), Change.add_version] {
    worksheet.apply(change, 1)
  }

  worksheet
}

// How many problems a reroll changes on each sheet.
fn changed_by(scope: Scope) -> List<Int> {
  before = two_blocks_in_two_versions()
  var after = copy before
  after.reroll(scope, 2)
  List.filled_by(
    2,
    at => after.sheets[at].entries.count(it => not before.sheets[at].entries.has(it)),
  )
}

test "a reroll changes all that's in its scope, and nothing else" {
  chosen = two_blocks_in_two_versions().sheets[0].entries[2].problem
  expect changed_by(:everything) == [10, 10]
  expect changed_by(:block(1, 2)) == [0, 5]
  expect changed_by(:problem(0, 1, chosen)) == [1, 0]
}

test "versions share no problems while there are plenty" {
  sheets = two_blocks_in_two_versions().sheets
  expect not sheets[0].entries.any(entry => sheets[1].entries.has(entry))
}

test "saved text that breaks a rule isn't read" {
  worksheet = two_blocks_in_two_versions()
  saved = json.encode(worksheet)
  [first, second, ..] = worksheet.sheets[0].entries.map(it => json.encode(it)) else panic("too few")
  expect json.try_decode<Worksheet>(saved) == worksheet
  expect json.try_decode<Worksheet>(saved.replace(second, first)) is none
  expect json.try_decode<Worksheet>(saved.replace(`"carries":1`, `"carries":0`)) is none
}
