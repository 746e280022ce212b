// Runs of changes to blocks, locks and versions, checked against a plain list of each pool.
import ../search/plain
import ./fixtures { dealt_on, exact_divisions, small_recipes, two_blocks_in_two_versions }
import ./messages

const recipes: List<Recipe> = small_recipes + [exact_divisions]
const choices: List<List<Problem>> = recipes.map(plain.problems_for)

type Pick = Int where 0 <= it <= 3

type Change =
  | add(recipe: Pick, count: Count)
  | update(id: Pick, recipe: Pick, count: Count)
  | remove(id: Pick)
  | move(id: Pick, before: Pick)
  | lock(at: u8)
  | reroll_problem(at: u8)
  | reroll_block(sheet_index: Pick, id: Pick)
  | reroll_all
  | add_version
  | remove_version

fn Worksheet.apply(edit self, change: Change, seed: Int) {
  match change {
    :add(pick, count) => _ = @add_block(recipes[pick], count, seed)
    :update(id, pick, count) => @update_block(Block { id, recipe: recipes[pick], count }, seed)
    :remove(id) => @remove_block(id, seed)
    :move(id, before) => @move_block(id, before)
    :lock(at) => @toggle_lock(0, copy (@sheets[0].entries.get(at) else return).problem)
    :reroll_problem(at) => {
      chosen = copy (@sheets[0].entries.get(at) else return)
      @reroll(:problem(0, chosen.block_id, chosen.problem), seed)
    }
    :reroll_block(sheet_index, id) => @reroll(:block(sheet_index % @sheets.size, id), seed)
    :reroll_all => @reroll(:everything, seed)
    :add_version => @add_version(seed)
    :remove_version => @remove_version(0)
  }
}

test "a block never has too many, and is short only if its whole pool is on the sheet" (
  changes: [Change; 8],
) {
  var worksheet = Worksheet()
  for seed, change in changes {
    worksheet.apply(change, seed)
    for at, sheet in worksheet.sheets {
      for it in worksheet.blocks {
        expect sheet.shortfall(it) >= 0
        if sheet.shortfall(it) == 0 { continue }
        expect is_used_up(it, dealt_on([sheet]))

        // Its notice blames other blocks only if they do have some.
        has_all = is_used_up(it, sheet.entries_of(it).map(entry => entry.problem))
        notice = messages.shortage(it, worksheet, at) else panic("it's short")
        expect notice.ends_with(
          if has_all {
            "There are no more with these traits."
          } else {
            "Other blocks have the rest of those with these traits."
          }
        )
      }
    }
  }

  expect json.try_decode<Worksheet>(json.encode(worksheet)) == worksheet
}

// Whether every problem with the block's traits is among these.
fn is_used_up(asked: Block, used: [Problem]) -> Bool {
  pick = recipes.find(asked.recipe) else panic("it's one of the four")
  choices[pick].all(it => used.any(other => other.repeats(it)))
}

// Whether the change asks for another problem in this one's place.
fn Change.replaces(self, before: Worksheet, sheet_index: Int, entry: Entry) -> Bool {
  if entry.is_locked { return false }
  match self {
    :reroll_all => true
    :reroll_block(chosen_index, id) =>
      chosen_index % before.sheets.size == sheet_index and id == entry.block_id
    :reroll_problem(at) => sheet_index == 0 and before.sheets[0].entries.get(at) == entry
    :update(id, pick, _) =>
      id == entry.block_id and before.blocks.any(it => it.id == id and it.recipe != recipes[pick])
    else => false
  }
}

fn Worksheet.holds(self, letter: Letter, entry: Entry) -> Bool {
  @sheets.any(it => it.letter == letter and it.entries.has(entry))
}

fn expect_no_needless_sharing(before: Worksheet, change: Change, after: Worksheet) {
  (was_used, used) = (dealt_on(before.sheets), dealt_on(after.sheets))
  is_reroll = change is :reroll_all | :reroll_block(_, _) | :reroll_problem(_)
  for it in after.blocks {
    may_share = is_used_up(it, if change is :reroll_problem(_) { was_used } else { used })

    // So a reroll that changes nothing has no unused problem to take, as the page then says.
    may_reuse = not is_reroll or is_used_up(it, was_used + used)
    for at, sheet in after.sheets {
      expect sheet.shortfall(it) == 0 or is_used_up(it, dealt_on([sheet]))
      for entry in sheet.entries_of(it) {
        was_there = before.holds(sheet.letter, entry)
        if was_there and not change.replaces(before, at, entry) { continue }
        expect may_share or used.count(other => other.repeats(entry.problem)) == 1
        expect may_reuse or not was_used.any(other => other.repeats(entry.problem))
      }
    }
  }
}

fn expect_the_rest_to_stay(before: Worksheet, change: Change, after: Worksheet) {
  for at, was in before.sheets {
    for it in after.blocks {
      rest = was.entries.filter(entry => entry.suits(it) and not change.replaces(before, at, entry))
      expect rest.count(entry => after.holds(was.letter, entry)) == min(rest.size, it.count)
    }
  }
}

// The page asks before a change that loses locks, and says how many.
fn expect_lost_locks_to_be_counted(before: Worksheet, after: Worksheet) {
  var lost = 0
  for at, was in before.sheets {
    lost += was.entries.count(entry => entry.is_locked and not after.sheets[at].entries.has(entry))
  }

  expect before.locks_lost_in(after) == lost
}

test "the locks that count as lost are just those that a change drops" (
  locks: [Bool; 20],
  pick: Pick,
  count: Pick,
) {
  var before = two_blocks_in_two_versions()
  for at, it in dealt_on(before.sheets) {
    if locks[at] { before.toggle_lock(at / 10, it) }
  }

  for change in [Change.update(2, pick, count + 1), Change.remove(1), Change.reroll_all] {
    var after = copy before
    after.apply(change, 7)
    expect_lost_locks_to_be_counted(before, after)
  }
}

// With up to five versions, these counts fall on both sides of using up a pool.
type Few = Int where 2 <= it <= 12

test "a change shares a problem only if none is unused, and leaves what it doesn't deal" (
  asked: [(Pick, Few); 3],
  more_versions: Pick,
  changes: [Change; 8],
  seed: u32,
) {
  var after = Worksheet()
  setup = asked.map(((pick, count)) => Change.add(pick, count))
    + List.filled(1 + more_versions, Change.add_version)
  for step, change in setup + changes {
    before = copy after
    after.apply(change, seed + step)

    // These two deal nothing, but make the entries that they leave look new.
    if change is :lock(_) | :remove_version { continue }
    expect_no_needless_sharing(before, change, after)
    expect_the_rest_to_stay(before, change, after)
  }
}

// How many problems a reroll changes on each sheet.
fn changed_by(scope: Scope) -> List<Int> {
  before = two_blocks_in_two_versions()
  var after = copy before
  after.reroll(scope, 2)
  List.filled_by(
    2,
    at => after.sheets[at].entries.count(it => not before.sheets[at].entries.has(it)),
  )
}

test "a reroll changes all that's in its scope, and nothing else" {
  chosen = two_blocks_in_two_versions().sheets[0].entries[2].problem
  expect changed_by(:everything) == [10, 10]
  expect changed_by(:block(1, 2)) == [0, 5]
  expect changed_by(:problem(0, 1, chosen)) == [1, 0]
}

test "versions share no problems while there are plenty" {
  sheets = two_blocks_in_two_versions().sheets
  expect not sheets[0].entries.any(entry => sheets[1].entries.has(entry))
}
