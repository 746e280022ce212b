// Compares adding a file's blocks with a plain model of the rules.
import json
import ../arithmetic/problem { Problem }
import ../arithmetic/typing
import ../search/plain
import ./block { Block }
import ./drafts { Draft }
import ./fixtures { Pick, Which, any_facts, dealt_on, small_recipes, texts }
import ./sheet { Entry, Sheet }
import ./worksheet { Obstacle, Refusal, Worksheet }

type Few = Int where 1 <= it <= 12

data Plan {
  blocks: [(Pick, Few, Which?); 3],
  removed_block: Pick?,
  more_versions: Pick,
  removed_version: Pick?,
  locks: [Bool; 5],
}

// Removals leave gaps in the ids and the letters, and the move puts the ids out of order.
fn build(plan: Plan, seed: Int) -> Worksheet {
  var made = Worksheet()
  for place, (pick, count, which) in plan.blocks {
    id = made.add_block(small_recipes[pick], count, seed) else panic("there's room")
    made.update_block(
      Block {
        ..made.blocks[place],
        instruction: "{seed}",
        spare_rows: pick,
        has_example: pick == 1,
      },
      seed,
    )

    if which is some(at) {
      _ = made.add_typed(place, typing.parse(texts[at]), seed) catch Refusal(_) {}
    }
  }

  made.move_block(3, 1)
  if plan.removed_block is some(at) { made.remove_block(at + 1, seed) }
  for _ in 0..plan.more_versions { made.add_version(seed) }
  if plan.removed_version is some(at) { made.remove_version(at % made.sheets.size) }
  for sheet_index, was in copy made.sheets {
    for at, entry in was.entries {
      if plan.locks[(at + sheet_index) % 5] { made.toggle_lock(sheet_index, entry.problem) }
    }
  }

  made
}

fn is_among(problems: [Problem], sought: Problem) -> Bool { problems.any(it => it.repeats(sought)) }

fn typed_on(made: Worksheet) -> List<Problem> { made.blocks.flat_map(it => it.typed) }

// The block starts with the problems that are `kept`. Any others are unlocked, and shared only if
// none is unused, and it's short only if all that it could have are on the sheet.
fn expect_block(after: Worksheet, sheet: Sheet, asked: Block, kept: [Entry]) {
  dealt = sheet.dealt_to(asked)
  expect dealt[..kept.size].map(it => (it.problem, it.is_locked))
    == kept.map(it => (it.problem, it.is_locked))

  pool = plain.problems_for(asked.recipe)
  used = typed_on(after) + dealt_on(after.sheets)
  for entry in dealt[kept.size..] {
    expect not entry.is_locked and is_among(pool, entry.problem)
    expect used.count(it => it.repeats(entry.problem)) == 1 or pool.all(it => is_among(used, it))
  }

  on_sheet = typed_on(after) + dealt_on([sheet])
  expect sheet.shortfall(asked) == 0 or pool.all(it => is_among(on_sheet, it))
}

fn expect_to_add(before: Worksheet, file: Worksheet, seed: Int) {
  var after = copy before
  clash = typed_on(before).first_where(it => is_among(typed_on(file), it))
  first_id = after.add_blocks_of(file, seed) catch obstacle {
    :typed_in_both(place, named) = obstacle else panic("there's room for them")
    expect named == clash and before.blocks[place].typed.has(named) and after == before
    return
  }

  (own, added) = (after.blocks[..before.blocks.size], after.blocks[before.blocks.size..])
  expect clash is none and own == before.blocks and added[0].id == first_id
  expect added.map(it => Block { ..it, id: 0 }) == file.blocks.map(it => Block { ..it, id: 0 })
  expect after.sheets.map(it => it.letter) == before.sheets.map(it => it.letter)

  var lost = 0, left_out = 0
  for at, was in before.sheets {
    now = after.sheets[at]
    for asked in own {
      gives_way = was.dealt_to(asked).filter(it => is_among(typed_on(file), it.problem))
      lost += gives_way.count(it => it.is_locked)
      expect_block(after, now, asked, was.dealt_to(asked).filter(it => not gives_way.has(it)))
    }

    taken = typed_on(before) + dealt_on([was])
    locked = was.entries.filter(it => it.is_locked).map(it => it.problem)
    for place, asked in added {
      offered = file.sheets
        .filter(it => it.letter == was.letter)
        .flat_map(it => it.dealt_to(file.blocks[place]))
      left_out += offered.count(it => {
        it.is_locked and is_among(taken, it.problem) and not is_among(locked, it.problem)
      })

      expect_block(after, now, asked, offered.filter(it => not is_among(taken, it.problem)))
    }
  }

  expect (before.locks_lost_in(after), before.typed_lost_in(after)) == (lost, 0)
  expect file.locks_left_out_of(after) == left_out

  // Reading it checks that each problem has its block's traits, and that none repeats.
  expect json.try_decode<Worksheet>(json.encode(after)) == after
}

test "a file's blocks are added by the rules, whatever it has in common with the worksheet" (
  own: Plan,
  other: Plan,
  seed: u32,
) {
  set_time_limit(120s)
  expect_to_add(build(own, seed), build(other, seed + 1), seed + 2)
}

test "so are a worksheet's own" (own: Plan, seed: u32) {
  set_time_limit(120s)
  expect_to_add(build(own, seed), build(own, seed), seed + 1)
}

fn with_blocks(count: Int) -> Worksheet {
  var made = Worksheet()
  for seed in 0..count { _ = made.add_block(any_facts, 1, seed) }
  made
}

test "a file is refused just if it has no blocks, or would make more than 12" {
  (own, more) = (each(0, 1, 10, 11, 12), each(0, 1, 2, 12))
  var made = with_blocks(own)
  _ = made.add_blocks_of(with_blocks(more), 1) catch obstacle {
    expect obstacle == if more == 0 { :no_blocks } else { Obstacle.too_many(own + more) }
    expect (more == 0 or own + more > 12) and made == with_blocks(own)
    return
  }

  expect more > 0 and made.blocks.size == own + more <= 12
}

test "a file's blocks may have any ids" {
  ids = [Int.max_value(), Int.min_value(), 1]
  blocks = ids.map(id => Block { id, recipe: any_facts, count: 2 })
  entries = List.filled_by(3, at => {
    Entry { block_id: ids[2 - at], problem: typing.parse(texts[2 + at]), is_locked: true }
  })

  file = Draft { blocks, sheets: [entries] }.opened() else panic("it keeps the rules")
  expect_to_add(with_blocks(2), file, 1)
}
