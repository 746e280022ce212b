// Compares what happens to typed problems with a plain model of the owner's rules.
import json
import ../arithmetic/problem { Problem, Recipe }
import ../arithmetic/typing
import ../paper/pages
import ../search/plain
import ./block { Block, Count }
import ./choices
import ./fixtures { Pick, Which, carrying_facts, small_recipes, texts }
import ./messages
import ./overlap
import ./sheet { Entry }
import ./worksheet { Refusal, Worksheet }

type Few = Int where 1 <= it <= 4

type Change =
  | type_in(place: Pick, which: Which)
  | type_dealt(place: Pick, at: u8)
  | start_with(which: Which, count: Count)
  | remove_typed(which: Which)
  | update(place: Pick, recipe: Pick, count: Few)
  | lock(sheet_index: Pick, place: Pick)
  | reroll
  | add_version

// Each version's problems in a block, as they're printed.
fn printed(made: Worksheet, id: Int) -> List<List<Entry>> {
  made.sheets.map(sheet => {
    rows = pages.lay_out(made.blocks, sheet, :small).flat_map(page => page)
    rows.filter(row => row.block.id == id).flat_map(row => row.cells.map(cell => cell.entry))
  })
}

fn expect_to_start_with(now: [List<Entry>], kept: [List<Entry>]) {
  for sheet_index, entries in kept { expect now[sheet_index][..entries.size] == entries }
}

fn type_in(edit made: Worksheet, place: Int, wanted: Problem, seed: Int) {
  before = copy made
  was = before.blocks[place]
  holder = before.blocks.find_where(it => it.typed.any(one => one.repeats(wanted)))
  var dealt = printed(before, was.id).map(all => {
    all[was.typed.size..].filter(it => not it.problem.repeats(wanted))
  })

  is_stuck =
    dealt.any(all => was.typed.size + all.size == was.count and all.all(it => it.is_locked))
  expected: Refusal? = if holder is some(at) {
    :already_typed(at)
  } else if not was.recipe.admits(wanted) {
    :lacks_traits
  } else if is_stuck and was.count == 30 {
    :block_is_full
  } else {
    none
  }

  made.add_typed(place, wanted, seed) catch refusal {
    expect refusal == expected and made == before
    return
  }

  expect expected is none
  expect made.blocks[place].count == was.count + Int(is_stuck)
  for edit all in dealt {
    if is_stuck or was.typed.size + all.size < was.count { continue }
    _ = all.remove(all.find_last_where(it => not it.is_locked) else panic("it isn't stuck"))
  }

  first = (was.typed + [wanted]).map(problem => Entry { block_id: was.id, problem })
  expect_to_start_with(printed(made, was.id), dealt.map(all => first + all))
  expect_only_copies_to_go(before, made, wanted, was.id)
}

fn expect_only_copies_to_go(before: Worksheet, after: Worksheet, wanted: Problem, but: Int) {
  for it in before.blocks.filter(it => it.id != but) {
    kept = printed(before, it.id).map(all => all.filter(one => not one.problem.repeats(wanted)))
    expect_to_start_with(printed(after, it.id), kept)
  }

  locked_copies = before.sheets.count(sheet => {
    sheet.entries.any(it => it.is_locked and it.problem.repeats(wanted))
  })

  expect (before.locks_lost_in(after), before.typed_lost_in(after)) == (locked_copies, 0)
}

fn update(edit made: Worksheet, place: Int, recipe: Recipe, count: Count, seed: Int) {
  before = copy made
  was = before.blocks[place]
  made.update_block(Block { id: was.id, recipe, count }, seed)
  var typed = was.typed.filter(it => recipe.admits(it))
  while typed.size > count { _ = typed.pop() }
  expect made.blocks[place].typed == typed
  expect before.typed_lost_in(made) == was.typed.size - typed.size
  for at, all in printed(made, was.id) {
    locked = printed(before, was.id)[at].count(it => it.is_locked and recipe.admits(it.problem))
    expect all.count(it => it.is_locked) == min(locked, count - typed.size)
  }
}

fn apply(edit made: Worksheet, change: Change, seed: Int) {
  before = copy made
  match change {
    :type_in(place, which) => type_in(edit made, place, typing.parse(texts[which]), seed)
    :type_dealt(place, at) => {
      entries = before.sheets[0].entries
      if entries.size > 0 {
        type_in(edit made, place, entries[at % entries.size].problem, seed)
      }
    }
    :start_with(which, count) => {
      wanted = typing.parse(texts[which])
      id = made.add_block_with(wanted, choices.recipe_like(wanted), count, seed) catch _ {
        expect made == before and block.is_typed(made.blocks, wanted)
        return
      }

      expect printed(made, id).all(all => all[0].problem == wanted)
      expect_only_copies_to_go(before, made, wanted, id)
    }
    :remove_typed(which) => {
      unwanted = typing.parse(texts[which])
      made.remove_typed(unwanted, seed)
      for it in before.blocks {
        kept = printed(before, it.id).map(all => {
          all.filter(one => one.problem != unwanted or not it.typed.has(unwanted))
        })

        expect_to_start_with(printed(made, it.id), kept)
      }
    }
    :update(place, pick, count) => update(edit made, place, small_recipes[pick], count, seed)
    :lock(sheet_index, place) => for it in before.sheets[sheet_index % before.sheets.size].entries {
      if it.block_id == before.blocks[place].id {
        made.toggle_lock(sheet_index % before.sheets.size, it.problem)
      }
    }
    :reroll => made.reroll(:everything, seed)
    :add_version => made.add_version(seed)
  }

  if change is :lock(_, _) | :reroll | :add_version { expect made.blocks == before.blocks }
}

fn expect_sound(made: Worksheet) {
  by_block = made.blocks.map(it => printed(made, it.id))
  for sheet_index in 0..made.sheets.size {
    on_sheet = by_block.flat_map(all => all[sheet_index].map(it => it.problem))
    for it in on_sheet { expect on_sheet.count(other => other.repeats(it)) == 1 }
    for place, asked in made.blocks {
      shown = by_block[place][sheet_index].map(it => it.problem)
      expect shown[..asked.typed.size] == asked.typed and shown.size <= asked.count
      expect shown.all(it => asked.recipe.admits(it))
      if shown.size == asked.count { continue }

      pool = plain.problems_for(asked.recipe)
      expect pool.all(it => on_sheet.any(other => other.repeats(it)))
      has_all = pool.all(it => shown.any(other => other.repeats(it)))
      notice = messages.shortage(asked, made, sheet_index) else panic("it's short")
      expect notice.starts_with("Found {shown.size} of")
      expect notice.ends_with("There are no more with these traits.") == has_all
    }
  }

  for _, shared in overlap.by_block(made) {
    expect not shared.problems.any(it => block.is_typed(made.blocks, it))
  }

  expect json.try_decode<Worksheet>(json.encode(made)) == made
}

test "typed problems follow the rules through any run of changes" (
  first: (Few, Count, Few),
  changes: [Change; 10],
  seed: u32,
) {
  set_time_limit(120s)
  var made = Worksheet()
  for pick, count in [first.0, first.1, first.2] {
    _ = made.add_block(small_recipes[pick], count, seed)
  }

  made.add_version(seed)
  for step, change in changes {
    apply(edit made, change, seed + step)
    expect_sound(made)
  }
}

test "a block of 30 takes typed problems until one version has only locked ones left" {
  var made = Worksheet()
  _ = made.add_block(choices.recipe_like(typing.parse("100+100")), 30, 1)
  made.add_version(2)
  made.toggle_lock(1, copy made.sheets[1].entries[29].problem)
  for top in 100..129 { type_in(edit made, 0, typing.parse("{top}+100"), top) }
  expect made.add_typed(0, typing.parse("129+100"), 3) fails Refusal.block_is_full

  // The locked problem can itself be typed, since its copy gives way first.
  type_in(edit made, 0, copy made.sheets[1].entries[0].problem, 4)
  expect made.blocks[0].typed.size == 30
  expect made.add_typed(0, typing.parse("129+100"), 5) fails Refusal.block_is_full
}

test "a block that gives up a copy is dealt another before the new block is dealt any" (seed: u32) {
  var made = Worksheet()
  _ = made.add_block(carrying_facts, 22, seed)
  _ = made.add_block_with(copy made.sheets[0].entries[0].problem, carrying_facts, 6, seed)
  expect made.blocks.map(it => printed(made, it.id)[0].size) == [22, 3]
}

test "removing a typed problem deals another in its place, if there is one" (seed: u32) {
  var made = Worksheet()
  wanted = typing.parse("8+7")
  id = made.add_block_with(wanted, carrying_facts, 24, seed)
  made.remove_typed(wanted, seed)
  expect printed(made, id)[0].count(it => not it.problem.repeats(wanted)) == 24
}
