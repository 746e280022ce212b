// A worksheet is a list of blocks, and a sheet of problems for each version. This file has its
// rules, and the changes to its blocks. Each other job has a part.
//
// No variable is called `version`, since that could mean three things. A `sheet` has a version's
// problems, a `letter` names it, and a `sheet_index` is its place in `sheets`. The last two can
// differ: once A is removed, B's index is 0.
import json { Json }
import ../arithmetic/problem { Problem, Recipe }
import ../arithmetic/problem_set { ProblemSet }
import ../search/dealer { Dealer }
import ./block { Block, Count, are_typed_soundly, is_typed }
import ./sheet { Entry, Letter, SavedSheet, Sheet, counts_locks_in_place }

part dealing
part joining
part locks
part reading
part typed
part unsharing
part versions

pub const most_blocks = 12
pub const most_versions = 6

pub type Worksheet { pub readonly blocks: List<Block>, pub readonly sheets: List<Sheet> }
  claim @blocks.size <= most_blocks and 1 <= @sheets.size <= most_versions
  claim every later in 0..@blocks.size {
    every earlier in 0..later { @blocks[earlier].id != @blocks[later].id }
  }
  // The versions are in the order of their letters, and no two have the same one.
  claim are_in_order(@sheets)
  // Every problem belongs to a block, and has the traits that the block asks for.
  claim every sheet in @sheets { sheet.follows(@blocks) }
  // So does every typed problem, and none repeats another, or one that's dealt.
  claim are_typed_soundly(@blocks)
  claim every sheet in @sheets { sheet.avoids_typed(@blocks) }
  // No block has more problems than it asks for.
  claim every it in @blocks { it.typed.size <= it.count }
  claim every sheet in @sheets { sheet.is_within(@blocks) }

spec fn are_in_order(sheets: [Sheet]) -> Bool {
  every later in 0..sheets.size {
    every earlier in 0..later { sheets[earlier].letter.is_before(sheets[later].letter) }
  }
}

pub fn Worksheet.new() -> Worksheet { Worksheet { blocks: [], sheets: [Sheet(:a)] } }

// Returns the new block's id, or none if the worksheet is full.
pub fn Worksheet.add_block(edit self, recipe: Recipe, count: Count, seed: Int) -> Int? {
  claim @has_dealt_fairly(old @sheets)
  claim if old @is_filled() { @is_filled() }
  claim (result is none) == (old @blocks.size == most_blocks)
  claim if result is some(added) {
    @blocks == old @blocks + [Block { id: added, recipe, count }]
  } else {
    self == old self
  }

  claim @keeps_letters(old @sheets)
  claim every sheet_index, was in old @sheets { @sheets[sheet_index].extends(was) }

  if @blocks.size == most_blocks { return none }
  id = free_id(@blocks)
  @blocks.push(Block { id, recipe, count })
  @top_up(seed)
  id
}

// Replaces the block that has the same id. New traits bring new problems, even if they're only
// looser, but a typed or a locked problem stays if it has them. Nothing can be typed this way.
pub fn Worksheet.update_block(edit self, asked: Block, seed: Int) {
  claim @has_dealt_fairly(old @sheets)
  claim if old @is_filled() { @is_filled() }
  claim @blocks
    == (old @blocks).map(it => if it.id == asked.id { asked.with_typed(it.typed) } else { it })
  claim @keeps_letters(old @sheets)
  claim every sheet_index, was in old @sheets {
    every it in @blocks {
      if it.id == asked.id { @sheets[sheet_index].keeps_locks(was, it) }
    }
  }

  claim every sheet_index, was in old @sheets {
    @sheets[sheet_index].keeps_other_blocks(was, asked.id)
  }

  at = @blocks.find_where(it => it.id == asked.id) else return
  changed = asked.with_typed(@blocks[at].typed)
  has_new_traits = @blocks[at].recipe != changed.recipe
  var source = @dealer(seed)
  @blocks[at] = changed
  prove every it: Problem {
    if is_typed(@blocks, it) { is_typed(old @blocks, it) }
  }

  prove every sheet in @sheets { sheet.avoids_typed(@blocks) }
  for edit sheet in @sheets {
    sheet.adapt_to(changed, has_new_traits, @blocks, edit source)
  }

  // Adapting keeps the locks, and what it deals is among what's then checked for sharing.
  spec adapted = @sheets
  prove every sheet_index, was in old @sheets { adapted[sheet_index].keeps_locks(was, changed) }
  prove every sheet_index, was in old @sheets {
    adapted[sheet_index].keeps_other_blocks(was, changed.id)
  }

  prove every sheet_index, was in old @sheets {
    every entry in adapted[sheet_index].entries {
      was.entries.has(entry)
        or (has_new_traits and entry.block_id == changed.id and not entry.is_locked)
    }
  }

  @finish_dealing(edit source, (_, id) => has_new_traits and id == changed.id)
  prove every sheet_index, was in old @sheets {
    @sheets[sheet_index].keeps_locks(was, changed)
  } by {
    counts_locks_in_place(adapted[sheet_index], @sheets[sheet_index], changed)
  }
}

pub fn Worksheet.remove_block(edit self, id: Int, seed: Int) {
  claim @has_dealt_fairly(old @sheets)
  claim if old @is_filled() { @is_filled() }
  claim @blocks == (old @blocks).filter(it => it.id != id)
  claim @keeps_letters(old @sheets)
  claim every sheet_index, was in old @sheets { @sheets[sheet_index].keeps_other_blocks(was, id) }

  at = @blocks.find_where(it => it.id == id) else return
  _ = @blocks.remove(at)
  for edit sheet in @sheets { sheet.remove_block(id) }
  @top_up(seed)
}

// Puts a block just before the one whose id is `before`, or else last.
pub fn Worksheet.move_block(edit self, id: Int, before: Int?) {
  claim if old @is_filled() { @is_filled() }
  claim @sheets == old @sheets and is_permutation(@blocks, old @blocks)

  moved = @blocks.remove(@blocks.find_where(it => it.id == id) else return)
  @blocks.insert(@blocks.find_where(it => it.id == before) else @blocks.size, moved)
  prove every it in old @blocks { @blocks.has(it) }
  prove every it: Problem { is_typed(@blocks, it) == is_typed(old @blocks, it) }
}

pub fn Worksheet.has_short_block(self) -> Bool {
  claim result == any sheet in @sheets {
    any it in @blocks { it.typed.size + sheet.count_in(it.id) < it.count }
  }

  @sheets.any(sheet => @blocks.any(it => sheet.shortfall(it) > 0))
}

// The block's count, or else the least that has places for its typed and locked problems.
fn count_for(asked: Block, sheets: [Sheet]) -> Int {
  claim result >= asked.count
  claim every sheet in sheets { result >= asked.typed.size + sheet.locked_for(asked) }
  claim result == asked.count
    or any sheet in sheets { result == asked.typed.size + sheet.locked_for(asked) }

  var count: Int = asked.count
  for sheet in sheets {
    count = max(count, asked.typed.size + sheet.locked_for(asked))
  }

  count
}

fn free_id(blocks: [Block]) -> Int {
  claim every it in blocks { it.id != result }

  var id = 1
  while blocks.any(it => it.id == id) { id += 1 }
  id
}
