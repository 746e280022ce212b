// One version of a worksheet: the problems that one pupil is dealt. Typed problems are the same on
// every version, so their blocks hold them.
import json { Json }
import ../arithmetic/problem { Problem }
import ../arithmetic/problem_set { ProblemSet }
import ../search/dealer { Dealer }
import ./block { Block, are_apart, have_own_ids, is_typed, most_problems }

part sheet/dealing
part sheet/joining
part sheet/reading
part sheet/unsharing

pub data Entry is Json { block_id: Int, problem: Problem, is_locked: Bool = false }

pub table Letter | label: Str {
  a              | "A"
  b              | "B"
  c              | "C"
  d              | "D"
  e              | "E"
  f              | "F"
}

pub Letter is Json { casing = :upper }

pub fn Letter.is_before(self, other: Letter) -> Bool { Int(self) < Int(other) }

pub type Sheet { pub readonly letter: Letter, pub readonly entries: List<Entry> }
  // No problem repeats on a sheet, whichever blocks ask for it.
  claim every later in 0..@entries.size {
    every earlier in 0..later {
      not @entries[earlier].problem.repeats(@entries[later].problem)
    }
  }

pub fn Sheet.new(letter: Letter) -> Sheet { Sheet { letter, entries: [] } }

pub fn Entry.suits(self, block: Block) -> Bool {
  @block_id == block.id and block.recipe.admits(@problem)
}

// Whether every problem belongs to one of the blocks, and has the traits that it asks for.
pub fn Sheet.follows(self, blocks: [Block]) -> Bool {
  @entries.all(entry => blocks.any(block => entry.suits(block)))
}

// Whether it was dealt no problem that's typed.
pub spec fn Sheet.avoids_typed(self, blocks: [Block]) -> Bool {
  every entry in @entries { not is_typed(blocks, entry.problem) }
}

// Whether each block has no more problems than it asks for.
pub fn Sheet.is_within(self, blocks: [Block]) -> Bool {
  blocks.all(block => @count_in(block.id) <= block.to_deal())
}

pub fn Sheet.count_in(self, block_id: Int) -> Size {
  @entries.count(entry => entry.block_id == block_id)
}

// How many of a block's problems are locked, and have its traits.
pub fn Sheet.locked_for(self, block: Block) -> Size {
  claim result <= @count_in(block.id)

  @entries.count(entry => entry.is_locked and entry.suits(block))
}

pub fn Sheet.dealt_to(self, block: Block) -> List<Entry> {
  @entries.filter(entry => entry.block_id == block.id)
}

// All of a block's problems on this version, in the order that they're printed.
pub fn Sheet.entries_of(self, block: Block) -> List<Entry> {
  block.typed.map(problem => Entry { block_id: block.id, problem }) + @dealt_to(block)
}

pub fn Sheet.places_where(self, holds: pure fn(Int, Entry) -> Bool) -> List<Int> {
  claim every at, entry in @entries { result.has(at) == holds(at, entry) }
  claim every at in result { 0 <= at < @entries.size }

  var places = List<Int>()
  for at, entry in @entries {
    if holds(at, entry) { places.push(at) }
  }

  places
}

// How many more problems the block asks for than it has.
pub fn Sheet.shortfall(self, block: Block) -> Int {
  claim @entries_of(block).size + result == max(block.count, block.typed.size)

  block.to_deal() - @count_in(block.id)
}

// Whether the problem is on the sheet, either way round.
pub spec fn Sheet.has(self, sought: Problem) -> Bool {
  any entry in @entries { entry.problem.repeats(sought) }
}

pub spec fn Sheet.extends(self, earlier: Sheet) -> Bool {
  @entries.size >= earlier.entries.size
    and every at, entry in earlier.entries { @entries[at] == entry }
}

// Whether the block's locked problems that have its traits are all still there, and locked. If
// there were more of those than its typed ones leave places for, then it's full of them.
pub spec fn Sheet.keeps_locks(self, earlier: Sheet, block: Block) -> Bool {
  if earlier.locked_for(block) > block.to_deal() { return @locked_for(block) >= block.to_deal() }
  @has_locks_of(earlier, block)
}

pub spec fn Sheet.has_locks_of(self, earlier: Sheet, block: Block) -> Bool {
  every entry in earlier.entries {
    if entry.is_locked and entry.suits(block) { @entries.has(entry) }
  }
}

pub proof fn counts_locks_in_place(earlier: Sheet, later: Sheet, block: Block) {
  require later.entries.size >= earlier.entries.size
  require every at, entry in earlier.entries {
    if entry.is_locked { later.entries[at] == entry }
  }

  claim later.locked_for(block) >= earlier.locked_for(block)

  prove every size in 0..=earlier.entries.size {
    later.entries[..size].count(entry => entry.is_locked and entry.suits(block))
      >= earlier.entries[..size].count(entry => entry.is_locked and entry.suits(block))
  }
}

pub spec fn Sheet.keeps_other_blocks(self, earlier: Sheet, block_id: Int) -> Bool {
  every entry in earlier.entries { entry.block_id == block_id or @entries.has(entry) }
}

pub fn Sheet.toggle_lock(edit self, chosen: Problem) {
  claim every id: Int { @count_in(id) == old @count_in(id) }
  claim every it: Problem { @has(it) == old @has(it) }
  claim @entries.size == old @entries.size
  claim every at, was in old @entries {
    @entries[at]
      == if was.problem == chosen { Entry { ..was, is_locked: not was.is_locked } } else { was }
  }

  at = @entries.find_where(entry => entry.problem == chosen) else return
  @entries[at].is_locked = not @entries[at].is_locked
}

proof fn counts_what_suits(entries: [Entry], block: Block) {
  spec kept = entries.filter(entry => entry.block_id != block.id or entry.suits(block))
  spec suitable = entries.count(entry => entry.suits(block))
  claim kept.count(entry => entry.block_id == block.id) == suitable
  claim suitable < entries.count(entry => entry.block_id == block.id) or kept == entries
  claim kept.count(entry => entry.is_locked and entry.suits(block))
    == entries.count(entry => entry.is_locked and entry.suits(block))
}

// Drops the problems that a block no longer wants. Of any surplus, the unlocked ones go first.
pub fn Sheet.trim(edit self, block: Block) {
  spec suitable = (old @entries).count(entry => entry.suits(block))
  claim @count_in(block.id) == min(block.to_deal(), suitable) <= old @count_in(block.id)
  claim if @count_in(block.id) == old @count_in(block.id) { self == old self }
  claim every it: Block { @locked_for(it) <= old @locked_for(it) }
  claim @keeps_locks(old self, block) and @keeps_other_blocks(old self, block.id)
  claim every id: Int { id == block.id or @count_in(id) == old @count_in(id) }
  claim every entry in @entries {
    (old @entries).has(entry) and (entry.block_id != block.id or entry.suits(block))
  }

  proof counts_what_suits(@entries, block)
  @entries.retain(entry => entry.block_id != block.id or entry.suits(block))
  prove @count_in(block.id) == suitable
  prove @locked_for(block) == old @locked_for(block)
  prove suitable <= old @count_in(block.id)
  while @shortfall(block) < 0 {
    invariant min(block.to_deal(), suitable) <= @count_in(block.id) <= suitable
    invariant if @count_in(block.id) == old @count_in(block.id) { self == old self }
    invariant every entry in @entries { entry.block_id != block.id or entry.suits(block) }
    invariant every it: Block { @locked_for(it) <= old @locked_for(it) }
    invariant @keeps_locks(old self, block) and @keeps_other_blocks(old self, block.id)

    last = @entries.find_last_where(entry => entry.block_id == block.id) else break
    unlocked = @entries.find_last_where(entry => entry.block_id == block.id and not entry.is_locked)
    prove if unlocked is none { @locked_for(block) == @count_in(block.id) }
    _ = @entries.remove(unlocked else last)
  }
}

// Leaves a changed block with only problems that suit it. New traits reroll it first.
pub fn Sheet.adapt_to(
  edit self,
  block: Block,
  has_new_traits: Bool,
  blocks: [Block],
  edit dealer: Dealer,
) {
  claim if old @avoids_typed(blocks) { @avoids_typed(blocks) }
  claim @keeps_locks(old self, block) and @keeps_other_blocks(old self, block.id)
  claim @count_in(block.id) <= block.to_deal()
  claim every id: Int { id == block.id or @count_in(id) == old @count_in(id) }
  claim every entry in @entries {
    if entry.block_id == block.id { entry.suits(block) } else { (old @entries).has(entry) }
  }

  claim every entry in @entries {
    (old @entries).has(entry)
      or (has_new_traits and entry.block_id == block.id and not entry.is_locked)
  }

  if has_new_traits { @reroll([block], none, blocks, edit dealer) }
  proof counts_locks_in_place(old self, self, block)
  proof counts_locks_in_place(self, old self, block)
  @trim(block)
}

pub fn Sheet.trimmed(self, blocks: [Block]) -> Sheet {
  claim result.letter == @letter and result.is_within(blocks)
  claim if have_own_ids(blocks) and @follows(blocks) and @is_within(blocks) { result == self }
  claim every entry in result.entries { @entries.has(entry) }
  claim every block in blocks {
    if have_own_ids(blocks) and @locked_for(block) <= block.to_deal() {
      result.has_locks_of(self, block)
    }
  }

  var rest = self
  for block in blocks {
    invariant every it: Block { rest.locked_for(it) <= @locked_for(it) }

    rest.trim(block)
  }

  rest
}

pub fn Sheet.trimmed_to(self, block: Block) -> Sheet {
  claim result.letter == @letter and result.count_in(block.id) <= block.to_deal()
  claim result.keeps_locks(self, block) and result.keeps_other_blocks(self, block.id)
  claim every id: Int { result.count_in(id) <= @count_in(id) }
  claim every entry in result.entries { @entries.has(entry) }

  var rest = self
  rest.trim(block)
  rest
}

pub fn Sheet.remove_block(edit self, id: Int) {
  claim @entries == (old @entries).filter(entry => entry.block_id != id)

  @entries.retain(entry => entry.block_id != id)
}

// The sheet without any copy of the problem, either way round.
pub fn Sheet.without(self, unwanted: Problem) -> Sheet {
  claim result.letter == @letter
  claim result.entries == @entries.filter(entry => not entry.problem.repeats(unwanted))
  claim every id: Int { result.count_in(id) <= @count_in(id) }

  Sheet { letter: @letter, entries: @entries.filter(entry => not entry.problem.repeats(unwanted)) }
}
