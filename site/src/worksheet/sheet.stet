// One version of a worksheet: the problems that one pupil is dealt. Typed problems are the same on
// every version, so their blocks hold them. The longer jobs are in sheet/.
import json { Json }
import ../arithmetic/problem { Problem }
import ../arithmetic/problem_set { ProblemSet }
import ../search/dealer { Dealer }
import ./block { Block, are_apart, have_own_ids, is_typed, most_problems }

part proofs/sheet
part sheet/dealing
part sheet/joining
part sheet/reading
part sheet/trimming
part sheet/unsharing

pub data Entry is Json { block_id: Int, problem: Problem, is_locked: Bool = false }

pub table Letter | label: Str {
  a              | "A"
  b              | "B"
  c              | "C"
  d              | "D"
  e              | "E"
  f              | "F"
}

pub Letter is Json { casing = :upper }

pub fn Letter.is_before(self, other: Letter) -> Bool { Int(self) < Int(other) }

pub type Sheet { pub readonly letter: Letter, pub readonly entries: List<Entry> }
  // No problem repeats on a sheet, whichever blocks ask for it.
  claim every later in 0..@entries.size {
    every earlier in 0..later {
      not @entries[earlier].problem.repeats(@entries[later].problem)
    }
  }

pub fn Sheet.new(letter: Letter) -> Sheet { Sheet { letter, entries: [] } }

pub fn Entry.suits(self, block: Block) -> Bool {
  @block_id == block.id and block.recipe.admits(@problem)
}

// Whether every problem belongs to one of the blocks, and has the traits that it asks for.
pub fn Sheet.follows(self, blocks: [Block]) -> Bool {
  @entries.all(entry => blocks.any(block => entry.suits(block)))
}

// Whether it was dealt no problem that's typed.
pub spec fn Sheet.avoids_typed(self, blocks: [Block]) -> Bool {
  every entry in @entries { not is_typed(blocks, entry.problem) }
}

// Whether each block has no more problems than it asks for.
pub fn Sheet.is_within(self, blocks: [Block]) -> Bool {
  blocks.all(block => @count_in(block.id) <= block.to_deal())
}

pub fn Sheet.count_in(self, block_id: Int) -> Size {
  @entries.count(entry => entry.block_id == block_id)
}

// How many of a block's problems are locked, and have its traits.
pub fn Sheet.locked_for(self, block: Block) -> Size {
  claim result <= @count_in(block.id)

  @entries.count(entry => entry.is_locked and entry.suits(block))
}

pub fn Sheet.dealt_to(self, block: Block) -> List<Entry> {
  @entries.filter(entry => entry.block_id == block.id)
}

// All of a block's problems on this version, in the order that they're printed.
pub fn Sheet.entries_of(self, block: Block) -> List<Entry> {
  block.typed.map(problem => Entry { block_id: block.id, problem }) + @dealt_to(block)
}

pub fn Sheet.places_where(self, holds: pure fn(Int, Entry) -> Bool) -> List<Int> {
  claim every at, entry in @entries { result.has(at) == holds(at, entry) }
  claim every at in result { 0 <= at < @entries.size }

  var places = List<Int>()
  for at, entry in @entries {
    if holds(at, entry) { places.push(at) }
  }

  places
}

// How many more problems the block asks for than it has.
pub fn Sheet.shortfall(self, block: Block) -> Int {
  claim @entries_of(block).size + result == max(block.count, block.typed.size)

  block.to_deal() - @count_in(block.id)
}

// Whether the problem is on the sheet, either way round.
pub spec fn Sheet.has(self, sought: Problem) -> Bool {
  any entry in @entries { entry.problem.repeats(sought) }
}

pub spec fn Sheet.extends(self, earlier: Sheet) -> Bool {
  @entries.size >= earlier.entries.size
    and every at, entry in earlier.entries { @entries[at] == entry }
}

pub fn Sheet.toggle_lock(edit self, chosen: Problem) {
  claim every id: Int { @count_in(id) == old @count_in(id) }
  claim every it: Problem { @has(it) == old @has(it) }
  claim @entries.size == old @entries.size
  claim every at, was in old @entries {
    @entries[at]
      == if was.problem == chosen { Entry { ..was, is_locked: not was.is_locked } } else { was }
  }

  at = @entries.find_where(entry => entry.problem == chosen) else return
  @entries[at].is_locked = not @entries[at].is_locked
}

pub fn Sheet.remove_block(edit self, id: Int) {
  claim @entries == (old @entries).filter(entry => entry.block_id != id)

  @entries.retain(entry => entry.block_id != id)
}

// The sheet without any copy of the problem, either way round.
pub fn Sheet.without(self, unwanted: Problem) -> Sheet {
  claim result.letter == @letter
  claim result.entries == @entries.filter(entry => not entry.problem.repeats(unwanted))
  claim every id: Int { result.count_in(id) <= @count_in(id) }

  Sheet { letter: @letter, entries: @entries.filter(entry => not entry.problem.repeats(unwanted)) }
}
