// Dropping the problems that a sheet's blocks no longer want, with the locked ones last.
part of sheet

// Whether the block's locked problems that have its traits are all still there, and locked. If
// there were more of those than its typed ones leave places for, then it's full of them.
pub spec fn Sheet.keeps_locks(self, earlier: Sheet, block: Block) -> Bool {
  if earlier.locked_for(block) > block.to_deal() { return @locked_for(block) >= block.to_deal() }
  @has_locks_of(earlier, block)
}

pub spec fn Sheet.has_locks_of(self, earlier: Sheet, block: Block) -> Bool {
  every entry in earlier.entries {
    if entry.is_locked and entry.suits(block) { @entries.has(entry) }
  }
}

pub spec fn Sheet.keeps_other_blocks(self, earlier: Sheet, block_id: Int) -> Bool {
  every entry in earlier.entries { entry.block_id == block_id or @entries.has(entry) }
}

// Drops the problems that a block no longer wants. Of any surplus, the unlocked ones go first.
pub fn Sheet.trim_block(edit self, block: Block) {
  spec suitable = (old @entries).count(entry => entry.suits(block))
  claim @count_in(block.id) == min(block.to_deal(), suitable) <= old @count_in(block.id)
  claim if @count_in(block.id) == old @count_in(block.id) { self == old self }
  claim every it: Block { @locked_for(it) <= old @locked_for(it) }
  claim @keeps_locks(old self, block) and @keeps_other_blocks(old self, block.id)
  claim every id: Int { id == block.id or @count_in(id) == old @count_in(id) }
  claim every entry in @entries {
    (old @entries).has(entry) and (entry.block_id != block.id or entry.suits(block))
  }

  proof counts_what_suits(@entries, block)
  @entries.retain(entry => entry.block_id != block.id or entry.suits(block))
  prove @count_in(block.id) == suitable
  prove @locked_for(block) == old @locked_for(block)
  prove suitable <= old @count_in(block.id)
  while @shortfall(block) < 0 {
    invariant min(block.to_deal(), suitable) <= @count_in(block.id) <= suitable
    invariant if @count_in(block.id) == old @count_in(block.id) { self == old self }
    invariant every entry in @entries { entry.block_id != block.id or entry.suits(block) }
    invariant every it: Block { @locked_for(it) <= old @locked_for(it) }
    invariant @keeps_locks(old self, block) and @keeps_other_blocks(old self, block.id)

    last = @entries.find_last_where(entry => entry.block_id == block.id) else break
    unlocked = @entries.find_last_where(entry => entry.block_id == block.id and not entry.is_locked)
    prove if unlocked is none { @locked_for(block) == @count_in(block.id) }
    _ = @entries.remove(unlocked else last)
  }
}

// A copy of the sheet, in which that's been done.
pub fn Sheet.with_block_trimmed(self, block: Block) -> Sheet {
  claim result.letter == @letter and result.count_in(block.id) <= block.to_deal()
  claim result.keeps_locks(self, block) and result.keeps_other_blocks(self, block.id)
  claim every id: Int { result.count_in(id) <= @count_in(id) }
  claim every entry in result.entries { @entries.has(entry) }

  var rest = self
  rest.trim_block(block)
  rest
}

// A copy in which it's been done for every block.
pub fn Sheet.with_all_blocks_trimmed(self, blocks: [Block]) -> Sheet {
  claim result.letter == @letter and result.is_within(blocks)
  claim if have_own_ids(blocks) and @follows(blocks) and @is_within(blocks) { result == self }
  claim every entry in result.entries { @entries.has(entry) }
  claim every block in blocks {
    if have_own_ids(blocks) and @locked_for(block) <= block.to_deal() {
      result.has_locks_of(self, block)
    }
  }

  var rest = self
  for block in blocks {
    invariant every it: Block { rest.locked_for(it) <= @locked_for(it) }

    rest.trim_block(block)
  }

  rest
}

// Leaves a changed block with only problems that suit it. New traits reroll it first.
pub fn Sheet.adapt_to(
  edit self,
  block: Block,
  has_new_traits: Bool,
  blocks: [Block],
  edit dealer: Dealer,
) {
  claim if old @avoids_typed(blocks) { @avoids_typed(blocks) }
  claim @keeps_locks(old self, block) and @keeps_other_blocks(old self, block.id)
  claim @count_in(block.id) <= block.to_deal()
  claim every id: Int { id == block.id or @count_in(id) == old @count_in(id) }
  claim every entry in @entries {
    if entry.block_id == block.id { entry.suits(block) } else { (old @entries).has(entry) }
  }

  claim every entry in @entries {
    (old @entries).has(entry)
      or (has_new_traits and entry.block_id == block.id and not entry.is_locked)
  }

  if has_new_traits { @reroll([block], none, blocks, edit dealer) }
  proof counts_locks_in_place(old self, self, block)
  proof counts_locks_in_place(self, old self, block)
  @trim_block(block)
}
