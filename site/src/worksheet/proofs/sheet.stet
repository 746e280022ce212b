// Shows that a block's count of locks outlasts a reroll, and the loss of what doesn't suit it.
part of sheet

pub proof fn counts_locks_in_place(earlier: Sheet, later: Sheet, block: Block) {
  require later.entries.size >= earlier.entries.size
  require every at, entry in earlier.entries {
    if entry.is_locked { later.entries[at] == entry }
  }

  claim later.locked_for(block) >= earlier.locked_for(block)

  prove every size in 0..=earlier.entries.size {
    later.entries[..size].count(entry => entry.is_locked and entry.suits(block))
      >= earlier.entries[..size].count(entry => entry.is_locked and entry.suits(block))
  }
}

proof fn counts_what_suits(entries: [Entry], block: Block) {
  spec kept = entries.filter(entry => entry.block_id != block.id or entry.suits(block))
  spec suitable = entries.count(entry => entry.suits(block))
  claim kept.count(entry => entry.block_id == block.id) == suitable
  claim suitable < entries.count(entry => entry.block_id == block.id) or kept == entries
  claim kept.count(entry => entry.is_locked and entry.suits(block))
    == entries.count(entry => entry.is_locked and entry.suits(block))
}
