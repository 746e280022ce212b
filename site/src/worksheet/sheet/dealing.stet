// Filling one sheet's blocks, and rerolling its problems.
part of sheet

// Whether the block has as many as it asks for, or else all that it could have are on the sheet.
pub spec fn Sheet.has_filled(self, block: Block, blocks: [Block]) -> Bool {
  @count_in(block.id) >= block.to_deal() or every it: Problem {
    if block.recipe.can_make(it) { @has(it) or is_typed(blocks, it) }
  }
}

pub spec fn Sheet.has_filled_all(self, blocks: [Block]) -> Bool {
  every block in blocks { @has_filled(block, blocks) }
}

spec fn Entry.was_made_for(self, block: Block) -> Bool {
  @block_id == block.id and block.recipe.can_make(@problem)
}

// Adds problems until each block has enough, or there are no more to be had.
pub fn Sheet.top_up(edit self, blocks: [Block], edit dealer: Dealer) {
  claim @extends(old self)
  claim if old @follows(blocks) { @follows(blocks) }
  claim if old @avoids_typed(blocks) { @avoids_typed(blocks) }
  claim if have_own_ids(blocks) and old @is_within(blocks) { @is_within(blocks) }
  claim @has_filled_all(blocks)
  claim if old @has_filled_all(blocks) { self == old self }
  claim every at in old @entries.size..@entries.size {
    any block in blocks {
      @entries[at].was_made_for(block) and old @count_in(block.id) < block.to_deal()
    }
  }

  for block in blocks { @fill(block, blocks, edit dealer) }
}

fn Sheet.fill(edit self, block: Block, blocks: [Block], edit dealer: Dealer) {
  claim @extends(old self)
  claim every at in old @entries.size..@entries.size { @entries[at].was_made_for(block) }
  claim if old @avoids_typed(blocks) { @avoids_typed(blocks) }
  claim if old @has_filled(block, blocks) { self == old self }
  claim @has_filled(block, blocks)
  claim @count_in(block.id) <= max(block.to_deal(), old @count_in(block.id))
  claim every id: Int { id == block.id or @count_in(id) == old @count_in(id) }

  for added in 0..@shortfall(block) {
    invariant @count_in(block.id) == old @count_in(block.id) + added

    fresh = @find_fresh(block, blocks, edit dealer) else break
    @entries.push(Entry { block_id: block.id, problem: fresh })
  }
}

// Replaces the chosen blocks' unlocked problems, or `only` that one. One stays if there's no other.
pub fn Sheet.reroll(
  edit self,
  chosen: [Block],
  only: Problem?,
  blocks: [Block],
  edit dealer: Dealer,
) {
  claim if old @avoids_typed(blocks) { @avoids_typed(blocks) }
  claim @entries.size == old @entries.size
  claim every id: Int { @count_in(id) == old @count_in(id) }
  claim every at, was in old @entries {
    @entries[at] == was
      or any block in chosen { was.is_rerolled(block, only) and @entries[at].suits(block) }
  }

  claim every at, was in old @entries { @entries[at].is_locked == was.is_locked }

  for block in chosen { @reroll_block(block, only, blocks, edit dealer) }
}

fn Sheet.reroll_block(
  edit self,
  block: Block,
  only: Problem?,
  blocks: [Block],
  edit dealer: Dealer,
) {
  claim if old @avoids_typed(blocks) { @avoids_typed(blocks) }
  claim @entries.size == old @entries.size
  claim every id: Int { @count_in(id) == old @count_in(id) }
  claim every at, was in old @entries {
    @entries[at] == was or (was.is_rerolled(block, only) and @entries[at].suits(block))
  }

  claim every at, was in old @entries { @entries[at].is_locked == was.is_locked }

  for at in 0..@entries.size {
    if not @entries[at].is_rerolled(block, only) { continue }
    fresh = @find_fresh(block, blocks, edit dealer) else break
    @entries[at].problem = fresh
  }
}

fn Entry.is_rerolled(self, block: Block, only: Problem?) -> Bool {
  not @is_locked and @block_id == block.id and (only is none or only == @problem)
}

// The dealer proposes problems, and this decides which of them may go on the sheet.
fn Sheet.find_fresh(
  self,
  block: Block,
  blocks: [Block],
  edit dealer: Dealer,
  avoided: ProblemSet = ProblemSet([]),
) -> Problem? {
  claim if result is some(fresh) {
    block.recipe.can_make(fresh)
      and not is_typed(blocks, fresh)
      and every entry in @entries { not entry.problem.repeats(fresh) }
  }

  claim if result is none {
    every it: Problem {
      if block.recipe.can_make(it) { @has(it) or is_typed(blocks, it) or avoided.has(it) }
    }
  }

  dealer.deal(block.recipe, fresh => {
    not avoided.has(fresh)
      and block.recipe.admits(fresh)
      and fresh.is_worth_asking()
      and not @entries.any(entry => entry.problem.repeats(fresh))
      and not is_typed(blocks, fresh)
  })
}
