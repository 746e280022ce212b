// Swapping one sheet's shared problems for unused ones.
part of sheet

// Of the problems at these places, swaps each that's `elsewhere` too for one that's in use nowhere,
// while its block has any.
pub fn Sheet.unshare(
  edit self,
  places: [Int],
  elsewhere: ProblemSet,
  blocks: [Block],
  edit dealer: Dealer,
) {
  claim if old @avoids_typed(blocks) { @avoids_typed(blocks) }
  claim @entries.size == old @entries.size
  claim every id: Int { @count_in(id) == old @count_in(id) }
  claim every at, was in old @entries {
    @entries[at] == was or (places.has(at) and any block in blocks { @entries[at].suits(block) })
  }

  // It shares nothing new, and takes no problem out of use.
  claim every at, was in old @entries {
    @entries[at] == was or (elsewhere.has(was.problem) and not elsewhere.has(@entries[at].problem))
  }

  claim every block in blocks { @is_unshared(block, places, elsewhere, blocks) }

  for done, block in blocks {
    invariant every earlier in blocks[..done] { @is_unshared(earlier, places, elsewhere, blocks) }

    @unshare_block(block, places, elsewhere, blocks, edit dealer)
  }
}

// Whether the block's problems at these places are nowhere else, or else it has no unused one.
pub spec fn Sheet.is_unshared(
  self,
  block: Block,
  places: [Int],
  elsewhere: ProblemSet,
  blocks: [Block],
) -> Bool {
  is_used_up = every it: Problem {
    if block.recipe.can_make(it) { @has(it) or is_typed(blocks, it) or elsewhere.has(it) }
  }

  is_used_up or every at, entry in @entries {
    if places.has(at) and entry.block_id == block.id { not elsewhere.has(entry.problem) }
  }
}

fn Sheet.unshare_block(
  edit self,
  block: Block,
  places: [Int],
  elsewhere: ProblemSet,
  blocks: [Block],
  edit dealer: Dealer,
) {
  claim if old @avoids_typed(blocks) { @avoids_typed(blocks) }
  claim @entries.size == old @entries.size
  claim every id: Int { @count_in(id) == old @count_in(id) }
  claim every at, was in old @entries {
    @entries[at] == was
      or (places.has(at)
        and @entries[at].suits(block)
        and elsewhere.has(was.problem)
        and not elsewhere.has(@entries[at].problem))
  }

  claim @is_unshared(block, places, elsewhere, blocks)

  for done, at in places {
    invariant @is_unshared(block, places[..done], elsewhere, blocks)

    if @entries[at].block_id != block.id or not elsewhere.has(@entries[at].problem) { continue }
    unused = @find_fresh(block, blocks, edit dealer, avoided: elsewhere) else break
    @entries[at].problem = unused
  }
}
