// What adding a file's blocks does to one sheet. Only ../joining.stet uses this.
part of sheet

// Whether it has the `earlier` problems and locks in order, and each of the `blocks` has handed its
// own to the one at the same place in `successors`.
pub spec fn Sheet.is_renumbered(
  self,
  earlier: Sheet,
  blocks: [Block],
  successors: [Block],
) -> Bool {
  @entries.size == earlier.entries.size and every at, was in earlier.entries {
    any place, block in blocks {
      was.block_id == block.id and @entries[at] == Entry { ..was, block_id: successors[place].id }
    }
  }
}

pub fn Sheet.renumbered(self, blocks: [Block], successors: [Block]) -> Sheet {
  proved require successors.size == blocks.size
    and have_own_ids(blocks)
    and have_own_ids(successors)
  claim result.letter == @letter and result.is_renumbered(self, blocks, successors)
  claim every place, block in blocks {
    result.count_in(successors[place].id) == @count_in(block.id)
  }

  Sheet { letter: @letter, entries: @entries.map(entry => entry.renumbered(blocks, successors)) }
}

fn Entry.renumbered(self, blocks: [Block], successors: [Block]) -> Entry {
  place = blocks.find_where(block => block.id == @block_id) else panic("every problem has a block")
  Entry { ..self, block_id: successors[place].id }
}

// Whether it keeps the rules for a version of these blocks.
pub spec fn Sheet.belongs_to(self, blocks: [Block]) -> Bool {
  @follows(blocks) and @avoids_typed(blocks) and @is_within(blocks)
}

// This sheet's problems, and then the other's. A problem that's dealt gives way to one that's typed
// in either's blocks, and of two that are dealt, this sheet's stays.
pub fn Sheet.joined(self, blocks: [Block], other: Sheet, other_blocks: [Block]) -> Sheet {
  proved require @belongs_to(blocks) and other.belongs_to(other_blocks)
  proved require are_apart(other_blocks, blocks)
    and blocks.size + other_blocks.size <= Size.max_items()
  claim result.letter == @letter
  claim result.belongs_to(blocks + other_blocks)
  claim every it: Entry {
    result.entries.has(it)
      == ((@entries.has(it) and not is_typed(other_blocks, it.problem))
        or (other.entries.has(it) and not is_typed(blocks, it.problem) and not @has(it.problem)))
  }

  kept = @entries.filter(entry => not is_typed(other_blocks, entry.problem))
  brought = other.entries.filter(entry => {
    not is_typed(blocks, entry.problem)
      and not @entries.any(own => own.problem.repeats(entry.problem))
  })

  made = Sheet { letter: @letter, entries: kept + brought }
  prove every id: Int { made.count_in(id) <= @count_in(id) + other.count_in(id) }
  prove every it in blocks { other.count_in(it.id) == 0 }
  prove every it in other_blocks { @count_in(it.id) == 0 }
  made
}

// Whether the problem is locked on the sheet, either way round.
pub fn Sheet.locks(self, sought: Problem) -> Bool {
  @entries.any(entry => entry.is_locked and entry.problem.repeats(sought))
}
