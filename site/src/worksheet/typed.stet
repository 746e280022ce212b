// Adding and removing the problems that a teacher types.
part of worksheet

pub type Refusal = already_typed(place: Int) | lacks_traits | block_is_full | too_many_blocks

// Whether each version still has what it was dealt, locks and all, apart from any copy of the
// problem that's now typed, and the unlocked problems of the block that it's typed in.
spec fn Worksheet.has_only_made_way(self, earlier: [Sheet], id: Int, wanted: Problem) -> Bool {
  @keeps_letters(earlier) and every sheet_index, was in earlier {
    every entry in was.entries {
      entry.problem.repeats(wanted)
        or (entry.block_id == id and not entry.is_locked)
        or @sheets[sheet_index].entries.has(entry)
    }
  }
}

fn Worksheet.check_untyped(self, wanted: Problem) {
  claim fails == is_typed(@blocks, wanted)

  if @blocks.find_where(it => it.has_typed(wanted)) is some(place) {
    fail Refusal.already_typed(place)
  }
}

// Puts a problem after the others that are typed in the block at this place.
pub fn Worksheet.add_typed(edit self, place: Int, wanted: Problem, seed: Int) {
  require 0 <= place < @blocks.size
  spec was = (old @blocks)[place]
  claim if fails { self == old self }
  claim if is_typed(old @blocks, wanted) or not was.recipe.admits(wanted) {
    fails
  } else {
    succeeds or was.count == block.most_problems
  }

  claim if succeeds {
    count = @blocks[place].count
    @blocks
        == (old @blocks).with_item_at(place, Block { ..was, typed: was.typed + [wanted], count })
      and was.count <= count <= was.count + 1
  }

  claim if succeeds { @has_only_made_way(old @sheets, was.id, wanted) }
  claim if succeeds { @is_filled() and @has_dealt_fairly(old @sheets) }

  @check_untyped(wanted)
  var grown = copy @blocks[place]
  if not grown.recipe.admits(wanted) { fail Refusal.lacks_traits }
  grown.typed.push(wanted)
  rest = @sheets.map(sheet => sheet.without(wanted))
  prove every sheet in rest { sheet.locked_for(grown) <= was.to_deal() }

  // The count goes up only if some version has no place to spare, and no unlocked problem.
  grown.count = Count.of(count_for(grown, rest)) else fail Refusal.block_is_full
  @blocks[place] = grown
  @sheets = rest.map(sheet => sheet.with_block_trimmed(grown))

  // Only this problem is newly typed, and the sheets have only lost what had to make way for it.
  prove @blocks == (old @blocks).with_item_at(place, Block {
    ..was,
    typed: was.typed + [wanted],
    count: grown.count,
  })

  prove every it: Problem {
    is_typed(@blocks, it) == (is_typed(old @blocks, it) or wanted.repeats(it))
  }

  prove every sheet_index, now in @sheets {
    every entry in now.entries {
      (old @sheets)[sheet_index].entries.has(entry) and not entry.problem.repeats(wanted)
    }
  }

  prove @has_only_made_way(old @sheets, was.id, wanted)
  @top_up(seed)
}

// Adds a block that starts with this problem, and returns its id.
pub fn Worksheet.add_block_with(
  edit self,
  wanted: Problem,
  recipe: Recipe,
  count: Count,
  seed: Int,
) -> Int {
  proved require recipe.admits(wanted)
  claim fails == (is_typed(old @blocks, wanted) or old @blocks.size == most_blocks)
  claim if fails { self == old self }
  claim if succeeds {
    @blocks == old @blocks + [Block { id: result, recipe, count, typed: [wanted] }]
  }

  claim if succeeds { @has_only_made_way(old @sheets, result, wanted) }
  claim if succeeds { @is_filled() and @has_dealt_fairly(old @sheets) }

  @check_untyped(wanted)
  if @blocks.size == most_blocks { fail Refusal.too_many_blocks }
  id = free_id(@blocks)
  prove every sheet in @sheets { sheet.count_in(id) == 0 }
  @sheets = @sheets.map(sheet => sheet.without(wanted))
  prove every sheet in @sheets { sheet.count_in(id) == 0 and sheet.is_within(@blocks) }

  // It's last, so a block that gave up a copy is dealt another before this one takes any.
  @blocks.push(Block { id, recipe, count, typed: [wanted] })
  @top_up(seed)
  id
}

pub fn Worksheet.remove_typed(edit self, unwanted: Problem, seed: Int) {
  claim @blocks == (old @blocks).map(it => it.without_typed(unwanted))
  claim @keeps_letters(old @sheets)
  claim every sheet_index, was in old @sheets { @sheets[sheet_index].extends(was) }
  claim @is_filled() and @has_dealt_fairly(old @sheets)

  // This dealer has seen the problem, so it prefers any other.
  var source = @dealer(seed)
  @blocks = @blocks.map(it => it.without_typed(unwanted))
  prove every at, now in @blocks {
    every it: Problem {
      if now.has_typed(it) { (old @blocks)[at].has_typed(it) }
    }
  }

  prove every it: Problem {
    if is_typed(@blocks, it) { is_typed(old @blocks, it) }
  }

  @finish_dealing(edit source, (_, _) => false)
}

// How many of the typed problems wouldn't be typed in `next`, in any block but the same way round.
pub fn Worksheet.typed_lost_in(self, next: Worksheet) -> Size {
  claim (result == 0) == every was in @blocks {
    every one in was.typed {
      any it in next.blocks { it.typed.has(one) }
    }
  }

  kept = next.typed_problems()
  @typed_problems().count(it => not kept.has(it))
}

fn Worksheet.typed_problems(self) -> List<Problem> { @blocks.flat_map(it => it.typed) }
