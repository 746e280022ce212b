// Adding and removing the problems that a teacher types.
part of worksheet

pub type Refusal = already_typed(place: Int) | lacks_traits | block_is_full | too_many_blocks

// Whether each version still has what it was dealt, locks and all, apart from any copy of the
// problem that's now typed, and the unlocked problems of the block that it's typed in.
spec fn Worksheet.has_only_made_way(self, earlier: [Sheet], id: Int, wanted: Problem) -> Bool {
  @keeps_letters(earlier) and every version, was in earlier {
    every entry in was.entries {
      entry.problem.repeats(wanted)
        or (entry.block_id == id and not entry.is_locked)
        or @sheets[version].entries.has(entry)
    }
  }
}

fn Worksheet.check_untyped(self, wanted: Problem) {
  claim fails == is_typed(@blocks, wanted)

  if @blocks.find_where(it => it.has_typed(wanted)) is some(place) {
    fail Refusal.already_typed(place)
  }
}

// Puts a problem after the others that are typed in the block at this place.
pub fn Worksheet.add_typed(edit self, place: Int, wanted: Problem, seed: Int) {
  require 0 <= place < @blocks.size
  spec was = (old @blocks)[place]
  claim if fails { self == old self }
  claim if is_typed(old @blocks, wanted) or not was.recipe.admits(wanted) {
    fails
  } else {
    succeeds or was.count == block.most_problems
  }

  claim if succeeds {
    count = @blocks[place].count
    @blocks == (old @blocks).with_item_at(place, Block { ..was, typed: was.typed + [wanted], count })
      and was.count <= count <= was.count + 1
  }

  claim if succeeds { @has_only_made_way(old @sheets, was.id, wanted) }
  claim if succeeds { @is_filled() and @has_dealt_fairly(old @sheets) }

  @check_untyped(wanted)
  var grown = @blocks[place]
  if not grown.recipe.admits(wanted) { fail Refusal.lacks_traits }
  grown.typed.push(wanted)
  var sheets = @sheets.map(version => version.without(wanted))

  // The count goes up only if some version has no place to spare, and no unlocked problem.
  grown.count = Count.of(count_for(grown, sheets)) else fail Refusal.block_is_full
  for edit version in sheets { version.trim(grown) }
  @blocks[place] = grown
  @sheets = sheets
  @top_up(seed)
}

// Adds a block that starts with this problem, and returns its id.
pub fn Worksheet.add_block_with(
  edit self,
  wanted: Problem,
  recipe: Recipe,
  count: Count,
  seed: Int,
) -> Int {
  proved require recipe.admits(wanted)
  claim fails == (is_typed(old @blocks, wanted) or old @blocks.size == most_blocks)
  claim if fails { self == old self }
  claim if succeeds {
    @blocks == old @blocks + [Block { id: result, recipe, count, typed: [wanted] }]
  }

  claim if succeeds { @has_only_made_way(old @sheets, result, wanted) }
  claim if succeeds { @is_filled() and @has_dealt_fairly(old @sheets) }

  @check_untyped(wanted)
  if @blocks.size == most_blocks { fail Refusal.too_many_blocks }
  id = @free_id()
  @sheets = @sheets.map(version => version.without(wanted))

  // It's last, so a block that gave up a copy is dealt another before this one takes any.
  @blocks.push(Block { id, recipe, count, typed: [wanted] })
  @top_up(seed)
  id
}

pub fn Worksheet.remove_typed(edit self, unwanted: Problem, seed: Int) {
  claim @blocks
    == (old @blocks).map(it => Block { ..it, typed: it.typed.filter(one => one != unwanted) })
  claim @keeps_letters(old @sheets)
  claim every version, was in old @sheets { @sheets[version].extends(was) }
  claim @is_filled() and @has_dealt_fairly(old @sheets)

  // This dealer has seen the problem, so it prefers any other.
  var source = @dealer(seed)
  @blocks = @blocks.map(it => Block { ..it, typed: it.typed.filter(one => one != unwanted) })
  @finish_dealing(edit source, (_, _) => false)
}

// How many of the typed problems wouldn't be typed in `next`, in any block but the same way round.
pub fn Worksheet.typed_lost_in(self, next: Worksheet) -> Size {
  claim (result == 0) == every was in @blocks {
    every one in was.typed {
      any it in next.blocks { it.typed.has(one) }
    }
  }

  kept = next.typed_problems()
  @typed_problems().count(it => not kept.has(it))
}
