// Rerolling problems, and dealing those that blocks lack.
part of worksheet

// Whether every block that's short on a sheet has no problem left to take there.
pub spec fn Worksheet.is_filled(self) -> Bool {
  every sheet in @sheets { sheet.has_filled_all(@blocks) }
}

// What a reroll replaces.
pub type Scope =
  | everything
  | block(sheet_index: Int, id: Int)
  | problem(sheet_index: Int, id: Int, problem: Problem)

fn Scope.covers(self, sheet_index: Int, block_id: Int) -> Bool {
  match self {
    :everything => true
    :block(chosen_index, id) | :problem(chosen_index, id, _) =>
      chosen_index == sheet_index and id == block_id
  }
}

spec fn Scope.includes(self, sheet_index: Size, entry: Entry) -> Bool {
  self == :everything
    or self == :block(sheet_index, entry.block_id)
    or self == :problem(sheet_index, entry.block_id, entry.problem)
}

pub fn Worksheet.reroll(edit self, scope: Scope, seed: Int) {
  claim @is_filled()
  claim @blocks == old @blocks and @keeps_letters(old @sheets)

  // A locked problem survives every reroll, in its place and still locked.
  claim every sheet_index, was in old @sheets {
    every at, entry in was.entries {
      if entry.is_locked { @sheets[sheet_index].entries.get(at) == entry }
    }
  }

  // So does every problem that's outside its scope.
  claim every sheet_index, was in old @sheets {
    every at, entry in was.entries {
      if not scope.includes(sheet_index, entry) { @sheets[sheet_index].entries.get(at) == entry }
    }
  }

  // Unless it's of a single problem, it leaves nothing in its scope shared without need.
  claim if scope is not :problem(_, _, _) {
    @has_dealt_fairly(old @sheets) and every sheet_index, now in @sheets {
      every entry in now.entries {
        if scope.includes(sheet_index, entry) and not entry.is_locked {
          @is_fair(sheet_index, entry)
        }
      }
    }
  }

  // A reroll never costs a sheet any of its problems.
  claim every sheet_index, was in old @sheets {
    @sheets[sheet_index].entries.size >= was.entries.size
  }

  var source = @dealer(seed)
  only = if scope is :problem(_, _, chosen) { some(chosen) } else { none }
  for at, edit sheet in @sheets {
    sheet.reroll(@blocks.filter(it => scope.covers(at, it.id)), only, @blocks, edit source)
  }

  // A single problem may stay shared, since a swap would only bring back the one that it replaced.
  @finish_dealing(edit source, (sheet_index, id) => only is none and scope.covers(sheet_index, id))
}

// Deals the problems that blocks lack, and leaves the others as they are.
pub fn Worksheet.top_up(edit self, seed: Int) {
  claim @has_dealt_fairly(old @sheets)
  claim @is_filled()
  claim @blocks == old @blocks and @keeps_letters(old @sheets)
  claim every sheet_index, was in old @sheets { @sheets[sheet_index].extends(was) }
  claim every sheet_index, was in old @sheets {
    if was.has_filled_all(@blocks) { @sheets[sheet_index] == was }
  }

  var source = @dealer(seed)
  @finish_dealing(edit source, (_, _) => false)
}

fn Worksheet.dealer(self, seed: Int) -> Dealer {
  Dealer(seed, problems_on(@sheets) + @typed_problems())
}

fn problems_on(sheets: [Sheet]) -> List<Problem> {
  claim every sought: Problem {
    result.any(it => it.repeats(sought)) == any sheet in sheets { sheet.has(sought) }
  }

  sheets.flat_map(sheet => sheet.entries.map(entry => entry.problem))
}

// Every change that deals ends with this, since it may have let go of a problem that a short block
// needs, or that can replace a shared one. `was_rerolled` takes a sheet's index and a block's id.
fn Worksheet.finish_dealing(
  edit self,
  edit source: Dealer,
  was_rerolled: pure fn(Int, Int) -> Bool,
) {
  claim @is_filled()
  claim @blocks == old @blocks and @keeps_letters(old @sheets)
  claim every sheet_index, was in old @sheets {
    @sheets[sheet_index].entries.size >= was.entries.size and every at, entry in was.entries {
      if entry.is_locked or not was_rerolled(sheet_index, entry.block_id) {
        @sheets[sheet_index].entries[at] == entry
      }
    }
  }

  claim every sheet_index, was in old @sheets { @is_settled(sheet_index, was, was_rerolled) }

  claim @leaves_finished_versions(old @sheets, was_rerolled)

  old_sizes = @sheets.map(sheet => sheet.entries.size)
  @fill_blocks(edit source)

  // One pass is enough, because a swap shares nothing new and takes no problem out of use.
  for sheet_index, old_size in old_sizes {
    invariant every done in 0..sheet_index { @is_settled(done, (old @sheets)[done], was_rerolled) }
    invariant every later in sheet_index..@sheets.size {
      @sheets[later].extends((old @sheets)[later])
    }

    invariant @leaves_finished_versions(old @sheets, was_rerolled)

    dealt = @sheets[sheet_index].places_where((at, entry) => {
      at >= old_size or (not entry.is_locked and was_rerolled(sheet_index, entry.block_id))
    })

    if not dealt.is_empty() { @unshare(sheet_index, dealt, edit source) }
  }
}

// Whether each problem on a version is fair, unless it's one that the change left as it `was`.
spec fn Worksheet.is_settled(
  self,
  sheet_index: Size,
  was: Sheet,
  was_rerolled: pure fn(Int, Int) -> Bool,
) -> Bool {
  sheet_index < @sheets.size and every at, entry in @sheets[sheet_index].entries {
    is_kept = entry.is_locked or not was_rerolled(sheet_index, entry.block_id)
    (is_kept and was.entries.get(at) == entry) or @is_fair(sheet_index, entry)
  }
}

// Whether each version that lacked nothing, and wasn't rerolled, is just as it was `earlier`.
spec fn Worksheet.leaves_finished_versions(
  self,
  earlier: [Sheet],
  was_rerolled: pure fn(Int, Int) -> Bool,
) -> Bool {
  every sheet_index, was in earlier {
    is_kept = every entry in was.entries { not was_rerolled(sheet_index, entry.block_id) }
    if is_kept and was.has_filled_all(@blocks) { @sheets.get(sheet_index) == was }
  }
}

fn Worksheet.fill_blocks(edit self, edit source: Dealer) {
  claim @is_filled()
  claim @blocks == old @blocks and @keeps_letters(old @sheets)
  claim every sheet_index, was in old @sheets { @sheets[sheet_index].extends(was) }
  claim every sheet_index, was in old @sheets {
    if was.has_filled_all(@blocks) { @sheets[sheet_index] == was }
  }

  for edit sheet in @sheets { sheet.top_up(@blocks, edit source) }
}
