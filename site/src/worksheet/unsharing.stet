// Keeping a version from being dealt another's problem while an unused one would do.
part of worksheet

spec fn Worksheet.uses(self, sought: Problem) -> Bool {
  is_typed(@blocks, sought) or any sheet in @sheets { sheet.has(sought) }
}

pub spec fn Worksheet.uses_elsewhere(self, sheet_index: Int, sought: Problem) -> Bool {
  any other_index, it in @sheets { other_index != sheet_index and it.has(sought) }
}

spec fn Worksheet.has_used_up(self, asked: Block) -> Bool {
  every it: Problem {
    if asked.recipe.can_make(it) { @uses(it) }
  }
}

// Whether no other version has this one's problem, or else its block has no unused one.
spec fn Worksheet.is_fair(self, sheet_index: Int, entry: Entry) -> Bool {
  not @uses_elsewhere(sheet_index, entry.problem)
    or any it in @blocks { it.id == entry.block_id and @has_used_up(it) }
}

// Whether that's so of each problem that a version has now, and didn't have `earlier`.
spec fn Worksheet.has_dealt_fairly(self, earlier: [Sheet]) -> Bool {
  every sheet_index, now in @sheets {
    every entry in now.entries {
      (any was in earlier { was.letter == now.letter and was.entries.has(entry) })
        or @is_fair(sheet_index, entry)
    }
  }
}

fn Worksheet.unshare(edit self, sheet_index: Int, places: [Int], edit source: Dealer) {
  proved require @is_filled()
  claim @is_filled()
  claim @blocks == old @blocks and @keeps_letters(old @sheets)
  claim every other_index, was in old @sheets {
    @sheets[other_index].entries.size >= was.entries.size and every at, entry in was.entries {
      @sheets[other_index].entries[at] == entry or (other_index == sheet_index and places.has(at))
    }
  }

  claim every other_index, was in old @sheets {
    other_index == sheet_index or @sheets[other_index] == was
  }

  claim every at, entry in @sheets[sheet_index].entries {
    if places.has(at) or at >= old @sheets[sheet_index].entries.size {
      @is_fair(sheet_index, entry)
    }
  }

  // What was fair on the other versions still is.
  claim every other_index, was in old @sheets {
    every entry in was.entries {
      if other_index != sheet_index and old @is_fair(other_index, entry) {
        @is_fair(other_index, entry)
      }
    }
  }

  elsewhere = @problems_elsewhere(sheet_index)
  @sheets[sheet_index].unshare(places, elsewhere, @blocks, edit source)
  spec swapped = @sheets[sheet_index]

  // Sharing is better than a short block, so one may take what a swap gave up.
  @sheets[sheet_index].top_up(@blocks, edit source)

  // No problem has gone out of use, and none is newly shared.
  prove every it: Problem {
    if old @uses(it) { @uses(it) }
  }

  prove every it: Problem { @uses_elsewhere(sheet_index, it) == elsewhere.has(it) }
  prove every it: Problem {
    if elsewhere.has(it) and swapped.has(it) { old @sheets[sheet_index].has(it) }
  }

  prove every at in swapped.entries.size..@sheets[sheet_index].entries.size {
    (old @sheets)[sheet_index].has(@sheets[sheet_index].entries[at].problem)
  }

  prove every it: Problem {
    if elsewhere.has(it) and @sheets[sheet_index].has(it) { old @sheets[sheet_index].has(it) }
  }

  prove every it in @blocks {
    if old @has_used_up(it) { @has_used_up(it) }
  }

  // A block that was short had used up its problems, so whatever it took is fair.
  prove every it in @blocks {
    if old @sheets[sheet_index].count_in(it.id) < it.to_deal() { old @has_used_up(it) }
  }

  prove every at in swapped.entries.size..@sheets[sheet_index].entries.size {
    @is_fair(sheet_index, @sheets[sheet_index].entries[at])
  }

  // A problem that couldn't be swapped had no unused one to give way to.
  prove every it: Problem {
    if swapped.has(it) or elsewhere.has(it) { @uses(it) }
  }

  prove every at, entry in swapped.entries {
    if places.has(at) { @is_fair(sheet_index, entry) }
  }
}

fn Worksheet.problems_elsewhere(self, sheet_index: Int) -> ProblemSet {
  claim every it: Problem { result.has(it) == @uses_elsewhere(sheet_index, it) }

  ProblemSet(problems_on(@sheets[..sheet_index]) + problems_on(@sheets[sheet_index + 1..]))
}
