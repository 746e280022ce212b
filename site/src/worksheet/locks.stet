// Locking a problem, and finding the locks that a change would lose.
part of worksheet

pub fn Worksheet.toggle_lock(edit self, sheet_index: Int, chosen: Problem) {
  claim if old @is_filled() { @is_filled() }
  claim @blocks == old @blocks and @keeps_letters(old @sheets)

  // It changes that one lock, on that one version, and nothing else.
  claim every other_index, was in old @sheets {
    @sheets[other_index].entries.size == was.entries.size and every at, entry in was.entries {
      is_chosen = other_index == sheet_index and entry.problem == chosen
      @sheets[other_index].entries[at] == Entry { ..entry, is_locked: entry.is_locked != is_chosen }
    }
  }

  @sheets[sheet_index].toggle_lock(chosen)
}

spec fn Worksheet.locks_on(self, sought: Problem) -> Int {
  @sheets.sum(sheet => sheet.entries.count(entry => entry.is_locked and entry.problem == sought))
}

// How many of the locked problems wouldn't be locked in `next`. A lock on any version will do, as
// when a file has the same problem locked under another letter.
pub fn Worksheet.locks_lost_in(self, next: Worksheet) -> Size {
  claim (result == 0) == every it: Problem { next.locks_on(it) >= @locks_on(it) }

  var lost = @locked_problems()
  kept = next.locked_problems()
  for done, one in kept {
    invariant every it: Problem {
      lost.count(other => other == it)
        == max(@locks_on(it) - kept[..done].count(other => other == it), 0)
    }

    if lost.find(one) is some(at) { _ = lost.remove(at) }
  }

  prove if lost.size > 0 { next.locks_on(lost[0]) < @locks_on(lost[0]) }
  lost.size
}

// A problem is listed once for each version that has it locked.
fn Worksheet.locked_problems(self) -> List<Problem> {
  claim every it: Problem { result.count(other => other == it) == @locks_on(it) }

  var found = List<Problem>()
  for sheet in @sheets {
    for entry in sheet.entries {
      if entry.is_locked { found.push(entry.problem) }
    }
  }

  found
}
