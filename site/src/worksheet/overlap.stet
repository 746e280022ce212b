// Finds the problems that versions have in common, so that the teacher can be told. Typed ones are
// shared on purpose, so this is only about those that are dealt.
import ../arithmetic/problem { Problem, are_different }
import ../arithmetic/problem_set { ProblemSet }
import ./block { Block }
import ./sheet { Sheet }
import ./worksheet { Worksheet }

// What one block shares, over all the versions.
pub data Overlap { problems: List<Problem>, gives_answer_away: Bool }

spec fn is_in_block(sheet: Sheet, asked: Block, sought: Problem) -> Bool {
  any entry in sheet.entries { entry.block_id == asked.id and entry.problem.repeats(sought) }
}

// Whether the block has the problem on one version, and any block has it on another.
spec fn shares(made: Worksheet, asked: Block, sought: Problem) -> Bool {
  any sheet_index, it in made.sheets {
    is_in_block(it, asked, sought) and made.uses_elsewhere(sheet_index, sought)
  }
}

spec fn is_example(sheet: Sheet, at: Int, asked: Block) -> Bool {
  asked.has_example
    and asked.typed.is_empty()
    and sheet.entries.find_where(entry => entry.block_id == asked.id) == at
}

// Whether pupils have to work the problem out on this version.
spec fn is_question(sheet: Sheet, blocks: [Block], sought: Problem) -> Bool {
  any at, entry in sheet.entries {
    entry.problem.repeats(sought) and every it in blocks { not is_example(sheet, at, it) }
  }
}

spec fn has_example_as_question(made: Worksheet, asked: Block) -> Bool {
  any sheet_index, worked in made.sheets {
    any at, entry in worked.entries {
      is_example(worked, at, asked) and any other_index, it in made.sheets {
        other_index != sheet_index and is_question(it, made.blocks, entry.problem)
      }
    }
  }
}

spec fn Overlap.describes(self, made: Worksheet, asked: Block) -> Bool {
  lists_all = every it: Problem {
    @problems.any(one => one.repeats(it)) == shares(made, asked, it)
  }

  lists_all
    and are_different(@problems)
    and @gives_answer_away == has_example_as_question(made, asked)
}

// The blocks that share a problem, by their ids.
pub fn by_block(made: Worksheet) -> Map<Int, Overlap> {
  claim every asked in made.blocks {
    result.has(asked.id) == any it: Problem { shares(made, asked, it) }
  }

  claim every asked in made.blocks {
    if result.get(asked.id) is some(it) { it.describes(made, asked) }
  }

  // There's nothing to tell the teacher just when no pupil could copy from another version.
  claim result.is_empty() == every sheet_index, it in made.sheets {
    every entry in it.entries { not made.uses_elsewhere(sheet_index, entry.problem) }
  }

  shared = on_several(made.sheets)
  var found = Map<Int, Overlap>()
  for done, asked in made.blocks {
    invariant every id, _ in found {
      any it in made.blocks[..done] { it.id == id }
    }

    invariant every earlier in made.blocks[..done] {
      found.has(earlier.id) == any it: Problem { shares(made, earlier, it) }
    }

    invariant every earlier in made.blocks[..done] {
      if found.get(earlier.id) is some(it) { it.describes(made, earlier) }
    }

    problems = once_each(problems_among(shared, asked, made.sheets))
    prove every it: Problem {
      problems.any(one => one.repeats(it)) == shares(made, asked, it)
    }

    if problems.is_empty() { continue }
    prove shares(made, asked, problems[0])
    found[asked.id] = Overlap { problems, gives_answer_away: gives_away(made, asked) }
  }

  found
}

fn problems_among(wanted: ProblemSet, asked: Block, sheets: [Sheet]) -> List<Problem> {
  claim every sought: Problem {
    result.any(it => it.repeats(sought))
      == (wanted.has(sought) and any sheet in sheets { is_in_block(sheet, asked, sought) })
  }

  all = sheets.flat_map(sheet => sheet.dealt_to(asked).map(entry => entry.problem))
  prove every sought: Problem {
    all.any(it => it.repeats(sought)) == any sheet in sheets { is_in_block(sheet, asked, sought) }
  }

  all.filter(it => wanted.has(it))
}

spec fn is_on_several(sheets: [Sheet], sought: Problem) -> Bool {
  any later, it in sheets {
    it.has(sought) and any earlier in 0..later { sheets[earlier].has(sought) }
  }
}

fn on_several(sheets: [Sheet]) -> ProblemSet {
  claim every it: Problem { result.has(it) == is_on_several(sheets, it) }

  var seen = ProblemSet([]), again = ProblemSet([])
  for done, sheet in sheets {
    invariant every it: Problem {
      seen.has(it) == any earlier in 0..done { sheets[earlier].has(it) }
    }

    // No problem repeats on a sheet, so one that comes again is on another version.
    invariant every it: Problem { again.has(it) == is_on_several(sheets[..done], it) }

    spec was_seen = seen
    spec was_again = again
    for at, entry in sheet.entries {
      invariant every it: Problem {
        is_here = any earlier in 0..at { sheet.entries[earlier].problem.repeats(it) }
        seen.has(it) == (was_seen.has(it) or is_here)
          and again.has(it) == (was_again.has(it) or (was_seen.has(it) and is_here))
      }

      if seen.has(entry.problem) { again.add(entry.problem) } else { seen.add(entry.problem) }
    }
  }

  again
}

fn once_each(problems: [Problem]) -> List<Problem> {
  claim are_different(result)
  claim every sought: Problem {
    result.any(it => it.repeats(sought)) == problems.any(it => it.repeats(sought))
  }

  var kept = List<Problem>()
  for it in problems {
    if not kept.any(earlier => earlier.repeats(it)) { kept.push(it) }
  }

  kept
}

fn gives_away(made: Worksheet, asked: Block) -> Bool {
  proved require made.blocks.has(asked)
  claim result == has_example_as_question(made, asked)

  examples = made.sheets.filter_map(sheet => example_of(sheet, asked))
  examples.any(example => made.sheets.any(sheet => asks(sheet, made.blocks, example)))
}

fn example_of(sheet: Sheet, asked: Block) -> Problem? {
  claim every it: Problem {
    (result == it)
      == any at, entry in sheet.entries { entry.problem == it and is_example(sheet, at, asked) }
  }

  if not asked.has_example or not asked.typed.is_empty() { return none }
  sheet.entries.first_where(entry => entry.block_id == asked.id)?.problem
}

fn asks(sheet: Sheet, blocks: [Block], sought: Problem) -> Bool {
  claim result == is_question(sheet, blocks, sought)

  found = sheet.entries.first_where(entry => entry.problem.repeats(sought)) else return false
  not blocks.any(it => it.id == found.block_id and example_of(sheet, it) == found.problem)
}
