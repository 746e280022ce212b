// Finds the problems that versions have in common, so that the teacher can be told.
import ../arithmetic/problem { Problem }
import ../arithmetic/problem_set { ProblemSet }
import ./block { Block }
import ./sheet { Sheet }
import ./worksheet { Worksheet }

// What one block shares, over all the versions.
pub data Overlap { problems: List<Problem>, gives_answer_away: Bool }

// Whether the block has the problem on one version, and any block has it on another.
spec fn shares(made: Worksheet, asked: Block, sought: Problem) -> Bool {
  any version, it in made.sheets {
    (any entry in it.entries { entry.block_id == asked.id and entry.problem.repeats(sought) })
      and made.uses_elsewhere(version, sought)
  }
}

spec fn is_example(version: Sheet, at: Int, asked: Block) -> Bool {
  asked.has_example and version.entries.find_where(entry => entry.block_id == asked.id) == at
}

// Whether pupils have to work the problem out on this version.
spec fn is_question(version: Sheet, blocks: [Block], sought: Problem) -> Bool {
  any at, entry in version.entries {
    entry.problem.repeats(sought) and every it in blocks { not is_example(version, at, it) }
  }
}

spec fn Overlap.describes(self, made: Worksheet, asked: Block) -> Bool {
  lists_all = every it: Problem {
    @problems.any(one => one.repeats(it)) == shares(made, asked, it)
  }

  example_is_question = any version, worked in made.sheets {
    any at, entry in worked.entries {
      is_example(worked, at, asked) and any other, it in made.sheets {
        other != version and is_question(it, made.blocks, entry.problem)
      }
    }
  }

  lists_all and are_different(@problems) and @gives_answer_away == example_is_question
}

spec fn are_different(problems: [Problem]) -> Bool {
  every later in 0..problems.size {
    every earlier in 0..later { not problems[earlier].repeats(problems[later]) }
  }
}

// The blocks that share a problem, by their ids.
pub fn by_block(made: Worksheet) -> Map<Int, Overlap> {
  claim every asked in made.blocks {
    result.has(asked.id) == any it: Problem { shares(made, asked, it) }
  }

  claim every asked in made.blocks {
    if result.get(asked.id) is some(it) { it.describes(made, asked) }
  }

  // If the teacher is told nothing, no pupil can copy from another version, and the other way
  // round.
  claim result.is_empty() == every version, it in made.sheets {
    every entry in it.entries { not made.uses_elsewhere(version, entry.problem) }
  }

  shared = on_several(made.sheets)
  var found = Map<Int, Overlap>()
  for asked in made.blocks {
    entries = made.sheets.flat_map(version => version.entries_of(asked))
    problems = once_each(entries.map(entry => entry.problem).filter(it => shared.has(it)))
    if problems.is_empty() { continue }
    found[asked.id] = Overlap { problems, gives_answer_away: gives_away(made, asked) }
  }

  found
}

fn on_several(sheets: [Sheet]) -> ProblemSet {
  var seen = ProblemSet([]), again = ProblemSet([])
  for version in sheets {
    for entry in version.entries {
      if seen.has(entry.problem) { again.add(entry.problem) } else { seen.add(entry.problem) }
    }
  }

  again
}

fn once_each(problems: [Problem]) -> List<Problem> {
  var kept = List<Problem>()
  for it in problems {
    if not kept.any(earlier => earlier.repeats(it)) { kept.push(it) }
  }

  kept
}

fn gives_away(made: Worksheet, asked: Block) -> Bool {
  examples = made.sheets.filter_map(version => example_of(version, asked))
  examples.any(example => made.sheets.any(version => asks(version, made.blocks, example)))
}

fn example_of(version: Sheet, asked: Block) -> Problem? {
  if not asked.has_example { return none }
  version.entries.first_where(entry => entry.block_id == asked.id)?.problem
}

fn asks(version: Sheet, blocks: [Block], sought: Problem) -> Bool {
  found = version.entries.first_where(entry => entry.problem.repeats(sought)) else return false
  not blocks.any(it => it.id == found.block_id and example_of(version, it) == found.problem)
}
