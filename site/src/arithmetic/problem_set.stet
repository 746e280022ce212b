// A set of problems, in which a sum or a product that's turned round is the same problem.
import ./addition { Addition }
import ./fractions { Calculation }
import ./problem { Problem }

pub type ProblemSet { members: Set<Problem> }

pub fn ProblemSet.new(problems: [Problem]) -> ProblemSet {
  claim every other: Problem { result.has(other) == problems.any(it => it.repeats(other)) }

  ProblemSet { members: Set.of(problems.map(in_order)) }
}

pub fn ProblemSet.has(self, sought: Problem) -> Bool { @members.has(in_order(sought)) }

pub fn ProblemSet.add(edit self, added: Problem) {
  claim every other: Problem { @has(other) == (old @has(other) or added.repeats(other)) }

  @members.add(in_order(added))
}

// The one way round that the set writes a problem.
fn in_order(given: Problem) -> Problem {
  match given {
    :addition(it) if it.top > it.bottom => :addition(Addition { top: it.bottom, bottom: it.top })
    :fractions(Calculation { left, operation, right })
      if operation is :add | :multiply and (left.top, left.bottom) > (right.top, right.bottom) =>
        :fractions(Calculation { left: right, operation, right: left })
    else => given
  }
}
