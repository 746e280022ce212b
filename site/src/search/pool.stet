// All the problems that a recipe can give, numbered, without listing the billions that there may
// be. So a search that finds nothing has tried them all, and didn't just have bad luck.
import random { Rng }
import ../arithmetic/addition { Addition }
import ../arithmetic/fractions { Calculation, Proper }
import ../arithmetic/problem { Problem, Recipe }
import ../arithmetic/subtraction { Subtraction }
import ./columns
import ./dividends

part proofs/pool

type Family =
  | additions(columns.Family)
  | subtractions(columns.Family)
  | divisions(dividends.Family)
  | listed(List<Calculation>)

// `ends` has the running total of the families' sizes.
pub type Pool { families: List<Family>, ends: List<Int> }
  claim are_ends_of(@ends, @families)

pub spec fn Pool.has(self, sought: Problem) -> Bool {
  any family in @families { family.has(sought) }
}

pub fn Pool.new(recipe: Recipe) -> Pool {
  claim every it: Problem {
    if recipe.can_make(it) { result.has(it) }
  }

  families = families_for(recipe)
  var ends = List<Int>()
  for family in families { ends.push((ends.last() else 0) + family.size()) }

  Pool { families, ends }
}

fn families_for(recipe: Recipe) -> List<Family> {
  claim every it: Problem {
    if recipe.can_make(it) {
      any family in result { family.has(it) }
    }
  }

  match recipe {
    :addition(traits) => columns.additions(traits).map(family => Family.additions(family))
    :subtraction(traits) => columns.subtractions(traits).map(family => Family.subtractions(family))
    :division(traits) => dividends.families(traits).map(family => Family.divisions(family))
    :fractions(traits) => [Family.listed(calculations(traits))]
  }
}

fn Pool.size(self) -> Int { @ends.last() else 0 }

fn Pool.member(self, index: Int) -> Problem {
  claim every it: Problem {
    if @has(it) and @index_of(it) == index { result == it }
  }

  at = @ends.partition_point(end => end <= index)
  @families[at].member(if at == 0 { index } else { index - @ends[at - 1] })
}

// How many of the problems could share a sheet. Two that are each other turned round count as one.
pub fn Pool.variety(self) -> Int {
  @size() - @families.sum(family => family.count_with_twin()) / 2
}

// Starts anywhere in the pool, and goes round it until it meets a problem that's wanted.
pub fn Pool.draw(self, edit rng: Rng, is_wanted: pure fn(Problem) -> Bool) -> Problem? {
  claim if result is some(found) { is_wanted(found) }
  claim if result is none {
    every it: Problem { not (@has(it) and is_wanted(it)) }
  }

  size = @size()
  prove every it: Problem {
    if @has(it) { 0 <= @index_of(it) < size }
  }

  if size <= 0 { return none }
  start = rng.below(size)
  for offset in 0..size {
    invariant every it: Problem {
      distance = @index_of(it) - start + if @index_of(it) < start { size } else { 0 }
      if @has(it) and distance < offset { not is_wanted(it) }
    }

    found = @member((start + offset) % size)
    if is_wanted(found) { return found }
  }

  none
}

spec fn Family.has(self, sought: Problem) -> Bool {
  match (self, sought) {
    (:additions(family), :addition(it)) => family.has((it.top, it.bottom))
    (:subtractions(family), :subtraction(it)) => family.has((it.top, it.bottom))
    (:divisions(family), :division(it)) => family.has(it)
    (:listed(all), :fractions(it)) => all.has(it)
    else => false
  }
}

fn Family.size(self) -> Int {
  claim result >= 0
  claim every it: Problem {
    if @has(it) { 0 <= @index_of(it) < result }
  }

  match self {
    :additions(family) | :subtractions(family) => family.size()
    :divisions(family) => family.size()
    :listed(all) => all.size
  }
}

fn Family.member(self, index: Int) -> Problem {
  claim every it: Problem {
    if @has(it) and @index_of(it) == index { result == it }
  }

  match self {
    :additions(family) => {
      (top, bottom) = family.member(index)
      :addition(Addition { top, bottom })
    }
    :subtractions(family) => {
      (top, bottom) = family.member(index)
      :subtraction(Subtraction { top, bottom })
    }
    :divisions(family) => :division(family.member(index))
    :listed(all) => :fractions(all[index])
  }
}

// How many members are in the pool the other way round too.
fn Family.count_with_twin(self) -> Int {
  match self {
    :additions(family) => if family.has_equal_lengths() {
      family.size() - family.doubles()
    } else {
      0
    }
    :listed(all) => all.count(it => it.operation is :add | :multiply and it.left != it.right)
    :subtractions(_) | :divisions(_) => 0
  }
}

// There are few enough fractions to list every pair.
fn calculations(traits: fractions.Traits) -> List<Calculation> {
  claim every it: Calculation {
    if is_listed(traits, it) { result.has(it) }
  }

  var operands = List<Proper>(), found = List<Calculation>()
  for bottom in 2..=traits.largest_denominator {
    for top in 1..bottom { operands.push(Proper { top, bottom }) }
  }

  prove every it: Proper {
    if it.bottom <= traits.largest_denominator { operands.has(it) }
  }

  for row, left in operands {
    invariant every it: Calculation {
      if is_listed(traits, it) and operands[..row].has(it.left) { found.has(it) }
    }

    for column, right in operands {
      invariant every it: Calculation {
        was_tried =
          operands[..row].has(it.left) or (it.left == left and operands[..column].has(it.right))
        if is_listed(traits, it) and was_tried { found.has(it) }
      }

      if traits.operation == :subtract and not left.exceeds(right) { continue }
      calculation = Calculation { left, operation: traits.operation, right }
      if calculation.looks_natural() and traits.admit(calculation) { found.push(calculation) }
    }
  }

  found
}
