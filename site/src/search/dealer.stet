// Deals the problems for one change to a worksheet.
import random { Rng }
import ../arithmetic/problem { Problem, Recipe }
import ../arithmetic/problem_set { ProblemSet }
import ./pool { Pool }

pub type Dealer {
  rng: Rng,
  seen: ProblemSet,
  pools: Map<Recipe, Pool> = Map(),
  // The recipes whose problems have all been seen, which saves searching their pools again.
  spent: Set<Recipe> = Set(),
}
  // What it remembers of a recipe is never out of date.
  claim every recipe, source in @pools {
    every it: Problem {
      if recipe.can_make(it) { source.has(it) }
    }
  }
  claim every recipe in @spent {
    every it: Problem {
      if recipe.can_make(it) { @seen.has(it) }
    }
  }

// `seen` has the problems that are already on any version.
pub fn Dealer.new(seed: Int, seen: [Problem]) -> Dealer {
  claim every other: Problem { result.seen.has(other) == seen.any(it => it.repeats(other)) }

  Dealer { rng: random.new(seed), seen: ProblemSet(seen) }
}

// Prefers a problem that no version has had, so that neighbors can't copy. Returns none only if
// nothing in the recipe's pool is wanted.
pub fn Dealer.deal(edit self, recipe: Recipe, is_wanted: pure fn(Problem) -> Bool) -> Problem? {
  claim if result is some(dealt) { is_wanted(dealt) }
  claim every it: Problem {
    if recipe.can_make(it) and is_wanted(it) { result is not none }
  }

  // It deals one that it has seen only if no other would do.
  claim if result is some(dealt) and (old @seen).has(dealt) {
    every it: Problem {
      if recipe.can_make(it) and is_wanted(it) { (old @seen).has(it) }
    }
  }

  claim every it: Problem {
    @seen.has(it) == ((old @seen).has(it) or (result is some(dealt) and dealt.repeats(it)))
  }

  if not @pools.has(recipe) { @pools[recipe] = Pool(recipe) }
  source = @pools[recipe]
  var dealt: Problem? = none
  if not @spent.has(recipe) {
    dealt = source.draw(edit @rng, it => not @seen.has(it) and is_wanted(it))
    if dealt is none and source.draw(edit @rng, it => not @seen.has(it)) is none {
      @spent.add(recipe)
    }
  }

  if dealt is none { dealt = source.draw(edit @rng, is_wanted) }
  @seen.add(try dealt)
  dealt
}
