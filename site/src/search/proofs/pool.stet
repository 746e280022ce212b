// Gives each problem in a pool its index, to show that going through the indexes misses none.
part of pool

spec fn Family.index_of(self, sought: Problem) -> Int {
  match (self, sought) {
    (:additions(family), :addition(it)) => family.index_of((it.top, it.bottom))
    (:subtractions(family), :subtraction(it)) => family.index_of((it.top, it.bottom))
    (:divisions(family), :division(it)) => family.index_of(it)
    (:listed(all), :fractions(it)) => all.find(it) else 0
    else => 0
  }
}

spec fn start_of(ends: [Int], at: Int) -> Int { ends.get(at - 1) else 0 }

spec fn Pool.index_of(self, sought: Problem) -> Int {
  at = @families.find_where(family => family.has(sought)) else return 0
  start_of(@ends, at) + @families[at].index_of(sought)
}

// Whether each family has a stretch of indexes to itself, with room for all of its members.
spec fn are_ends_of(ends: [Int], families: [Family]) -> Bool {
  ends.size == families.size and every at, family in families {
    ends[at] >= 0 and (every earlier in 0..at { ends[earlier] <= ends[at] }) and every it: Problem {
      if family.has(it) { 0 <= family.index_of(it) < ends[at] - start_of(ends, at) }
    }
  }
}

spec fn is_listed(traits: fractions.Traits, calculation: Calculation) -> Bool {
  Recipe.fractions(traits).can_make(:fractions(calculation))
}
