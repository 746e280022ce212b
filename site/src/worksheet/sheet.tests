import ./fixtures { carrying_facts }

fn facts_block(id: Int, count: Int) -> Block { Block { id, recipe: carrying_facts, count } }

test "two blocks share what there is, and the second is left short" (seed: u32) {
  var sheet = Sheet(:a), source = Dealer(seed, [])
  (first, second) = (facts_block(1, 20), facts_block(2, 8))
  sheet.fill(first, [], edit source)
  sheet.fill(second, [], edit source)
  expect (sheet.shortfall(first), sheet.shortfall(second)) == (0, 3)
}

test "a reroll changes every problem but the locked one" (seed: u32) {
  var sheet = Sheet(:a), source = Dealer(seed, [])
  facts = facts_block(1, 24)
  sheet.fill(facts, [], edit source)
  sheet.toggle_lock(copy sheet.entries[3].problem)
  before = sheet.entries
  sheet.reroll([facts], none, [], edit source)
  for at, entry in sheet.entries { expect (entry == before[at]) == (at == 3) }
}

test "a shorter block keeps its locked problems before the others" {
  var sheet = Sheet(:a), source = Dealer(1, [])
  sheet.fill(facts_block(1, 5), [], edit source)
  sheet.toggle_lock(copy sheet.entries[4].problem)
  before = sheet.entries
  sheet.trim_block(facts_block(1, 2))
  expect sheet.entries == [before[0], before[4]]
}
