test "a dealer repeats nothing that it was shown or has dealt, until the pool runs out" (
  recipe: Recipe,
  starts_anew: [Bool; 40],
  seed: u32,
) {
  var source = Dealer(seed, []), dealt = List<Problem>()
  for at in 0..min(starts_anew.size, Pool(recipe).variety()) {
    if starts_anew[at] { source = Dealer(Int(seed) + at, dealt) }
    next = source.deal(recipe, _ => true) else panic("the pool isn't empty")
    expect not dealt.any(other => other.repeats(next))
    dealt.push(next)
  }
}
