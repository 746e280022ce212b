import ../arithmetic/problem { Problem }
import ./choices
import ./worksheet { Worksheet }

test "each trouble spot can fill the longest block, and can give its own example" {
  trouble = each(Trouble.all)
  source = Pool(trouble.recipe())
  var rng = random.new(0)
  expect source.variety() >= block.most_problems
  expect source.draw(edit rng, it => it.question() == trouble.example) is not none
}

// Lays out the usual number of problems, to see whether the last is left alone after a row of five.
fn expect_starting_count(recipe: Recipe, seed: Int) {
  var made = Worksheet()
  usual = kind_of(recipe).count
  _ = made.add_block(recipe, usual, seed)
  if made.has_short_block() { return }
  for squares in Squares.all {
    rows = pages.lay_out(made.blocks, made.sheets[0], squares).flat_map(page => page)
    is_alone = rows.map(row => row.cells.size) == [5, 1]
    expect starting_count(recipe, squares) == if is_alone { 5 } else { usual }
  }
}

test "a tile or a trouble spot starts with 5 just when a sixth would be alone" (seed: u32) {
  for it in Kind.all { expect_starting_count(it.recipe(), seed) }
  for it in Trouble.all { expect_starting_count(it.recipe(), seed) }
}

test "so does a block that's like a typed problem" (model: Problem, seed: u32) {
  if model.fits_a_card() { expect_starting_count(choices.recipe_like(model), seed) }
}
