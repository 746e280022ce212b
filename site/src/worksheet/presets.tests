import random
import ../search/pool { Pool }
import ./block

test "each trouble spot can fill the longest block, and can give its own example" {
  trouble = each(Trouble.all)
  source = Pool(trouble.recipe())
  var rng = random.new(0)
  expect source.variety() >= block.most_problems
  expect source.draw(edit rng, it => it.question() == trouble.example) is not none
}
