import json { Json }
import ../arithmetic/problem { Problem, Recipe, are_different }

pub const most_problems = 30
pub const most_spare_rows = 3
pub const longest_line = 60

pub type Count = Int where 1 <= it <= most_problems
pub type SpareRows = Int where 0 <= it <= most_spare_rows

// Words that the teacher writes, which have one line of the page.
pub type Line = Text where it.char_count() <= longest_line

// What a teacher asks for. Each version of the worksheet answers it with problems of its own.
pub data Block is Json {
  key id: Int,
  recipe: Recipe,
  count: Count,
  // If this is blank, the block gets an instruction that suits its recipe.
  instruction: Line = "",
  spare_rows: SpareRows = 0,
  // Whether pupils see the first problem's working.
  has_example: Bool = false,
  // The teacher's own problems. They come first on every version, and count toward `count`.
  typed: List<Problem> = [],
}

// How many problems each version has to be dealt.
pub fn Block.to_deal(self) -> Size { max(@count - @typed.size, 0) }

pub fn Block.has_typed(self, sought: Problem) -> Bool { @typed.any(it => it.repeats(sought)) }

// Whether any block has the problem typed, either way round.
pub fn is_typed(blocks: [Block], sought: Problem) -> Bool { blocks.any(it => it.has_typed(sought)) }

// Takes those of the problems that have the block's traits, and of too many, the earliest.
pub fn Block.with_typed(self, offered: [Problem]) -> Block {
  spec suitable = offered.filter(it => @recipe.admits(it))
  claim result == Block { ..self, typed: result.typed }
  claim result.typed == suitable[..min(@count, suitable.size)]
  claim every it in result.typed { offered.has(it) and @recipe.admits(it) }
  claim if are_different(offered) { are_different(result.typed) }

  var typed = offered.filter(it => @recipe.admits(it))
  typed.truncate(@count)
  Block { ..self, typed }
}

pub fn Block.without_typed(self, unwanted: Problem) -> Block {
  claim result == Block { ..self, typed: @typed.filter(it => it != unwanted) }
  claim every it in result.typed { @typed.has(it) }
  claim if are_different(@typed) { are_different(result.typed) }

  Block { ..self, typed: @typed.filter(it => it != unwanted) }
}

// Whether each typed problem has its block's traits, and none is typed twice, either way round.
pub spec fn are_typed_soundly(blocks: [Block]) -> Bool {
  every block in blocks {
    are_different(block.typed) and every it in block.typed {
      block.recipe.admits(it)
        and every other in blocks { other.id == block.id or not other.has_typed(it) }
    }
  }
}

pub fn check_typed(blocks: [Block]) -> Bool {
  claim result == are_typed_soundly(blocks)

  for block in blocks {
    for at, it in block.typed {
      if not block.recipe.admits(it) { return false }
      if block.typed[..at].any(earlier => earlier.repeats(it)) { return false }
      if blocks.any(other => other.id != block.id and other.has_typed(it)) { return false }
    }
  }

  true
}

pub spec fn have_own_ids(blocks: [Block]) -> Bool {
  every later in 0..blocks.size {
    every earlier in 0..later { blocks[earlier].id != blocks[later].id }
  }
}

// Whether none of the blocks has the id of one of the others.
pub spec fn are_apart(blocks: [Block], others: [Block]) -> Bool {
  every it in blocks {
    every other in others { it.id != other.id }
  }
}
