import json { Json }
import ../arithmetic/problem { Recipe }

pub const most_problems = 30
pub const most_spare_rows = 3
pub const longest_line = 60

pub type Count = Int where 1 <= it <= most_problems
pub type SpareRows = Int where 0 <= it <= most_spare_rows

// Words that the teacher writes, which have one line of the page.
pub type Line = Text where it.char_count() <= longest_line

// What a teacher asks for. Each version of the worksheet answers it with problems of its own.
pub data Block is Json {
  key id: Int,
  recipe: Recipe,
  count: Count,
  // If this is blank, the block gets an instruction that suits its recipe.
  instruction: Line = "",
  spare_rows: SpareRows = 0,
  // Whether pupils see the first problem's working.
  has_example: Bool = false,
}

pub spec fn have_own_ids(blocks: [Block]) -> Bool {
  every later in 0..blocks.size {
    every earlier in 0..later { blocks[earlier].id != blocks[later].id }
  }
}
