import ../arithmetic/addition { Addition }
import ../arithmetic/division { Division }
import ../arithmetic/fractions { Calculation, Operation, Proper }
import ../arithmetic/problem { Problem, Recipe }
import ../arithmetic/subtraction { Subtraction }
import ../worksheet/worksheet { Worksheet }

const sums = Recipe.addition(addition.Traits { top_digits: 3, bottom_digits: 3, carries: 2 })

fn row_for(problems: [Problem], spare_rows: Int = 0) -> Row {
  entries = problems.map(it => Entry { block_id: 1, problem: it })
  rows_of(Block { id: 1, recipe: sums, count: 1, spare_rows }, entries, 1, Squares.large.across)[0]
}

fn room_for(problems: [Problem], spare_rows: Int = 0) -> (Int, Int) {
  given = row_for(problems, spare_rows).room
  (given.width(), given.height())
}

test "the room grows with the written steps" {
  expect room_for([:addition(Addition { top: 123, bottom: 456 })]) == (4, 3)
  expect room_for([:addition(Addition { top: 129, bottom: 456 })]) == (4, 4)
  expect room_for([:subtraction(Subtraction { top: 513, bottom: 278 })]) == (4, 4)
  expect room_for([:subtraction(Subtraction { top: 503, bottom: 278 })]) == (4, 5)
}

test "a block's room suits its widest and its tallest working, with any spare rows" {
  wide = Problem.division(Division { dividend: 125, divisor: 4 })
  tall = Problem.division(Division { dividend: 924, divisor: 4 })
  expect room_for([wide]) == (6, 6)
  expect room_for([tall]) == (4, 8)
  expect room_for([wide, tall]) == (6, 8)
  expect room_for([wide, tall], spare_rows: 2) == (6, 10)
}

test "any problem fits on a page of the largest squares" (solved: Problem) {
  row = row_for([solved], block.most_spare_rows)
  expect row.room.width() <= Squares.large.across and row.height <= Squares.large.down
}

test "every fraction problem's working fits across the page" {
  operation = each(Operation.all)
  var all = List<Proper>()
  for bottom in 2..=12 {
    all += List.filled_by(bottom - 1, at => Proper { top: at + 1, bottom })
  }

  for left in all {
    for right in all.filter(it => operation != :subtract or left.exceeds(it)) {
      expect room_for([:fractions(Calculation { left, operation, right })]).0
        <= Squares.large.across
    }
  }
}

test "problems are numbered on through the blocks and the pages" {
  var made = Worksheet()
  _ = made.add_block(sums, 26, 1)
  _ = made.add_block(sums, 13, 2)
  laid_out = lay_out(made.blocks, made.sheets[0], :small)
  expect laid_out.map(page => page.map(row => row.cells[0].number))
    == [[1, 7, 13, 19, 25, 27], [33, 39]]
  expect laid_out[0].map(row => row.height) == [7, 5, 5, 5, 5, 7]
  expect laid_out[0][0].cells.map(cell => cell.left) == [0, 5, 10, 15, 20, 25]
}
