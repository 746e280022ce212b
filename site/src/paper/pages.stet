// Lays a sheet out in rows of problems, and breaks those into pages.
import json { Json }
import ../worksheet/block { Block, are_typed_soundly, have_own_ids }
import ../worksheet/sheet { Entry, Sheet }
import ./marks { Area, Mark }
import ./room
import ./working

part proofs/pages

// How many squares fit in a page's body, which is 184 by 229 mm so that it suits A4 and Letter.
pub table Squares | label: Str | across: Int | down: Int {
  small           | "6 mm"     | 29          | 36
  medium          | "7 mm"     | 25          | 31
  large           | "9 mm"     | 20          | 24
}

pub Squares is Json

// A problem in its place, `left` squares from the margin. `index` counts within its block.
pub data Cell {
  number: Int,
  index: Int,
  entry: Entry,
  written: List<Mark>,
  left: Int,
  is_example: Bool,
}

// A block's heading is part of its first row, so it's never left alone at the foot of a page.
pub data Row { block: Block, index: Int, room: Area, cells: List<Cell>, height: Size }

pub const heading_height = 2
const label_height = 1
const gap = 1

spec fn cells_in(rows: [Row]) -> [Cell] { rows.flat_map(row => row.cells) }

// Whether the cells hold these problems, in order, with numbers that run on from `first_number`.
spec fn are_cells_for(cells: [Cell], entries: [Entry], first_number: Int) -> Bool {
  cells.size == entries.size and every at, cell in cells {
    cell.entry == entries[at] and cell.number == first_number + at
  }
}

// Whether the cell has its own problem's working, and that's inside the room with rows to spare.
spec fn Cell.is_worked_in(self, given: Area, spare_rows: Int) -> Bool {
  @written == working.of(@entry.problem) and every mark in @written {
    room.holds(given, mark.area) and mark.area.bottom + spare_rows <= given.bottom
  }
}

spec fn Row.has_room(self) -> Bool {
  every cell in @cells {
    cell.entry.block_id == @block.id and cell.is_worked_in(@room, @block.spare_rows)
  }
}

spec fn Row.is_tall_enough(self) -> Bool {
  heading = if @index == 0 { heading_height } else { 0 }
  @height == heading + label_height + @room.bottom - @room.top
}

// Whether the rooms are below their captions, between the margins and clear of each other.
spec fn Row.fits(self, across: Int) -> Bool {
  width = @room.right - @room.left
  @is_tall_enough()
    and (every cell in @cells { 0 <= cell.left and cell.left + width <= across })
    and every at in 1..@cells.size { @cells[at - 1].left + width < @cells[at].left }
}

spec fn Row.hides_answers(self) -> Bool {
  every at, cell in @cells {
    if cell.is_example { @block.has_example and @index == 0 and at == 0 }
  }
}

spec fn have_one_room_a_block(rows: [Row]) -> Bool {
  every row in rows {
    every other in rows { other.block.id != row.block.id or other.room == row.room }
  }
}

pub fn lay_out(blocks: [Block], sheet: Sheet, squares: Squares) -> List<List<Row>> {
  claim are_cells_for(
    cells_in(result.flat_map(page => page)),
    blocks.flat_map(it => entries_for(sheet, it)),
    1,
  )
  claim every page in result {
    every row in page { row.has_room() and row.fits(squares.across) }
  }

  claim if have_own_ids(blocks) { have_one_room_a_block(result.flat_map(page => page)) }

  // Pupils are shown no working that the teacher didn't ask for.
  claim every page in result {
    every row in page { blocks.has(row.block) and row.hides_answers() }
  }

  // No page is overfilled, or ends early.
  claim every page in result { page.sum(row => row.height) <= squares.down }
  claim break_only_when_full(result, squares.down)

  // No problem is left off the paper, or printed twice.
  claim if have_own_ids(blocks) and sheet.follows(blocks) and sheet.avoids_typed(blocks) {
    every entry in sheet.entries {
      cells_in(result.flat_map(page => page)).count(cell => cell.entry == entry) == 1
    }
  }

  var rows = List<Row>()
  for done, it in blocks {
    invariant are_cells_for(
      cells_in(rows),
      blocks[..done].flat_map(earlier => entries_for(sheet, earlier)),
      1,
    )
    invariant every row in rows { row.height <= Squares.large.down }
    invariant every row in rows { blocks[..done].has(row.block) }
    invariant if have_own_ids(blocks) { have_one_room_a_block(rows) }
    invariant every row in rows { blocks.has(row.block) and row.hides_answers() }
    invariant every row in rows { row.has_room() and row.fits(squares.across) }

    first_number = 1 + rows.sum(row => row.cells.size)
    proof counts_by_rows(rows)
    rows += rows_of(it, sheet.entries_of(it), first_number, squares.across)
  }

  prove every entry in sheet.entries {
    if have_own_ids(blocks) and sheet.follows(blocks) and sheet.avoids_typed(blocks) {
      cells_in(rows).count(cell => cell.entry == entry) == 1
    }
  } by {
    lists_once(blocks, sheet, entry)
    counts_cells(cells_in(rows), blocks.flat_map(it => entries_for(sheet, it)), entry)
  }

  paginate(rows, squares.down)
}

spec fn entries_for(sheet: Sheet, asked: Block) -> [Entry] {
  asked.typed.map(problem => Entry { block_id: asked.id, problem })
    + sheet.entries.filter(entry => entry.block_id == asked.id)
}

// A block's problems all get the room that any of them needs, so its size gives no answer away.
fn rows_of(asked: Block, entries: [Entry], first_number: Int, across: Int) -> List<Row> {
  claim are_cells_for(cells_in(result), entries, first_number)
  claim if every entry in entries { entry.block_id == asked.id } {
    every row in result { row.has_room() }
  }

  claim every row in result { row.fits(across) and row.height <= Squares.large.down }
  claim every index, row in result {
    row.block == asked and row.index == index and row.room == result[0].room
  }

  claim every at, cell in cells_in(result) { cell.is_example == (asked.has_example and at == 0) }
  claim every row in result { row.hides_answers() }

  workings = entries.map(entry => working.of(entry.problem))
  prove every written in workings {
    written.size > 0 and workings.flat_map(it => it).has(written[0])
  }

  needed = room.around(workings.flat_map(written => written)) else return []
  given = Area { ..needed, bottom: needed.bottom + asked.spare_rows }
  per_row = fit_across(given, across)

  // A block's problems are all of one kind, so a row has space for at least one of them.
  prove if across >= Squares.large.across and (every entry in entries { entry.suits(asked) }) {
    given.right - given.left <= across
  }

  stride = (across + gap) / per_row
  cells = List.filled_by(entries.size, at => Cell {
    number: first_number + at,
    index: at,
    entry: entries[at],
    written: workings[at],
    left: at % per_row * stride,
    is_example: asked.has_example and at == 0,
  })

  rows = break_into_rows(cells, per_row, asked, given)

  // Each working is inside the room, and the rooms of a row start a stride apart.
  prove needed.top >= working.frame.top and needed.bottom <= working.frame.bottom
  prove every cell in cells { cell.is_worked_in(given, asked.spare_rows) }
  prove stride > given.right - given.left >= 0 and per_row * stride <= across + gap
  prove every index, row in rows { row.fits(across) } by {
    prove every at, cell in row.cells { cell.left == at * stride } by {
      prove (index * per_row + at) % per_row == at
    }
  }

  rows
}

// How many rooms of this size a row holds.
pub fn fit_across(given: Area, across: Int) -> Int { (across + gap) / (given.width() + gap) }

fn break_into_rows(cells: [Cell], per_row: Int, asked: Block, given: Area) -> List<Row> {
  require per_row > 0
  claim cells_in(result) == cells
  claim every index, row in result { row.is_part(index, cells, per_row, asked, given) }

  var rows = List<Row>()
  for index in 0..cells.size.ceil_div(per_row) {
    // The rows so far hold the first cells, in order.
    invariant rows.size == index and cells_in(rows) == cells[..min(index * per_row, cells.size)]

    chunk = cells[index * per_row..min((index + 1) * per_row, cells.size)]
    height = given.height() + label_height + if index == 0 { heading_height } else { 0 }
    rows.push(Row { block: asked, index, room: given, cells: chunk, height })
  }

  rows
}

spec fn break_only_when_full(laid_out: [List<Row>], page_height: Int) -> Bool {
  every at in 1..laid_out.size {
    laid_out[at].first() is some(next)
      and laid_out[at - 1].sum(row => row.height) + next.height > page_height
  }
}

pub fn paginate(rows: [Row], page_height: Int) -> List<List<Row>> {
  claim result.flat_map(page => page) == rows
  claim if every row in rows { row.height <= page_height } {
    every page in result {
      page.is_empty() or page.sum(row => row.height) <= page_height
    }
  }

  // No paper is wasted: a page is blank only if there are no rows, and ends only when it's full.
  claim if rows.is_empty() {
    result.size == 1
  } else {
    every page in result { page.size > 0 }
  }

  claim break_only_when_full(result, page_height)

  var full = List<List<Row>>(), current = List<Row>()
  for row in rows {
    if not current.is_empty() and current.sum(it => it.height) + row.height > page_height {
      full.push(replace(edit current, []))
    }

    current.push(row)
  }

  full.push(current)
  full
}

// What's printed in a cell. Pupils see none of the working, except in an example.
pub fn Cell.shown(self, is_key: Bool) -> List<Mark> {
  claim if is_key or @is_example { result == @written }
  claim every mark in @written {
    if mark.ink == :given { result.has(mark) }
  }

  claim if not is_key and not @is_example {
    every mark in result { mark.ink == :given }
  }

  if is_key or @is_example { @written } else { @written.filter(mark => mark.ink == :given) }
}
