// Lays a sheet out in rows of problems, and breaks those into pages.
import json { Json }
import ../worksheet/block { Block }
import ../worksheet/sheet { Entry, Sheet }
import ./marks { Area, Mark }
import ./room
import ./working

// How many squares fit in a page's body, which is 184 by 229 mm so that it suits A4 and Letter.
pub table Squares | label: Str | across: Int | down: Int {
  small           | "6 mm"     | 29          | 36
  medium          | "7 mm"     | 25          | 31
  large           | "9 mm"     | 20          | 24
}

pub Squares is Json

// A problem in its place, `left` squares from the margin.
pub data Cell { number: Int, entry: Entry, written: List<Mark>, left: Int, is_example: Bool }

// A block's heading is part of its first row, so it's never left alone at the foot of a page.
pub data Row { block: Block, index: Int, room: Area, cells: List<Cell>, height: Size }

pub const heading_height = 2
const label_height = 1
const gap = 1

pub fn lay_out(blocks: [Block], version: Sheet, squares: Squares) -> List<List<Row>> {
  var rows = List<Row>()
  for it in blocks {
    first_number = 1 + rows.sum(row => row.cells.size)
    rows += rows_of(it, version.entries_of(it), first_number, squares.across)
  }

  paginate(rows, squares.down)
}

// A block's problems all get the room that any of them needs, so its size gives no answer away.
fn rows_of(asked: Block, entries: [Entry], first_number: Int, across: Int) -> List<Row> {
  workings = entries.map(entry => working.of(entry.problem))
  needed = room.around(workings.flat_map(written => written)) else return []
  given = Area { ..needed, bottom: needed.bottom + asked.spare_rows }
  per_row = (across + gap) / (given.width() + gap)
  cells = List.filled_by(entries.size, at => Cell {
    number: first_number + at,
    entry: entries[at],
    written: workings[at],
    left: at % per_row * ((across + gap) / per_row),
    is_example: asked.has_example and at == 0,
  })

  var rows = List<Row>()
  for index, chunk in cells.chunks(per_row) {
    height = given.height() + label_height + if index == 0 { heading_height } else { 0 }
    rows.push(Row { block: asked, index, room: given, cells: chunk, height })
  }

  rows
}

pub fn paginate(rows: [Row], page_height: Int) -> List<List<Row>> {
  claim result.flat_map(page => page) == rows
  claim if every row in rows { row.height <= page_height } {
    every page in result {
      page.is_empty() or page.sum(row => row.height) <= page_height
    }
  }

  var full = List<List<Row>>(), current = List<Row>()
  for row in rows {
    if not current.is_empty() and current.sum(it => it.height) + row.height > page_height {
      full.push(replace(edit current, []))
    }

    current.push(row)
  }

  full.push(current)
  full
}

// What's printed in a cell. Pupils see none of the working, except in an example.
pub fn Cell.shown(self, is_key: Bool) -> List<Mark> {
  claim if is_key { result == @written }
  claim if not is_key and not @is_example {
    every mark in result { mark.ink == :given }
  }

  if is_key or @is_example { @written } else { @written.filter(mark => mark.ink == :given) }
}
