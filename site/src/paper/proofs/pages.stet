// Shows that laying out each block in turn prints each problem once.
part of pages

proof fn lists_once(blocks: [Block], sheet: Sheet, entry: Entry) {
  require have_own_ids(blocks) and sheet.entries.has(entry) and sheet.avoids_typed(blocks)
  claim blocks.flat_map(it => entries_for(sheet, it)).count(it => it == entry)
    == Int(any it in blocks { it.id == entry.block_id })

  prove sheet.entries.count(it => it == entry) == 1

  last = blocks.last() else return
  prove last.typed.map(problem => Entry { block_id: last.id, problem }).count(it => it == entry)
    == 0
  lists_once(blocks[..blocks.size - 1], sheet, entry)
}

// Given what a Worksheet claims, a version's printed problems start with the typed ones, have their
// block's traits and don't repeat, whichever two blocks are compared.
pub proof fn lists_soundly(blocks: [Block], sheet: Sheet, one: Block, other: Block) {
  require have_own_ids(blocks) and are_typed_soundly(blocks)
  require sheet.follows(blocks) and sheet.avoids_typed(blocks)
  require blocks.has(one) and blocks.has(other)
  claim every at, it in one.typed { entries_for(sheet, one)[at].problem == it }
  claim every entry in entries_for(sheet, one) { one.recipe.admits(entry.problem) }
  claim every at, entry in entries_for(sheet, one) {
    every place, twin in entries_for(sheet, other) {
      if entry.problem.repeats(twin.problem) { one.id == other.id and at == place }
    }
  }
}

proof fn counts_by_rows(rows: [Row]) {
  claim rows.sum(row => row.cells.size) == cells_in(rows).size
}

proof fn counts_cells(cells: [Cell], entries: [Entry], entry: Entry) {
  require are_cells_for(cells, entries, 1)
  claim cells.count(cell => cell.entry == entry) == entries.count(it => it == entry)
}

// Whether this is the row that gets the cells from `index * per_row` on.
spec fn Row.is_part(
  self,
  index: Int,
  cells: [Cell],
  per_row: Int,
  asked: Block,
  given: Area,
) -> Bool {
  @block == asked
    and @index == index
    and @room == given
    and @is_tall_enough()
    and 0 < @cells.size <= per_row
    and every at, cell in @cells { cells.get(index * per_row + at) == cell }
}
