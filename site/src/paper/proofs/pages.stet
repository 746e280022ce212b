// Shows that laying out each block in turn prints each problem once.
part of pages

proof fn lists_once(blocks: [Block], version: Sheet, entry: Entry) {
  require have_own_ids(blocks) and version.entries.has(entry)
  claim blocks.flat_map(it => entries_for(version, it)).count(it => it == entry)
    == Int(any it in blocks { it.id == entry.block_id })

  prove version.entries.count(it => it == entry) == 1

  if blocks.last() is some(last) { lists_once(blocks[..blocks.size - 1], version, entry) }
}

proof fn counts_by_rows(rows: [Row]) {
  claim rows.sum(row => row.cells.size) == cells_in(rows).size
}

proof fn counts_cells(cells: [Cell], entries: [Entry], entry: Entry) {
  require are_cells_for(cells, entries, 1)
  claim cells.count(cell => cell.entry == entry) == entries.count(it => it == entry)
}

// Whether this is the row that gets the cells from `index * per_row` on.
spec fn Row.is_part(
  self,
  index: Int,
  cells: [Cell],
  per_row: Int,
  asked: Block,
  given: Area,
) -> Bool {
  @block == asked
    and @index == index
    and @room == given
    and @is_tall_enough()
    and 0 < @cells.size <= per_row
    and every at, cell in @cells { cells.get(index * per_row + at) == cell }
}
