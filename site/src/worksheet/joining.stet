// Adding the blocks of another worksheet, which a file holds.
part of worksheet

pub type Obstacle = no_blocks | too_many(total: Int) | typed_in_both(place: Int, problem: Problem)

// The version that has this letter, or else one with no problems.
fn Worksheet.sheet_for(self, letter: Letter) -> Sheet {
  @sheets.first_where(it => it.letter == letter) else Sheet(letter)
}

// Puts the file's blocks after this worksheet's own, and returns the id of the first.
pub fn Worksheet.add_blocks_of(edit self, file: Worksheet, seed: Int) -> Int {
  @check_joinable(file)
  added = file.numbered_apart_from(@blocks)
  @join(added)

  // Nothing is dealt until every version has the file's problems, so that those can be avoided.
  @top_up(seed)
  added.blocks[0].id
}

fn Worksheet.check_joinable(self, file: Worksheet) {
  if file.blocks.is_empty() { fail Obstacle.no_blocks }
  total = @blocks.size + file.blocks.size
  if total > most_blocks { fail Obstacle.too_many(total) }
  for place, own in @blocks {
    for it in own.typed {
      if is_typed(file.blocks, it) { fail Obstacle.typed_in_both(place, it) }
    }
  }
}

// The same worksheet, with ids that none of the `others` has.
fn Worksheet.numbered_apart_from(self, others: [Block]) -> Worksheet {
  var all: List<Block> = others
  for it in @blocks { all.push(Block { ..it, id: free_id(all) }) }
  blocks = all[others.size..]
  Worksheet { blocks, sheets: @sheets.map(version => version.renumbered(@blocks, blocks)) }
}

fn Worksheet.join(edit self, added: Worksheet) {
  @sheets =
    @sheets.map(version => version.joined(@blocks, added.sheet_for(version.letter), added.blocks))
  @blocks.extend(added.blocks)
}

// How many of this file's locked problems aren't locked in `next`, either way round, on the version
// with the same letter. Versions that `next` doesn't have are ignored.
pub fn Worksheet.locks_left_out_of(self, next: Worksheet) -> Size {
  next.sheets.sum(version => {
    @sheet_for(version.letter).entries.count(it => it.is_locked and not version.locks(it.problem))
  })
}
