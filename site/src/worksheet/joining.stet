// Adding the blocks of another worksheet, which a file holds.
part of worksheet

pub type Obstacle = no_blocks | too_many(total: Int) | typed_in_both(place: Int, problem: Problem)

spec fn Worksheet.can_take(self, file: Worksheet) -> Bool {
  0 < file.blocks.size <= most_blocks - @blocks.size
    and every it: Problem { not (is_typed(@blocks, it) and is_typed(file.blocks, it)) }
}

// Whether these are the `earlier` blocks, in order, with nothing changed but their ids.
spec fn are_copies(blocks: [Block], earlier: [Block]) -> Bool {
  blocks.size == earlier.size
    and every at, was in earlier { blocks[at] == Block { ..was, id: blocks[at].id } }
}

// Whether each version still has what it was dealt, locks and all, apart from what the file has
// typed.
spec fn Worksheet.keeps_own(self, earlier: Worksheet, file: Worksheet) -> Bool {
  every sheet_index, was in earlier.sheets {
    every entry in was.entries {
      is_typed(file.blocks, entry.problem) or @sheets[sheet_index].entries.has(entry)
    }
  }
}

// Whether each version has the problems and locks of the file's version with its letter, in the
// copies of their blocks, apart from any problem that it had already.
spec fn Worksheet.has_brought(self, earlier: Worksheet, file: Worksheet) -> Bool {
  every sheet_index, was in earlier.sheets {
    every offered in file.sheets {
      every entry in offered.entries {
        every at, it in file.blocks {
          if offered.letter == was.letter and entry.block_id == it.id {
            was.has(entry.problem)
              or is_typed(earlier.blocks, entry.problem)
              or @sheets[sheet_index].entries.has(Entry {
                ..entry,
                block_id: @blocks[earlier.blocks.size + at].id,
              })
          }
        }
      }
    }
  }
}

// Whether the version with this letter has the problem, locked or unlocked as it is in the entry.
spec fn Worksheet.offers(self, letter: Letter, entry: Entry) -> Bool {
  any sheet in @sheets {
    sheet.letter == letter
      and any it in sheet.entries { it == Entry { ..entry, block_id: it.block_id } }
  }
}

// Puts the file's blocks after this worksheet's own, and returns the id of the first.
pub fn Worksheet.add_blocks_of(edit self, file: Worksheet, seed: Int) -> Int {
  spec own = old @blocks.size

  // Either all of the blocks are added, just as the file has them, or nothing changes.
  claim succeeds == old @can_take(file)
  claim if fails { self == old self }
  claim if succeeds {
    @blocks[..own] == old @blocks
      and are_copies(@blocks[own..], file.blocks)
      and result == @blocks[own].id
  }

  claim @keeps_letters(old @sheets)
  claim if succeeds { @keeps_own(old self, file) and @has_brought(old self, file) }
  claim if succeeds { @is_filled() }

  // Whatever else a version has was dealt to it, and isn't shared without need.
  claim every sheet_index, now in @sheets {
    every entry in now.entries {
      (old @sheets)[sheet_index].entries.has(entry)
        or file.offers(now.letter, entry)
        or @is_fair(sheet_index, entry)
    }
  }

  @check_joinable(file)
  added = file.numbered_apart_from(@blocks)
  @join(added)

  // The renumbered worksheet has just the file's problems, so what's true of it is true of the
  // file.
  prove every sheet_index, offered in file.sheets {
    every entry in offered.entries {
      every at, it in file.blocks {
        if entry.block_id == it.id {
          added.sheets[sheet_index].entries.has(Entry { ..entry, block_id: added.blocks[at].id })
        }
      }
    }
  }

  prove @has_brought(old self, file)

  prove every sheet_index, now in @sheets {
    every entry in now.entries {
      (old @sheets)[sheet_index].entries.has(entry) or file.offers(now.letter, entry)
    }
  }

  // Nothing is dealt until every version has the file's problems, so that those can be avoided.
  @top_up(seed)
  added.blocks[0].id
}

fn Worksheet.check_joinable(self, file: Worksheet) {
  claim succeeds == @can_take(file)

  if file.blocks.is_empty() { fail Obstacle.no_blocks }
  total = @blocks.size + file.blocks.size
  if total > most_blocks { fail Obstacle.too_many(total) }
  for place, own in @blocks {
    for it in own.typed {
      if is_typed(file.blocks, it) { fail Obstacle.typed_in_both(place, it) }
    }
  }
}

// The same worksheet, with ids that none of the `others` has.
fn Worksheet.numbered_apart_from(self, others: [Block]) -> Worksheet {
  claim are_copies(result.blocks, @blocks) and block.are_apart(result.blocks, others)
  claim every it: Problem { is_typed(result.blocks, it) == is_typed(@blocks, it) }
  claim result.keeps_letters(@sheets)
  claim every sheet_index, was in @sheets {
    result.sheets[sheet_index].is_renumbered(was, @blocks, result.blocks)
  }

  var all: List<Block> = others
  for done, it in @blocks {
    invariant all.size == others.size + done and all[..others.size] == others
    invariant every at in 0..done {
      all[others.size + at] == Block { ..@blocks[at], id: all[others.size + at].id }
    }

    invariant every later in others.size..all.size {
      every earlier in 0..later { all[earlier].id != all[later].id }
    }

    all.push(Block { ..it, id: free_id(all) })
  }

  blocks = all[others.size..]
  prove are_copies(blocks, @blocks)
    and block.are_apart(blocks, others)
    and block.have_own_ids(blocks)
  prove every it: Problem { is_typed(blocks, it) == is_typed(@blocks, it) }
  sheets = @sheets.map(sheet => sheet.renumbered(@blocks, blocks))
  Worksheet { blocks, sheets }
}

fn Worksheet.join(edit self, added: Worksheet) {
  proved require @can_take(added) and block.are_apart(added.blocks, @blocks)
  claim @blocks == old @blocks + added.blocks and @keeps_letters(old @sheets)
  claim @keeps_own(old self, added) and @has_brought(old self, added)
  claim every sheet_index, now in @sheets {
    every entry in now.entries {
      (old @sheets)[sheet_index].entries.has(entry)
        or any it in added.sheets { it.letter == now.letter and it.entries.has(entry) }
    }
  }

  blocks = @blocks + added.blocks
  prove every it: Problem {
    is_typed(blocks, it) == (is_typed(@blocks, it) or is_typed(added.blocks, it))
  }

  prove block.have_own_ids(blocks)
  prove are_typed_soundly(blocks)
  @sheets = @sheets.map(sheet => sheet.joined(@blocks, added.sheet_for(sheet.letter), added.blocks))
  @blocks = blocks
}

// The version that has this letter, or else one with no problems.
fn Worksheet.sheet_for(self, letter: Letter) -> Sheet {
  claim result.belongs_to(@blocks)
  claim result.letter == letter and (result.entries.is_empty() or @sheets.has(result))
  claim every it in @sheets {
    if it.letter == letter { result == it }
  }

  @sheets.first_where(it => it.letter == letter) else Sheet(letter)
}

// How many of this file's locked problems aren't locked in `next`, either way round, on the version
// with the same letter. Versions that `next` doesn't have are ignored.
pub fn Worksheet.locks_left_out_of(self, next: Worksheet) -> Size {
  claim (result == 0) == every now in next.sheets {
    every was in @sheets {
      every entry in was.entries {
        if was.letter == now.letter and entry.is_locked {
          any it in now.entries { it.is_locked and it.problem.repeats(entry.problem) }
        }
      }
    }
  }

  next.sheets.sum(sheet => {
    @sheet_for(sheet.letter).entries.count(it => it.is_locked and not sheet.locks(it.problem))
  })
}
