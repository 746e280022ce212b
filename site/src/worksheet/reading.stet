// Reading a worksheet that a file or the browser holds, and the form that it's written in.
part of worksheet

// A worksheet as a file or the browser holds it, where a block may have too many problems.
type Saved { blocks: List<Block>, sheets: List<SavedSheet> }
  claim @blocks.size <= most_blocks and 1 <= @sheets.size <= most_versions
  // allow(slow-guard): there are at most 12 blocks.
  claim every later in 0..@blocks.size {
    every earlier in 0..later { @blocks[earlier].id != @blocks[later].id }
  }

pub Saved is Json

pub Worksheet is StandIn {
  fn stand_in(self) -> Saved {
    sheets = @sheets.map(it => SavedSheet { letter: it.letter, entries: it.entries })
    Saved { blocks: @blocks, sheets }
  }

  fn from_stand_in(take saved: Saved) -> Worksheet? { saved.opened() }
}

// Checks each sheet, and drops each block's surplus. Nobody can be asked about a typed or a locked
// problem here, so a block's count goes up to keep those.
fn Saved.opened(self) -> Worksheet? {
  claim (result is not none) == @is_sound()

  // A worksheet that has no surplus is read as it is.
  claim if result is some(now) and not @has_surplus() {
    now.blocks == @blocks and every at, was in @sheets {
      any it in now.sheets { it.letter == was.letter_at(at) and it.entries == was.entries }
    }
  }

  // A file that opens has all of its typed problems, in their blocks and in order.
  claim if result is some(now) {
    now.blocks.size == @blocks.size and every at, was in @blocks {
      now.blocks[at] == Block { ..was, count: now.blocks[at].count }
    }
  }

  // A file that opens has every one of its locked problems, under the same letter.
  claim if result is some(now) {
    now.sheets.size == @sheets.size and every at, was in @sheets {
      any it in now.sheets {
        it.letter == was.letter_at(at) and every entry in was.entries {
          if entry.is_locked { it.entries.has(entry) }
        }
      }
    }
  }

  sheets = try @checked_sheets()
  blocks = @blocks.map(it => Block { ..it, count: count_for(it, sheets) })
  trimmed = sheets.map(sheet => sheet.with_all_blocks_trimmed(blocks))
  prove block.have_own_ids(blocks)
  prove every at, it in blocks { it.typed == @blocks[at].typed }
  prove every it: Problem {
    if is_typed(blocks, it) { is_typed(@blocks, it) }
  }

  prove every it in trimmed { it.avoids_typed(blocks) }
  prove every was in sheets { was.follows(blocks) }
  prove every was in sheets {
    every it in blocks { was.locked_for(it) <= it.to_deal() }
  }

  prove every at, was in sheets {
    every entry in was.entries {
      if entry.is_locked { trimmed[at].entries.has(entry) }
    }
  }

  Worksheet { blocks, sheets: trimmed }
}

// The sheets in the order of their letters, or none if the worksheet is damaged.
fn Saved.checked_sheets(self) -> List<Sheet>? {
  claim (result is not none) == @is_sound()
  claim if result is some(found) {
    found.size == @sheets.size and every at, was in @sheets {
      any it in found { it.letter == was.letter_at(at) and it.entries == was.entries }
    }
  }

  claim if result is some(found) {
    every it in found {
      any was in @sheets { it.entries == was.entries }
    }
  }

  claim if result is some(found) { are_in_order(found) }

  var sheets = List<Sheet>()
  for at, sheet in @sheets {
    invariant sheets.size == at and every done, it in sheets {
      it.letter == @sheets[done].letter_at(done) and it.entries == @sheets[done].entries
    }

    invariant every later in 0..at {
      every earlier in 0..later { sheets[earlier].letter != sheets[later].letter }
    }

    next = try sheet.checked(at, @blocks)
    if sheets.any(it => it.letter == next.letter) { return none }
    sheets.push(next)
  }

  // The sheets' checks have shown that there are few enough to compare in pairs.
  if not block.check_typed(@blocks) { return none }
  sheets.sorted_by(it => Int(it.letter))
}

spec fn Saved.is_sound(self) -> Bool {
  are_typed_soundly(@blocks) and every later, sheet in @sheets {
    sheet.is_sound(@blocks) and every earlier in 0..later {
      @sheets[earlier].letter_at(earlier) != sheet.letter_at(later)
    }
  }
}

spec fn Saved.has_surplus(self) -> Bool {
  any sheet in @sheets {
    any it in @blocks {
      sheet.entries.count(entry => entry.block_id == it.id) + it.typed.size > it.count
    }
  }
}
