// Checking one sheet of a worksheet that's being read.
part of sheet

// A sheet as a file or the browser holds it, which may break any rule.
pub data SavedSheet is Json { letter: Letter? = none, entries: List<Entry> }

// Earlier builds saved no letters, and named each sheet by its place.
pub fn SavedSheet.letter_at(self, sheet_index: Int) -> Letter {
  proved require 0 <= sheet_index < Letter.all.size

  @letter else Letter.all[sheet_index]
}

// Whether no block has over 30 problems, each problem has its block's traits, and none repeats.
pub spec fn SavedSheet.is_sound(self, blocks: [Block]) -> Bool {
  (every block in blocks {
    @entries.count(entry => entry.block_id == block.id) + block.typed.size <= most_problems
  })
    and (every entry in @entries {
      not is_typed(blocks, entry.problem) and any block in blocks { entry.suits(block) }
    })
    and every later in 0..@entries.size {
      every earlier in 0..later {
        not @entries[earlier].problem.repeats(@entries[later].problem)
      }
    }
}

pub fn SavedSheet.checked(self, sheet_index: Int, blocks: [Block]) -> Sheet? {
  proved require 0 <= sheet_index < Letter.all.size
  claim (result is not none) == @is_sound(blocks)
  claim if result is some(it) {
    it.letter == @letter_at(sheet_index) and it.entries == @entries
  }

  for block in blocks {
    dealt = @entries.count(entry => entry.block_id == block.id)
    if dealt + block.typed.size > most_problems { return none }
  }

  // However long the file is, at most 30 problems a block get as far as being compared in pairs.
  var found = Sheet(@letter_at(sheet_index))
  for entry in @entries {
    if not blocks.any(block => entry.suits(block)) { return none }
    if is_typed(blocks, entry.problem) { return none }
    if found.entries.any(earlier => earlier.problem.repeats(entry.problem)) { return none }
    found.entries.push(entry)
  }

  found
}
