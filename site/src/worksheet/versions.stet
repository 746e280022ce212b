// Adding and removing versions, each of which keeps its letter.
part of worksheet

// Whether it has the same versions as `earlier`, whatever their problems.
pub spec fn Worksheet.keeps_letters(self, earlier: [Sheet]) -> Bool {
  @sheets.size == earlier.size and every at, was in earlier { @sheets[at].letter == was.letter }
}

// The letter that a new version would take.
pub fn Worksheet.free_letter(self) -> Letter? {
  claim (result is none) == (@sheets.size == most_versions)
  claim if result is some(free) {
    (every it in @sheets { it.letter != free }) and every other: Letter {
      if other.is_before(free) {
        any it in @sheets { it.letter == other }
      }
    }
  }

  Letter.all.first_where(letter => not @sheets.any(it => it.letter == letter))
}

// The index of the sheet that has this letter, or else the next letter, or else the last.
pub fn Worksheet.sheet_index_near(self, letter: Letter) -> Int {
  claim 0 <= result < @sheets.size
  claim every it in @sheets[..result] { it.letter.is_before(letter) }
  claim result == @sheets.size - 1 or not @sheets[result].letter.is_before(letter)

  @sheets.find_where(it => not it.letter.is_before(letter)) else (@sheets.size - 1)
}

pub fn Worksheet.add_version(edit self, seed: Int) {
  claim @has_dealt_fairly(old @sheets)
  claim if old @is_filled() { @is_filled() }
  claim @blocks == old @blocks and @sheets.size == min(old @sheets.size + 1, most_versions)
  claim if old @free_letter() is some(free) {
    any it in @sheets { it.letter == free }
  }

  claim every was in old @sheets {
    any it in @sheets { it.letter == was.letter and it.extends(was) }
  }

  // The other versions keep their letters, problems and locks, and gain none.
  claim if old @is_filled() {
    every was in old @sheets { @sheets.has(was) }
  }

  letter = @free_letter() else return

  // Every earlier letter is taken, so its place in the alphabet is its place among the versions.
  @sheets.insert(Int(letter), Sheet(letter))
  @top_up(seed)
}

pub fn Worksheet.remove_version(edit self, sheet_index: Int) {
  claim if old @is_filled() { @is_filled() }
  claim @blocks == old @blocks
  claim if old @sheets.size > 1 {
    @sheets == (old @sheets)[..sheet_index] + (old @sheets)[sheet_index + 1..]
  } else {
    @sheets == old @sheets
  }

  if @sheets.size > 1 { _ = @sheets.remove(sheet_index) }
}
