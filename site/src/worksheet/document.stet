// All that a teacher makes: a worksheet, and how it's set on the page.
import json { Json }
import ../paper/pages { Squares }
import ./block { Line }
import ./presets { Kind }
import ./worksheet { Worksheet }

pub data Document is Json {
  worksheet: Worksheet,
  title: Line = "Arithmetic practice",
  squares: Squares = :small,
  shows_grid: Bool = true,
}

// What a first visit shows. Its seed is fixed, so a key that's printed later still matches.
pub fn sample() -> Document {
  claim result.worksheet.is_filled()

  var made = Worksheet()
  for seed, kind in Kind.all { _ = made.add_block(kind.recipe(), kind.count, seed) }
  made.add_version(Kind.all.size)
  Document { worksheet: made }
}

// Reads what the browser saved, and deals any problems that it lacks, as it may once a surplus has
// gone. The seed is fixed, so every tab gets the same ones.
pub fn from_saved(text: Str) -> Document? {
  claim if result is some(it) { it.worksheet.is_filled() }
  spec decoded = json.try_decode<Document>(text)
  claim (result is none) == (decoded is none)

  // It changes nothing that was read.
  claim if decoded is some(was) and result is some(now) {
    now == Document { ..was, worksheet: now.worksheet }
      and now.worksheet.blocks == was.worksheet.blocks
      and now.worksheet.keeps_letters(was.worksheet.sheets)
      and every at, sheet in was.worksheet.sheets { now.worksheet.sheets[at].extends(sheet) }
  }

  var found = try json.try_decode<Document>(text)
  if found.worksheet.has_short_block() { found.worksheet.top_up(0) }
  found
}
