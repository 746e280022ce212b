// Worksheets as tests write them. A draft needn't keep the rules, so it can be a damaged file too,
// and a block that it leaves short is dealt the rest when the page opens it.
import json { Json }
import ../arithmetic/typing
import ../paper/pages { Squares }
import ./block { Block }
import ./sheet { Entry }
import ./worksheet { Worksheet }

pub data Draft {
  blocks: List<Block>,
  sheets: List<List<Entry>> = [[]],
  // A sheet that isn't given a letter here is written without one, and takes that of its place.
  letters: List<Text?> = [],
  title: Text = "Arithmetic practice",
  squares: Squares = :small,
  shows_grid: Bool = true,
}

// A block's problems on one sheet, as in `dealt(1, ["9 − 1", "9 − 2"], locked: ["9 − 2"])`.
pub fn dealt(block_id: Int, questions: [Text], locked: [Text] = []) -> List<Entry> {
  questions.map(it => Entry { block_id, problem: typing.parse(it), is_locked: locked.has(it) })
}

data WrittenSheet is Json { letter: Text?, entries: List<Entry> }
data WrittenWorksheet is Json { blocks: List<Block>, sheets: List<WrittenSheet> }

data WrittenFile is Json {
  worksheet: WrittenWorksheet,
  title: Text,
  squares: Squares,
  shows_grid: Bool,
}

fn Draft.written(self) -> WrittenWorksheet {
  sheets = List.filled_by(@sheets.size, at => WrittenSheet {
    letter: if at < @letters.size { @letters[at] } else { none },
    entries: @sheets[at],
  })

  WrittenWorksheet { blocks: @blocks, sheets }
}

// The text that a file or the browser would hold.
pub fn Draft.text(self) -> Text {
  json.encode(WrittenFile {
    worksheet: @written(),
    title: @title,
    squares: @squares,
    shows_grid: @shows_grid,
  })
}

// What's read from it, before anything is dealt, or none if it's damaged.
pub fn Draft.opened(self) -> Worksheet? { json.try_decode<Worksheet>(json.encode(@written())) }
