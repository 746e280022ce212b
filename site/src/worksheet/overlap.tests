import ../paper/pages { Cell }
import ./fixtures { Pick, small_recipes }

type Few = Int where 1 <= it <= 5

// This is the same either way round.
fn words_of(cell: Cell) -> Text {
  cell.entry.problem.question().words().list().sorted().join(" ")
}

test "what a block shares is what a teacher would find by comparing the printed sheets" (
  asked: [(Pick, Few, Bool); 3],
  versions: Few,
  seed: u32,
) {
  var made = Worksheet()
  for at, (pick, count, has_example) in asked {
    _ = made.add_block(small_recipes[pick], count, seed)
    made.update_block(Block { ..made.blocks[at], has_example }, seed)
  }

  for added in 1..versions { made.add_version(seed + added) }

  var printed = List<(Int, Cell, Text)>()
  for sheet_index, it in made.sheets {
    for row in pages.lay_out(made.blocks, it, :small).flat_map(page => page) {
      for cell in row.cells { printed.push((sheet_index, cell, words_of(cell))) }
    }
  }

  found = by_block(made)
  for it in made.blocks {
    var shared = Set<Text>(), is_given_away = false
    for (sheet_index, cell, words) in printed {
      for (other_index, twin, twin_words) in printed {
        if cell.entry.block_id != it.id or other_index == sheet_index or words != twin_words {
          continue
        }

        shared.add(words)
        if cell.is_example and not twin.is_example { is_given_away = true }
      }
    }

    expect found.has(it.id) == (shared.size > 0)
    told = found.get(it.id) else continue
    expect (told.problems.size, told.gives_answer_away) == (shared.size, is_given_away)
  }
}
