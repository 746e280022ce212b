// One version of the worksheet, or its key, as pages of paper.
import ../paper/pages { Row }
import ../worksheet/document { Document }
import ../worksheet/wording
import ./figure { Figure }
import ./landing
import ./problem_tools { ProblemTools }

pub view Paper(doc: Document, sheet_index: Int, is_key: Bool, has_tools: Bool = false) {
  sheet = doc.worksheet.sheets.get(sheet_index) else return
  laid_out = pages.lay_out(doc.worksheet.blocks, sheet, doc.squares)
  name = wording.version_name(sheet.letter)

  for at, rows in laid_out key at {
    <article class="page" style.--across={doc.squares.across}>
      <Heading title={doc.title} name={name} is_key={is_key}/>
      <div class="body">
        if has_tools and doc.worksheet.blocks.is_empty() {
          <p class="invitation">"Add a block, and its problems will appear here."</p>
        }
        for row in rows key (row.block.id, row.index) {
          <ProblemRow row={row} is_key={is_key} shows_grid={doc.shows_grid} has_tools={has_tools}/>
        }
      </div>
      <p class="page-number">"{name}, page {at + 1} of {laid_out.size}"</p>
    </article>
  }
}

view Heading(title: Str, name: Str, is_key: Bool) {
  <div class="masthead">
    <h2 class.long={title.char_count() > 34}>{title}</h2>
    <span class="version">{name}</span>
    if is_key {
      <p class="key-label">"Answer key"</p>
    } else {
      <p class="blanks"><span>"Name"</span><span>"Date"</span></p>
    }
  </div>
}

view ProblemRow(row: Row, is_key: Bool, shows_grid: Bool, has_tools: Bool) {
  <div class="problem-row" style.--height={row.height} style.--width={row.room.width()}>
    if row.index == 0 {
      <div
        id={if has_tools { "heading-{row.block.id}" } else { none }}
        class="instruction"
        class.landing={has_tools and landing.spot == :before(row.block.id)}
        style.--height={pages.heading_height}
      >
        <h3>{wording.instruction(row.block)}</h3>
        if is_key {
          <small>{wording.summary(row.block.recipe)}</small>
        } else if row.block.has_example {
          <small>"The first one is done for you."</small>
        }
      </div>
    }
    for at, cell in row.cells key at {
      is_typed = cell.index < row.block.typed.size
      <div
        class="cell"
        class.locked={has_tools and cell.entry.is_locked}
        class.typed={has_tools and is_typed}
        style.--left={cell.left}
      >
        <div class="caption">
          <span class="problem-number">"{cell.number}."</span>
          if has_tools and is_typed {
            <span class="typed-mark" data-tip="You typed this, so it’s on every version">
              "typed"
            </span>
          } else if has_tools {
            <ProblemTools cell={cell}/>
          }
        </div>
        <Figure
          room={row.room}
          written={cell.shown(is_key)}
          shows_grid={shows_grid}
          label={cell.entry.problem.question()}
        />
      </div>
    }
  </div>
}
