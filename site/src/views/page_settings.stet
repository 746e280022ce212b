import ../editor/commands
import ../editor/current
import ../paper/pages { Squares }
import ../worksheet/block
import ./segments { Segments }

pub view PageSettings() {
  <section>
    <h2>"The page"</h2>
    <label class="setting">
      <span>"Title"</span>
      <input
        value={current.doc.title}
        maxlength={block.longest_line}
        on.input={commands.set_title(value)}
      />
    </label>
    <Segments label="Squares">
      for size in Squares.all {
        <button aria-pressed={size == current.doc.squares} on.click={commands.set_squares(size)}>
          {size.label}
        </button>
      }
    </Segments>
    <label>
      <input
        type="checkbox"
        role="switch"
        checked={current.doc.shows_grid}
        on.change={commands.set_grid(checked)}
      />
      "Draw the grid lines"
    </label>
  </section>
}
