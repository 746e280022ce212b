import ../editor
import ../paper/pages { Squares }
import ../worksheet/block
import ./segments { Segments }

pub view PageSettings() {
  <section>
    <h2>"The page"</h2>
    <label class="setting">
      <span>"Title"</span>
      <input
        value={editor.doc.title}
        maxlength={block.longest_line}
        on.input={editor.set_title(value)}
      />
    </label>
    <Segments label="Squares">
      for size in Squares.all {
        <button aria-pressed={size == editor.doc.squares} on.click={editor.set_squares(size)}>
          {size.label}
        </button>
      }
    </Segments>
    <label>
      <input
        type="checkbox"
        role="switch"
        checked={editor.doc.shows_grid}
        on.change={editor.set_grid(checked)}
      />
      "Draw the grid lines"
    </label>
  </section>
}
