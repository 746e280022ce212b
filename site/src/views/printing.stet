// What goes to the printer, and the button that sends it.
import icons { Icon }
import widgets/menus
import ../editor/current
import ../editor/notices
import ../paper/pages
import ./paper { Paper }

var prints_sheets = true
var prints_keys = true

// This is always drawn, though only paper shows it, so the browser's own Print works too. The keys
// come last, so that none is handed out by mistake.
pub view Printout() {
  sheet_count = current.doc.worksheet.sheets.size

  <div class="printout">
    if @prints_sheets {
      for sheet_index in 0..sheet_count {
        <Paper doc={current.doc} sheet_index={sheet_index} is_key={false}/>
      }
    }
    if @prints_keys {
      for sheet_index in 0..sheet_count {
        <Paper doc={current.doc} sheet_index={sheet_index} is_key/>
      }
    }
  </div>
}

pub view PrintButton() {
  <menus.Popover
    class="primary"
    popup_label="Printing"
    disabled={current.doc.worksheet.blocks.is_empty()}
  >
    view label() { <Icon name={icons.printer}/>"Print" }
    <PrintOptions/>
  </menus.Popover>
}

view PrintOptions() {
  live made = current.doc.worksheet
  live in_a_set = @made.sheets.sum(it => pages.lay_out(@made.blocks, it, current.doc.squares).size)
  live total = @in_a_set * [@prints_sheets, @prints_keys].count(is_wanted => is_wanted)

  fn print() {
    menus.close_popover()
    Window.print()
  }

  <div class="stack">
    <strong>"{@made.sheets.size.with_noun("version", "versions")}, for A4 or Letter"</strong>
    <label>
      <input type="checkbox" checked={edit @prints_sheets} disabled={not @prints_keys}/>
      "Pupils’ sheets"
    </label>
    <label>
      <input type="checkbox" checked={edit @prints_keys} disabled={not @prints_sheets}/>
      "Worked keys"
    </label>
    if @made.has_short_block() {
      <p class="alert warning">"A block has fewer problems than you asked for."</p>
    }
    if notices.has_sharing { <p class="alert warning">"Some versions share problems."</p> }
    <button class="primary" on.click={print()}>"Print {@total.with_noun("page", "pages")}"</button>
  </div>
}
