import widgets/dialog
import widgets/toasts
import widgets/tooltips
import ./views/block_list { BlockList }
import ./views/desk { Desk }
import ./views/page_settings { PageSettings }
import ./views/palette { Palette }
import ./views/printing { PrintButton, Printout }

view Page() {
  <div class="app">
    <header class="top-bar"><h1>"Arithmetic Worksheet Builder"</h1><PrintButton/></header>
    <aside class="sidebar" aria-label="Blocks and settings">
      <Palette/>
      <BlockList/>
      <PageSettings/>
    </aside>
    <Desk/>
    <dialog.ConfirmDialog/>
    <toasts.ToastList/>
    <tooltips.Tooltips/>
  </div>
  <Printout/>
}
