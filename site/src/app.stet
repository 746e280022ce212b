import ./views/paper { Paper }
import ./worksheet/document

var doc = document.sample()
var is_key = false

view Page() {
  <main>
    <button on.click={@is_key = not @is_key}>"Worked key"</button>
    <div class="preview"><Paper doc={@doc} version={0} is_key={@is_key}/></div>
  </main>
}
