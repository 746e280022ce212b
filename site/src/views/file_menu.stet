// The browser keeps one worksheet. Files are for keeping more, and for passing one to a colleague.
import browser
import json
import widgets/menus
import widgets/toasts
import ../editor/commands
import ../editor/current
import ../worksheet/document { Document }
import ../worksheet/messages

pub view FileMenu() {
  <menus.Menu class="ghost">
    view label() { "File" }
    <menus.MenuItem on.click={commands.start_afresh()}>"New worksheet"</menus.MenuItem>
    <menus.MenuItem on.click={Window.click_match("#file-chooser", 0)}>
      "Open a file…"
    </menus.MenuItem>
    <menus.MenuItem on.click={Window.click_match("#blocks-chooser", 0)}>
      "Add blocks from a file…"
    </menus.MenuItem>
    <menus.MenuItem on.click={save_file()}>"Save as a file"</menus.MenuItem>
  </menus.Menu>
  <Chooser id="file-chooser" label="Worksheet file" on.read={commands.open(value)}/>
  <Chooser
    id="blocks-chooser"
    label="File of blocks to add"
    on.read={commands.add_blocks_of(value.worksheet)}
  />
}

fn save_file() {
  name = if current.doc.title.is_blank() { "Worksheet" } else { current.doc.title.trim() }
  Files.download(File([json.encode(current.doc)], "{name}.json"))
}

// A hidden field that reads the worksheet in a file, or says that it can't.
view Chooser(id: HtmlName, label: Str, on.read: Document) {
  var files_read = 0

  action read_file(file: File) {
    queue if running

    text = await Files.read_text(file)
    @files_read += 1
    if text is some(contents) and json.try_decode<Document>(contents) is some(found) {
      await on.read(found)
    } else {
      toasts.show(messages.damaged_file, kind: :error)
    }
  }

  // A new key replaces the field, so that the same file can be chosen again.
  <input
    id={id}
    class="sr-only"
    type="file"
    accept=".json"
    tabindex="-1"
    aria-label={label}
    key={@files_read}
    on.change={for file in event.files { read_file(file) }}
  />
}
