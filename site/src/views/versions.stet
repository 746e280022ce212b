// A tab for each version, with buttons to add and remove one.
import icons { Icon }
import widgets/tabs
import ../editor
import ../worksheet/wording
import ../worksheet/worksheet

pub view Versions() {
  count = editor.doc.worksheet.sheets.size
  removal = "Remove {wording.version_name(editor.version)}"

  <div class="versions">
    <span class="muted">"Version"</span>
    <tabs.Tabs
      id="versions"
      aria-label="Versions"
      items={List.filled_by(count, at => at)}
      selected={editor.version}
      on.select={editor.show_version(value)}
    >
      view label(at) { {wording.version_letter(at)} }
    </tabs.Tabs>
    <button
      class="ghost icon small"
      aria-label="Add a version"
      data-tip="Add a version, with the same blocks and other problems"
      disabled={count == worksheet.most_versions}
      on.click={editor.add_version()}
    >
      <Icon name={icons.plus}/>
    </button>
    <button
      class="ghost icon small"
      aria-label={removal}
      data-tip={removal}
      disabled={count == 1}
      on.click={editor.remove_version()}
    >
      <Icon name={icons.minus}/>
    </button>
  </div>
}
