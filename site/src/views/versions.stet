// A tab for each version, with buttons to add and remove one.
import icons { Icon }
import widgets/tabs
import ../editor/commands
import ../editor/current
import ../editor/showing
import ../worksheet/wording
import ../worksheet/worksheet

pub view Versions() {
  sheets = current.doc.worksheet.sheets
  shown_letter = sheets[showing.sheet_index].letter
  removal = "Remove {wording.version_name(shown_letter)}"

  <div class="versions">
    <span class="muted">"Version"</span>
    <tabs.Tabs
      id="versions"
      aria-label="Versions"
      items={sheets.map(it => it.letter)}
      selected={shown_letter}
      on.select={showing.show_letter(value)}
    >
      view label(letter) { {letter.label} }
    </tabs.Tabs>
    <button
      class="ghost icon small"
      aria-label="Add a version"
      data-tip="Add a version, with the same blocks and other problems"
      disabled={sheets.size == worksheet.most_versions}
      on.click={commands.add_version()}
    >
      <Icon name={icons.plus}/>
    </button>
    <button
      class="ghost icon small"
      aria-label={removal}
      data-tip={removal}
      disabled={sheets.size == 1}
      on.click={commands.remove_version()}
    >
      <Icon name={icons.minus}/>
    </button>
  </div>
}
