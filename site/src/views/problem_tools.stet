// The buttons above a problem, which show only on the screen.
import icons { Icon }
import ../editor/commands
import ../editor/showing
import ../paper/pages { Cell }

pub view ProblemTools(cell: Cell) {
  entry = cell.entry

  // No reroll changes this, though one can change the problem's row, page or number. So
  // editor/focus.stet can give the focus back to a button by its id.
  place = "{entry.block_id}-{cell.index}"

  <span class="problem-tools">
    <button
      id="reroll-{place}"
      class="plain"
      aria-label="Reroll problem {cell.number}"
      data-tip="Reroll this problem"
      disabled={entry.is_locked}
      on.click={commands.reroll(:problem(showing.sheet_index, entry.block_id, entry.problem))}
    >
      <Icon name={icons.refresh_cw}/>
    </button>
    <button
      id="lock-{place}"
      class="plain"
      aria-label="Lock problem {cell.number}"
      aria-pressed={entry.is_locked}
      data-tip={if entry.is_locked { "Unlock" } else { "Lock, to keep it through rerolls" }}
      on.click={commands.toggle_lock(entry.problem)}
    >
      <Icon name={if entry.is_locked { icons.lock } else { icons.lock_open }}/>
    </button>
  </span>
}
