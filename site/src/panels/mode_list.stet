// The modes, each with a summary of what's wrong in it.
import icons { Icon }
import ../rules/findings { Checkup }
import ../rules/names
import ../state/selection
import ../state/trial
import ../state/workspace

pub view ModeList() {
  <section>
    <header>
      <h2>"Modes"</h2>
      <button class="small" on.click={add_mode()}><Icon name={icons.plus}/>"New mode"</button>
    </header>
    <ul class="modes">
      for checkup in workspace.checkups key checkup.mode.id { <ModeRow checkup={checkup}/> }
    </ul>
  </section>
}

// The mode's own settings only show while nothing else does.
fn add_mode() {
  trial.end()
  selection.select([])
  workspace.add_mode()
  Window.focus("mode-name")
}

view ModeRow(checkup: Checkup) {
  tally = checkup.tally()

  <li>
    <button
      class="plain"
      aria-pressed={checkup.mode.id == workspace.mode.id}
      on.click={workspace.show_mode(checkup.mode.id)}
    >
      <span class="name">{names.of_mode(checkup.mode)}</span>
      <Mark
        kind="trap"
        icon={icons.lock}
        count={tally.traps}
        words={tally.traps.with_noun("trap", "traps")}
      />
      <Mark
        kind="unreachable"
        icon={icons.unplug}
        count={tally.unreachable}
        words="{tally.unreachable} unreachable"
      />
      <Mark
        kind="skipped"
        icon={icons.redo_dot}
        count={tally.skipped}
        words="{tally.skipped} skipped"
      />
      <Mark
        kind="jump"
        icon={icons.undo_2}
        count={tally.jumps}
        words={tally.jumps.with_noun("jump", "jumps")}
      />
      <Mark
        kind="jump"
        icon={icons.ban}
        count={tally.dead_ends}
        words={tally.dead_ends.with_noun("dead end", "dead ends")}
      />
      if checkup.report.start is none {
        <span class="mark" data-kind="jump">"no focus"</span>
      } else if checkup.findings.is_empty() {
        <span class="mark" data-kind="clear" role="img" aria-label="clear">
          <Icon name={icons.check}/>
        </span>
      }
    </button>
  </li>
}

view Mark(kind: Str, icon: icons.Drawing, count: Int, words: Str) {
  if count > 0 {
    <span class="mark" data-kind={kind} role="img" aria-label={words} title={words}>
      <Icon name={icon}/>"{count}"
    </span>
  }
}
