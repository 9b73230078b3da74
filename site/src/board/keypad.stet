// The bar below the board during a trial: where the focus is, and keys to click.
import ../rules/keys { Key }
import ../state/trial
import ../state/workspace

pub view Keypad() {
  <div class="keypad">
    <p role="status" id="whereabouts">
      if trial.focus is some(state) {
        <Whereabouts state={state}/>
      } else {
        "Nothing can take the focus in this mode."
      }
    </p>
    <div class="row">
      for key in Key.all {
        <button
          class="cap"
          class.last={trial.keys.last() == key}
          aria-label="Press {key.label}"
          on.click={trial.press(key)}
        >
          {key.symbol}
        </button>
      }
      <button class="ghost" on.click={trial.begin()}>"Start again"</button>
    </div>
  </div>
}

view Whereabouts(state: Size) {
  at = workspace.report.control_at(state)
  name = workspace.named.quoted(at)
  pressed = trial.keys.size

  if pressed == 0 {
    "The focus starts on {name}. Press Tab or an arrow, or Esc to stop."
  } else {
    "On {name} after {pressed.with_noun("keystroke", "keystrokes")}. "
    if workspace.report.is_stuck(state) {
      <strong>"Trapped: no key leads back."</strong>
    } else if workspace.report.keystrokes(at) is some(fewest) and fewest < pressed {
      "The fewest is {fewest}."
    }
  }
}
