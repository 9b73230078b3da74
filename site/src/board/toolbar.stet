// The bar above the board, and the legend below it.
import icons { Icon }
import ../rules/names
import ../rules/strokes { Overlay }
import ../state/trial
import ../state/workspace

pub view Toolbar() {
  <div class="row toolbar">
    if trial.is_on {
      <span class="muted">"Trying “{names.of_mode(workspace.mode)}”"</span>
    } else {
      <OverlayChoice/>
    }
    <button class="primary end" on.click={if trial.is_on { trial.end() } else { trial.begin() }}>
      if trial.is_on {
        <Icon name={icons.pencil}/> "Back to editing"
      } else {
        <Icon name={icons.play}/> "Try the keys"
      }
    </button>
  </div>
}

view OverlayChoice() {
  <span class="muted wide-only" id="overlay-label">"Wires"</span>
  <div class="segmented" role="group" aria-labelledby="overlay-label">
    for overlay in Overlay.all {
      <button
        class="small"
        aria-pressed={overlay == workspace.overlay}
        on.click={workspace.show_overlay(overlay)}
      >
        {overlay.label}
      </button>
    }
  </div>
}

pub view Legend() {
  <ul class="legend" aria-label="Legend">
    <li><span class="badge-sample">"3"</span>"Fewest keystrokes"</li>
    <li><span class="line guess"></span>"Guessed"</li>
    <li><span class="line by-hand"></span>"Set by hand"</li>
    <li><span class="line backward"></span>"Surprising"</li>
    <li><span class="line passing"></span>"Passes over a control"</li>
  </ul>
}
