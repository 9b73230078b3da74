// What can be done about the open finding.
import icons { Icon }
import widgets/toasts
import ../rules/findings { Finding }
import ../rules/fixes { Fix }
import ../rules/jumps { Jump }
import ../rules/strokes { Overlay }
import ../rules/wording
import ../state/document
import ../state/double_clicks
import ../state/trial
import ../state/workspace

pub view Remedies(finding: Finding) {
  // The search is too slow to repeat at each step of a drag.
  live is_settled = workspace.design == document.design
  live suggestion: Fix? = if @is_settled {
    fixes.suggest(workspace.design, workspace.checkup, finding)
  } else {
    none
  }

  if @suggestion is some(fix) {
    <p class="suggestion">{wording.advice(workspace.named, workspace.wiring, fix)}</p>
  } else if @is_settled {
    <p class="suggestion muted">"No simple fix was found. Select a control to change its wires."</p>
  }

  // Pressing a button here first applies any entry that's waiting in a list, which may change the
  // problem before the button is released. Its `key` then makes it a new button, so the release
  // doesn't fix or accept something that nobody has read.
  <div class="row">
    if @suggestion is some(fix) {
      <button class="small fix" key={fix} on.click={apply(fix)}>
        <Icon name={icons.wrench}/>"Fix it"
      </button>
    }
    if finding.keys(workspace.report) is some(keys) {
      <button class="small" on.click={trial.play(keys)}>
        <Icon name={icons.play}/>"Play the keys"
      </button>
    }
    if finding is :jump(jump) {
      <button class="small" key={jump} on.click={accept(jump)}>"It's intended"</button>
    }
  </div>
}

fn apply(fix: Fix) {
  double_clicks.drop_the_rest()
  (checked, before) = (copy document.design, problem_count())
  trial.end()

  // A fix is only known to be safe for the design that it was checked against.
  is_applied = document.change(design => {
    if design != checked { return false }
    fix.apply(edit design)
    true
  })

  if not is_applied {
    return toasts.show("Another tab has changed the panel, so nothing was rewired.")
  }

  workspace.show_overlay(Overlay.of(fix.key()))
  toasts.show("Rewired. Problems across all modes: {before} → {problem_count()}.", kind: :success)
  Window.focus("findings")
}

fn problem_count() -> Int { workspace.checkups.sum(checkup => checkup.findings.size) }

fn accept(jump: Jump) {
  double_clicks.drop_the_rest()
  wire = jump.as_wire(document.design)
  document.change(design => jumps.mark_intended(edit design, wire))
  Window.focus("findings")
}

// The jumps that were accepted, which can be put back.
pub view Intended() {
  count = workspace.design.intended.size

  if count == 0 { return }

  <p class="intended muted">
    "{count.with_noun("surprise is", "surprises are")} marked as intended. "
    <button class="link" on.click={document.change(design => design.intended.clear())}>
      "Report again"
    </button>
  </p>
}
