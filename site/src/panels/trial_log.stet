// The keys of a trial, and where each one took the focus.
import ../state/trial
import ../state/workspace
import ./key_run { KeyRun }

pub view TrialLog() {
  <section>
    <h2>"Your keys"</h2>
    <p class="muted">
      "Tab and the arrows now move the focus in the mockup. Esc gives them back to this page."
    </p>
    <ol class="log" follow={trial.keys.size}>
      for step, state in trial.trail key step {
        <li>
          <span class="cause">
            if step == 0 { "Start " } else { <KeyRun keys={[trial.keys[step - 1]]}/> }
          </span>
          if step > 0 and trial.trail[step - 1] == state {
            <span class="muted">"stays put"</span>
          } else {
            <span>{workspace.control_names[workspace.report.control_at(state)]}</span>
          }
        </li>
      }
    </ol>
  </section>
}
