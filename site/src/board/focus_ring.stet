// The ring that glides from control to control during a trial.
import ../state/trial
import ../state/workspace

pub view FocusRing() {
  state = trial.focus else return
  control = workspace.design.controls[workspace.report.control_at(state)]
  ring = control.bounds.padded(4)

  <rect
    class="focus-ring"
    class.trapped={workspace.report.is_stuck(state)}
    data-on={control.id}
    x={ring.x}
    y={ring.y}
    width={ring.width}
    height={ring.height}
    rx="9"
  />
}
