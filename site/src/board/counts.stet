// A badge at each control's corner, with the fewest keystrokes that reach it.
import ../rules/status { status_of }
import ../state/workspace

// The positions of the controls that have one.
live badged = workspace.design.positions_where(
  control => control.is_on(workspace.page) and status_of(control, workspace.mode) == :enabled
)

pub live centers = @badged.map(at => workspace.design.controls[at].bounds.corner())

pub view Counts() {
  report = workspace.report

  for at in @badged key workspace.design.controls[at].id {
    control = workspace.design.controls[at]
    <g
      class="count"
      id="count-{control.id}"
      class.start={report.first_focus()?.at == at}
      class.trapped={report.is_trapped(at)}
      class.cut-off={report.keystrokes(at) is none}
      transform="translate({control.bounds.x} {control.bounds.y})"
    >
      <circle r="11"/>
      <text>
        if report.keystrokes(at) is some(count) { "{count}" } else { "∞" }
      </text>
    </g>
  }
}
