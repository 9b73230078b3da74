// A badge at each control's corner, with the fewest keystrokes that reach it.
import ../state/workspace

pub view Counts() {
  report = workspace.report

  for at, control in workspace.design.controls {
    if not report.map.can_focus[at] { continue }
    <g
      class="count"
      id="count-{control.id}"
      class.start={report.start == at}
      class.trapped={report.is_trapped(at)}
      class.cut-off={report.keystrokes(at) is none}
      transform="translate({control.bounds.x} {control.bounds.y})"
    >
      <circle r="11"/>
      <text>
        if report.keystrokes(at) is some(count) { "{count}" } else { "∞" }
      </text>
    </g>
  }
}
