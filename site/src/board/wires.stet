// The wires, drawn over the mockup.
import ../rules/strokes { Stroke }
import ../state/selection
import ../state/trial
import ../state/workspace
import ./arcs { Arc }

pub view Wires() {
  live shown = if trial.is_on {
    strokes.along_trail(
      workspace.design, workspace.checkup, workspace.page, trial.trail, trial.keys,
    )
  } else {
    strokes.strokes(workspace.design, workspace.checkup, workspace.page, workspace.overlay)
  }

  for stroke in @shown key (stroke.from, stroke.key) { <WireLine stroke={stroke}/> }
}

view WireLine(stroke: Stroke) {
  from = workspace.design.controls[stroke.from]
  to = workspace.design.controls[stroke.to]
  (start, end) = (from.bounds.corner(), to.bounds.corner())
  goes_up = (end.y, end.x) < (start.y, start.x)
  swings_wide = not stroke.key.is_arrow() and goes_up == (stroke.key == :tab)

  <g
    class="wire"
    class.in-background={
      not trial.is_on and selection.only is some(at) and at != stroke.from and at != stroke.to
    }
    class.passing={stroke.passes_over and from.id != to.id}
    class.long={selection.only is none and (end.x - start.x).abs() + (end.y - start.y).abs() > 280}
    data-tone={stroke.tone.name}
    data-wire="{from.id} {stroke.key.name} {to.id}"
  >
    <Arrow
      arc={
        if from.id == to.id { arcs.dead_end(start) } else { arcs.between(start, end, swings_wide) }
      }
    />
  </g>
}

view Arrow(arc: Arc) {
  <path class="line" d={arc.line}/>
  <path class="head" d={arc.head}/>
}
