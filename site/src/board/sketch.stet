// How each kind of control looks in the mockup. Each is drawn from its own top left corner.
import ../rules/design { Control }
import ../rules/names { shortened }

pub view Sketch(control: Control, is_chosen: Bool) {
  (width, height) = (control.bounds.width, control.bounds.height)
  middle = height / 2
  label = names.caption(control)

  match control.kind {
    :button => {
      <rect class="raised" width={width} height={height} rx="6"/>
      <text class="centered" x={width / 2} y={middle}>{shortened(label, width - 8)}</text>
    }
    :tab => {
      <path class="raised" d="M0 {height} V8 Q0 0 8 0 H{width - 8} Q{width} 0 {width} 8 V{height}"/>
      <text class="centered" x={width / 2} y={middle}>{shortened(label, width - 8)}</text>
    }
    :checkbox => {
      <rect class="sunken" x="12" y={middle - 8} width="16" height="16" rx="4"/>
      <path class="mark" d="M16 {middle} l3 3 l5 -6"/>
      <text x="36" y={middle}>{shortened(label, width - 36)}</text>
    }
    :radio => {
      <circle class="sunken" cx="20" cy={middle} r="8"/>
      <text x="36" y={middle}>{shortened(label, width - 36)}</text>
    }
    :field => {
      <rect class="sunken" width={width} height={height} rx="4"/>
      <text class="hint" x="14" y={min(middle, 16)}>{shortened(label, width - 18)}</text>
    }
    :dropdown => {
      <rect class="raised" width={width} height={height} rx="6"/>
      <text x="14" y={middle}>{shortened(label, width - 38)}</text>
      <path class="mark" d="M{width - 20} {middle - 2} l4 4 l4 -4"/>
    }
    :slider => {
      <text x="14" y={middle}>{shortened(label, width / 2 - 14)}</text>
      <path class="track" d="M{width / 2 + 4} {middle} H{width - 4}"/>
      <circle class="sunken" cx={width * 3 / 4} cy={middle} r="7"/>
    }
    :list => {
      <rect class="sunken" width={width} height={height} rx="4"/>
      <text x="14" y={min(middle, 18)}>{shortened(label, width - 18)}</text>
      for row in 0..(height - 32) / 20 {
        <path class="track" d="M16 {44 + row * 20} h{(width - 32) * (5 - row % 3) / 6}"/>
      }
    }
  }
  if is_chosen and control.kind == :radio {
    <circle class="dot" cx="20" cy={middle} r="4.5"/>
  } else if is_chosen {
    // The frame ties the dot to its control, which may have no edge of its own.
    <rect class="mark" width={width} height={height} rx="6"/>
    <circle class="dot" cx={width - 8} cy="7" r="3.5"/>
  }
}
