// What's drawn over the mockup for the pointer: the selected control's handles, and drags.
import ../rules/bounds { Bounds, Point }
import ../rules/design { Control }
import ../rules/gesture { Gesture }
import ../rules/keys { Key }
import ../state/pointer
import ../state/selection
import ../state/workspace
import ./arcs

pub view Handles() {
  if pointer.drag is some(held) and held.hold is :lasso(_) {
    area = held.area()
    <rect class="lasso" x={area.x} y={area.y} width={area.width} height={area.height}/>
  } else if pointer.drag is some(held) and held.hold is :wire(_, _) {
    <LooseWire held={held}/>
  } else if selection.controls is [control] {
    for key in Key.all { <KeyHandle control={control} wired={key}/> }
    <Corner control={control}/>
  }
}

view Corner(control: Control) {
  <rect
    class="corner"
    x={control.bounds.right() - 5}
    y={control.bounds.bottom() - 5}
    width="11"
    height="11"
    rx="2"
    on.pointerdown={pointer.aim_at(:corner(control.id))}
  />
}

view KeyHandle(control: Control, wired: Key) {
  center = handle_center(control.bounds, wired)
  width = if wired.is_arrow() { 20 } else { 42 }

  <g
    class="handle"
    class.by-hand={workspace.design.hand_wire(control.id, wired) is not none}
    data-key={wired.name}
    aria-hidden="true"
    transform="translate({center.x} {center.y})"
    on.pointerdown={pointer.aim_at(:handle(control.id, wired))}
  >
    <rect x={-width / 2} y="-10" width={width} height="20" rx="6"/>
    <text>{wired.symbol}</text>
  </g>
}

// The top left corner is left for the badge.
fn handle_center(place: Bounds, key: Key) -> Point {
  (middle_x, middle_y) = (place.x + place.width / 2, place.y + place.height / 2)
  (x, y) = match key {
    :tab => (max(place.right() - 10, middle_x + 34), place.y - 15)
    :shift_tab => (min(place.x + 10, middle_x - 34), place.bottom() + 15)
    :left => (place.x - 22, middle_y)
    :right => (place.right() + 18, middle_y)
    :up => (middle_x, place.y - 15)
    :down => (middle_x, place.bottom() + 15)
  }

  Point { x, y }
}

view LooseWire(held: Gesture) {
  arc = arcs.between(held.from, held.to, false)

  <g class="loose-wire">
    if held.wire_target(workspace.design, workspace.mode) is some(target) {
      ring = target.bounds.padded(4)
      <rect x={ring.x} y={ring.y} width={ring.width} height={ring.height} rx="9"/>
    }
    <circle cx={held.from.x} cy={held.from.y} r="10"/>
    <path d={arc.line} fill="none"/>
    <path d={arc.head}/>
  </g>
}
