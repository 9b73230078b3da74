// What's drawn over the mockup for the pointer: the selected control's handles, and drags.
import ../rules/bounds { Point }
import ../rules/design { Control }
import ../rules/frames
import ../rules/gesture { Gesture }
import ../rules/hand_wires
import ../rules/handle_places
import ../rules/keys { Key }
import ../state/pointer
import ../state/selection
import ../state/workspace
import ./arcs
import ./counts

pub view Handles() {
  if pointer.drag is some(held) and held.hold is :lasso(_) {
    area = held.area()
    <rect class="lasso" x={area.x} y={area.y} width={area.width} height={area.height}/>
  } else if pointer.drag is some(held) and held.hold is :wire(_, _) {
    <LooseWire held={held}/>
  } else if selection.controls is [control] {
    panel = frames.panel_frame(workspace.design)
    centers = handle_places.centers(control.bounds, counts.centers, panel)
    for key in Key.all {
      <KeyHandle control={control} wired={key} center={centers[Int(key)]}/>
    }
    <Corner control={control}/>
  }
}

view Corner(control: Control) {
  corner = handle_places.corner_of(control.bounds)

  <rect
    class="corner"
    x={corner.x}
    y={corner.y}
    width={corner.width}
    height={corner.height}
    rx="2"
    on.pointerdown={pointer.aim_at(:corner(control.id))}
  />
}

view KeyHandle(control: Control, wired: Key, center: Point) {
  width = handle_places.width_of(wired)
  is_by_hand = hand_wires.target_on(workspace.design, workspace.page, control.id, wired) is not none

  <g
    class="handle"
    class.by-hand={is_by_hand}
    data-key={wired.name}
    aria-hidden="true"
    transform="translate({center.x} {center.y})"
    on.pointerdown={pointer.aim_at(:handle(control.id, wired))}
  >
    <rect x={-width / 2} y="-10" width={width} height="20" rx="6"/>
    <text>{wired.symbol}</text>
  </g>
}

view LooseWire(held: Gesture) {
  arc = arcs.between(held.from, held.to, false)

  <g class="loose-wire">
    if held.wire_target(workspace.on_show, workspace.mode) is some(target) {
      ring = target.bounds.padded(4)
      <rect x={ring.x} y={ring.y} width={ring.width} height={ring.height} rx="9"/>
    }
    <circle cx={held.from.x} cy={held.from.y} r="10"/>
    <path d={arc.line} fill="none"/>
    <path d={arc.head}/>
  </g>
}
