// What's drawn over the mockup for the pointer: the selected control's handles, and drags.
import ../rules/bounds { Bounds, Point }
import ../rules/clearing
import ../rules/design { Control }
import ../rules/frames
import ../rules/gesture { Gesture }
import ../rules/hand_wires
import ../rules/keys { Key }
import ../state/pointer
import ../state/selection
import ../state/workspace
import ./arcs
import ./counts

pub view Handles() {
  if pointer.drag is some(held) and held.hold is :lasso(_) {
    area = held.area()
    <rect class="lasso" x={area.x} y={area.y} width={area.width} height={area.height}/>
  } else if pointer.drag is some(held) and held.hold is :wire(_, _) {
    <LooseWire held={held}/>
  } else if selection.controls is [control] {
    centers = handle_centers(control.bounds, counts.centers, frames.panel_frame(workspace.design))
    for key in Key.all {
      <KeyHandle control={control} wired={key} center={centers[Int(key)]}/>
    }
    <Corner control={control}/>
  }
}

view Corner(control: Control) {
  corner = corner_of(control.bounds)

  <rect
    class="corner"
    x={corner.x}
    y={corner.y}
    width={corner.width}
    height={corner.height}
    rx="2"
    on.pointerdown={pointer.aim_at(:corner(control.id))}
  />
}

fn corner_of(place: Bounds) -> Bounds {
  Bounds { x: place.right() - 5, y: place.bottom() - 5, width: 11, height: 11 }
}

view KeyHandle(control: Control, wired: Key, center: Point) {
  width = handle_width(wired)
  is_by_hand = hand_wires.target_on(workspace.design, workspace.page, control.id, wired) is not none

  <g
    class="handle"
    class.by-hand={is_by_hand}
    data-key={wired.name}
    aria-hidden="true"
    transform="translate({center.x} {center.y})"
    on.pointerdown={pointer.aim_at(:handle(control.id, wired))}
  >
    <rect x={-width / 2} y="-10" width={width} height="20" rx="6"/>
    <text>{wired.symbol}</text>
  </g>
}

fn handle_width(key: Key) -> Int {
  if key.is_arrow() { 20 } else { 42 }
}

// Where each key's handle goes. Tab and Right give way to a neighbor's badge, as little as they
// can without covering the control or its other handles.
fn handle_centers(place: Bounds, badges: [Point], panel: Bounds) -> List<Point> {
  var centers = Key.all.map(key => handle_center(place, key, badges))
  for key in [Key.tab, :right] {
    wanted = room_for(key, centers[Int(key)])
    others =
      Key.all.filter(other => other != key).map(other => room_for(other, centers[Int(other)]))
    taken = badges.map(center => around(center, 24, 24)) + others + [place, corner_of(place)]

    // At the panel's edge a handle already lies outside it.
    area = bounds.around([panel, wanted]) else panic("it has two")
    found =
      clearing.nearest(wanted, taken, area) else panic("no badge reaches far into the title bar")
    centers[Int(key)] = Point { x: found.x + found.width / 2, y: found.y + found.height / 2 }
  }

  centers
}

// A handle, with a margin for its outline.
fn room_for(key: Key, center: Point) -> Bounds { around(center, handle_width(key) + 2, 22) }

// The top left corner is left for the badge.
fn handle_center(place: Bounds, key: Key, badges: [Point]) -> Point {
  (middle_x, middle_y) = (place.x + place.width / 2, place.y + place.height / 2)
  (x, y) = match key {
    :tab => (max(place.right() - 10, middle_x + 34), place.y - 15)
    :shift_tab => (shift_tab_x(place, badges), place.bottom() + 15)
    :left => (place.x - 22, middle_y)
    :right => (place.right() + 18, middle_y)
    :up => (middle_x, place.y - 15)
    :down => (middle_x, place.bottom() + 15)
  }

  Point { x, y }
}

// The first place along the control's lower edge that's clear of the badges and of the Down key, or
// else the first to the left of it.
fn shift_tab_x(place: Bounds, badges: [Point]) -> Int {
  down = handle_center(place, :down, badges)
  taken = (badges + [down]).map(center => around(center, 24, 24))
  for x in place.x + 34..=place.right() + 34 by 2 {
    if is_clear(Point { x, y: down.y }, taken) { return x }
  }

  var x = place.x + 34
  while not is_clear(Point { x, y: down.y }, taken) { x -= 2 }
  x
}

fn is_clear(center: Point, taken: [Bounds]) -> Bool {
  not taken.any(other => other.overlaps(room_for(:shift_tab, center)))
}

fn around(center: Point, width: Int, height: Int) -> Bounds {
  Bounds { x: center.x - width / 2, y: center.y - height / 2, width, height }
}

view LooseWire(held: Gesture) {
  arc = arcs.between(held.from, held.to, false)

  <g class="loose-wire">
    if held.wire_target(workspace.on_show, workspace.mode) is some(target) {
      ring = target.bounds.padded(4)
      <rect x={ring.x} y={ring.y} width={ring.width} height={ring.height} rx="9"/>
    }
    <circle cx={held.from.x} cy={held.from.y} r="10"/>
    <path d={arc.line} fill="none"/>
    <path d={arc.head}/>
  </g>
}
