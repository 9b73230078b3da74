// Where the selected control's handles go. Each key has a usual place beside the control, and
// three of them give way to the neighbors' badges. `place` is the control's own, and `badges` has
// the center of each badge.
import ./bounds { Bounds, Point }
import ./clearing
import ./keys { Key }

const badge_size = 24

// The center of each key's handle, in the order of `Key.all`.
//
// Shift+Tab goes first, and only slides sideways, so it stays in line with Down. Tab and Right may
// then move in any direction, and keep clear of it.
pub fn centers(place: Bounds, badges: [Point], panel: Bounds) -> List<Point> {
  var found = Key.all.map(key => usual_center(place, key))
  found[Int(Key.shift_tab)] = slide_shift_tab(place, badges)
  for key in [Key.tab, :right] {
    found[Int(key)] = nearest_clear(key, found, place, badges, panel)
  }

  found
}

// The handle that stretches the control.
pub fn corner_of(place: Bounds) -> Bounds {
  Bounds { x: place.right() - 5, y: place.bottom() - 5, width: 11, height: 11 }
}

pub fn width_of(key: Key) -> Int {
  if key.is_arrow() { 20 } else { 42 }
}

// The top left corner is left for the control's own badge.
fn usual_center(place: Bounds, key: Key) -> Point {
  middle = place.center()
  (x, y) = match key {
    :tab => (max(place.right() - 10, middle.x + 34), place.y - 15)
    :shift_tab => (place.x + 34, place.bottom() + 15)
    :left => (place.x - 22, middle.y)
    :right => (place.right() + 18, middle.y)
    :up => (middle.x, place.y - 15)
    :down => (middle.x, place.bottom() + 15)
  }

  Point { x, y }
}

// The first place along the control's lower edge that's clear of the badges and of the Down key, or
// else the first to the left of it.
fn slide_shift_tab(place: Bounds, badges: [Point]) -> Point {
  // Down is kept as clear as a badge is.
  taken = (badges + [usual_center(place, :down)]).map(room_for_badge)
  var center = usual_center(place, :shift_tab)
  for x in center.x..=center.x + place.width by 2 {
    if is_clear(Point { ..center, x }, taken) { return Point { ..center, x } }
  }

  while not is_clear(center, taken) { center.x -= 2 }
  center
}

fn is_clear(center: Point, taken: [Bounds]) -> Bool {
  not taken.any(other => other.overlaps(room_for(:shift_tab, center)))
}

// Moves one of the `handles` as little as it can, without covering a badge, the control or another
// handle.
fn nearest_clear(
  key: Key,
  handles: [Point],
  place: Bounds,
  badges: [Point],
  panel: Bounds,
) -> Point {
  wanted = room_for(key, handles[Int(key)])
  others = Key.all.filter(other => other != key).map(other => room_for(other, handles[Int(other)]))
  taken = badges.map(room_for_badge) + others + [place, corner_of(place)]

  // At the panel's edge a handle already lies outside it.
  area = bounds.around([panel, wanted]) else panic("it has two")
  found =
    clearing.nearest(wanted, taken, area) else panic("no badge reaches far into the title bar")
  found.center()
}

// A handle, with a margin for its outline.
fn room_for(key: Key, center: Point) -> Bounds { Bounds.centered_on(center, width_of(key) + 2, 22) }

fn room_for_badge(center: Point) -> Bounds { Bounds.centered_on(center, badge_size, badge_size) }
