// The shape of a wire: an arc from one badge to another, with an arrowhead.
import ../rules/bounds { Point }

const badge_radius = 12.0
const head_length = 8.0

data Vector { x: F64, y: F64 }

// Both are SVG paths.
pub data Arc { line: Text, head: Text }

// An arc bows up or to the left, away from the controls' labels. One that `swings_wide` stays clear
// of a wire that goes the other way between the same two controls.
pub fn between(from: Point, to: Point, swings_wide: Bool) -> Arc {
  (start, end) = (vector(from), vector(to))
  length = start.distance_to(end)
  bow = if swings_wide { min(22.0 + length * 0.2, 80.0) } else { min(8.0 + length * 0.12, 40.0) }
  side = start.heading_to(end).turned()
  bend = start
    .moved(start.heading_to(end), length / 2.0)
    .moved(side, if side.x + side.y * 1.5 < 0.0 { bow } else { -bow })

  back = end.heading_to(bend)
  tail = start.moved(start.heading_to(bend), badge_radius)
  tip = end.moved(back, badge_radius)
  neck = tip.moved(back, head_length)
  (left, right) = (neck.moved(back.turned(), 4.5), neck.moved(back.turned(), -4.5))
  Arc {
    line: "M{tail.text()} Q{bend.text()} {neck.text()}",
    head: "M{tip.text()} L{left.text()} L{right.text()} Z",
  }
}

// A stub with a bar across its end.
pub fn dead_end(at: Point) -> Arc {
  Arc {
    line: "M{at.x - 9} {at.y - 9} l-9 -9",
    head: "M{at.x - 23} {at.y - 11} l12 -12 l-2 -2 l-12 12 Z",
  }
}

fn vector(point: Point) -> Vector { Vector { x: F64(point.x), y: F64(point.y) } }

fn Vector.distance_to(self, other: Vector) -> F64 { (other.x - @x).hypot(other.y - @y) }

// A step of one pixel toward the other, or to the right if they're in the same place.
fn Vector.heading_to(self, other: Vector) -> Vector {
  length = @distance_to(other)
  if length == 0.0 { return Vector { x: 1.0, y: 0.0 } }
  Vector { x: (other.x - @x) / length, y: (other.y - @y) / length }
}

fn Vector.turned(self) -> Vector { Vector { x: -@y, y: @x } }

fn Vector.moved(self, heading: Vector, distance: F64) -> Vector {
  Vector { x: @x + heading.x * distance, y: @y + heading.y * distance }
}

fn Vector.text(self) -> Text { "{@x.to_fixed(1)} {@y.to_fixed(1)}" }

test "an arc bows upward, and its head points at the far badge" {
  arc = between(Point { x: 0, y: 0 }, Point { x: 100, y: 0 }, false)
  expect arc.line == "M11.1 -4.5 Q50.0 -20.0 81.4 -7.4"
  expect arc.head.starts_with("M88.9 -4.5 ")
}

test "two controls in the same place still get a path" {
  expect not between(Point { x: 8, y: 8 }, Point { x: 8, y: 8 }, true).line.contains("N")
}
