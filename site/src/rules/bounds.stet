// Rectangles on the mockup, in its own pixels, with y running downward.
import json { Json }

pub data Point { x: Int, y: Int }

pub data Bounds { x: Int, y: Int, width: Int, height: Int }
pub Bounds is Json

// The stretch that a rectangle covers along one axis.
pub data Span { from: Int, to: Int }

// The browser measures in fractions of a pixel.
pub fn whole_pixels(length: F64) -> Int { length.round().to_int_clamped(-100_000, 100_000) }

pub fn Bounds.right(self) -> Int { @x + @width }
pub fn Bounds.bottom(self) -> Int { @y + @height }
pub fn Bounds.across(self) -> Span { Span { from: @x, to: @right() } }
pub fn Bounds.down(self) -> Span { Span { from: @y, to: @bottom() } }

// The distance between two spans, which is negative if they overlap.
pub fn Span.gap(self, other: Span) -> Int { max(other.from - @to, @from - other.to) }

// The smallest rectangle that holds them all.
pub fn around(parts: [Bounds]) -> Bounds? {
  claim (result is none) == parts.is_empty()
  claim if result is some(all) {
    every part in parts {
      all.x <= part.x
        and part.x + part.width <= all.x + all.width
        and all.y <= part.y
        and part.y + part.height <= all.y + all.height
    }
  }

  // Each of its edges is an edge of one of them.
  claim if result is some(all) {
    (any part in parts { part.x == all.x })
      and (any part in parts { part.y == all.y })
      and (any part in parts { part.x + part.width == all.x + all.width })
      and any part in parts { part.y + part.height == all.y + all.height }
  }

  x = try parts.map(part => part.x).min()
  y = try parts.map(part => part.y).min()
  right = try parts.map(part => part.right()).max()
  bottom = try parts.map(part => part.bottom()).max()
  Bounds { x, y, width: right - x, height: bottom - y }
}

pub fn Bounds.centered_on(center: Point, width: Int, height: Int) -> Bounds {
  Bounds { x: center.x - width / 2, y: center.y - height / 2, width, height }
}

pub fn Bounds.center(self) -> Point { Point { x: @x + @width / 2, y: @y + @height / 2 } }

// The same rectangle with a margin round it, and more above for a heading.
pub fn Bounds.padded(self, margin: Int, heading: Int = 0) -> Bounds {
  Bounds {
    x: @x - margin,
    y: @y - margin - heading,
    width: @width + 2 * margin,
    height: @height + 2 * margin + heading,
  }
}

pub fn Bounds.corner(self) -> Point { Point { x: @x, y: @y } }

pub fn Bounds.overlaps(self, other: Bounds) -> Bool {
  @across().gap(other.across()) < 0 and @down().gap(other.down()) < 0
}
