// Where one control lies from another, as seen when facing the way that an arrow key points.
import ./bounds { Bounds }
import ./keys { Key }

// `ahead` is the gap between them in the arrow's direction, and is negative unless the other is
// wholly in front. `aside` is the gap to one side, and is negative if they're in line.
pub data Bearing { ahead: Int, aside: Int }

pub fn bearing(from: Bounds, key: Key, to: Bounds) -> Bearing {
  (beside, above_or_below) = (from.across().gap(to.across()), from.down().gap(to.down()))
  match key {
    :right => Bearing { ahead: to.x - from.right(), aside: above_or_below }
    :left => Bearing { ahead: from.x - to.right(), aside: above_or_below }
    :down => Bearing { ahead: to.y - from.bottom(), aside: beside }
    :up => Bearing { ahead: from.y - to.bottom(), aside: beside }
    :tab | :shift_tab => panic("only an arrow has a direction")
  }
}

pub fn Bearing.is_straight_ahead(self) -> Bool { @ahead >= 0 and @aside < 0 }

// It's in front, and no more than 45 degrees off.
pub fn Bearing.is_in_view(self) -> Bool { @ahead >= 0 and @aside <= @ahead }

// Orders bearings from the likeliest target, which is the nearest of those that are in line.
pub fn Bearing.rank(self) -> (Bool, Int) { (@aside >= 0, @ahead + 2 * max(@aside, 0)) }
