// A drag on the board. It changes nothing until it ends, so it can be dropped at any moment.
import ./bounds { Bounds, Point }
import ./design { Design, Id }
import ./placing { snapped }

// A lasso adds to the controls that it holds.
pub type Hold = move(List<Id>) | stretch(Id) | lasso(List<Id>)

pub data Gesture { pointer: Int, hold: Hold, from: Point, to: Point }

// Makes the change that the drag would make if it ended now.
pub fn Gesture.apply(self, edit design: Design) {
  (across, down) = (snapped(@to.x - @from.x), snapped(@to.y - @from.y))
  match @hold {
    :move(ids) => placing.move(edit design, ids, across, down)
    :stretch(id) => placing.stretch(edit design, id, across, down)
    :lasso(_) => {}
  }
}

pub fn Gesture.area(self) -> Bounds {
  Bounds {
    x: min(@from.x, @to.x),
    y: min(@from.y, @to.y),
    width: (@to.x - @from.x).abs(),
    height: (@to.y - @from.y).abs(),
  }
}

pub fn Gesture.touched(self, design: Design) -> List<Id> {
  design.controls.filter(control => control.bounds.overlaps(@area())).map(control => control.id)
}
