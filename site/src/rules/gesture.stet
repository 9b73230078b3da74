// A drag on the board. It changes nothing until it ends, so it can be dropped at any moment.
import ./bounds { Bounds, Point }
import ./design { Control, Design, Id, Mode }
import ./keys { Key }
import ./placing { snapped }
import ./soundness { is_well_formed }
import ./status { is_hidden }

// A lasso adds to the controls that it holds.
pub type Hold = move(List<Id>) | stretch(Id) | lasso(List<Id>) | wire(Id, Key)

pub data Gesture { pointer: Int, hold: Hold, from: Point, to: Point }

// A hand slips by a few pixels in a click, which must never change the design.
spec fn Gesture.is_click(self) -> Bool { -3 <= @to.x - @from.x <= 3 and -3 <= @to.y - @from.y <= 3 }

// Moves or stretches things as far as the drag has gone.
pub fn Gesture.apply(self, edit design: Design) {
  claim if @is_click() and is_well_formed(old design) { design == old design }

  (across, down) = (snapped(@to.x - @from.x), snapped(@to.y - @from.y))
  match @hold {
    :move(ids) => placing.move(edit design, ids, across, down)
    :stretch(id) => placing.stretch(edit design, id, across, down)
    :lasso(_) | :wire(_, _) => {}
  }
}

pub fn Gesture.has_traveled(self) -> Bool {
  snapped(@to.x - @from.x) != 0 or snapped(@to.y - @from.y) != 0
}

pub fn Gesture.area(self) -> Bounds {
  Bounds {
    x: min(@from.x, @to.x),
    y: min(@from.y, @to.y),
    width: (@to.x - @from.x).abs(),
    height: (@to.y - @from.y).abs(),
  }
}

pub fn Gesture.touched(self, design: Design) -> List<Id> {
  design.controls.filter(control => control.bounds.overlaps(@area())).map(control => control.id)
}

// The control that a wire would join if it were dropped now. One that shows beats a hidden one.
pub fn Gesture.wire_target(self, design: Design, mode: Mode) -> Control? {
  claim if @is_click() { result is none }

  :wire(source, _) = @hold else return none
  if not @has_traveled() { return none }
  reach = Bounds { x: @to.x, y: @to.y, width: 0, height: 0 }.padded(4)
  under = design.controls.filter(
    control => control.id != source
      and control.popup == mode.popup
      and control.bounds.overlaps(reach)
  )
  if under.last_where(control => not is_hidden(control, mode)) is some(shown) { return shown }
  under.last()
}
