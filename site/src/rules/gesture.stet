// A drag on the board. It changes nothing until it ends, so it can be dropped at any moment.
import ./bounds { Bounds, Point }
import ./design { Control, Design, Id, Mode }
import ./keys { Key }
import ./placing { snapped }
import ./soundness { is_well_formed }
import ./status { is_hidden }

// A lasso adds to the controls that it holds.
pub type Hold = move(List<Id>) | stretch(Id) | lasso(List<Id>) | wire(Id, Key)

// `from` and `to` are in the mockup's pixels. `slip` is in the screen's, and is the farthest that
// the pointer has been from the press, across or down.
pub data Gesture { pointer: Int, hold: Hold, from: Point, to: Point, slip: Int = 0 }

const most_slip = 3

// A hand slips by a few pixels in a click, which must never change the design.
spec fn Gesture.is_click(self) -> Bool {
  @slip <= 3 or (rounds_to_no_step(@to.x - @from.x) and rounds_to_no_step(@to.y - @from.y))
}

// The grid's step is 8, and half a step is rounded up. So 4 is one step, but -4 is none.
spec fn rounds_to_no_step(distance: Int) -> Bool { -4 <= distance < 4 }

// Moves or stretches things as far as the drag has gone.
pub fn Gesture.apply(self, edit design: Design) {
  claim if @is_click() { design == old design }
  claim if is_well_formed(old design) { is_well_formed(design) }

  if not @has_traveled() { return }
  (across, down) = (snapped(@to.x - @from.x), snapped(@to.y - @from.y))
  match @hold {
    :move(ids) => placing.move(edit design, ids, across, down)
    :stretch(id) => placing.stretch(edit design, id, across, down)
    :lasso(_) | :wire(_, _) => {}
  }
}

pub fn Gesture.has_traveled(self) -> Bool {
  claim result == not @is_click()

  @slip > most_slip and (snapped(@to.x - @from.x) != 0 or snapped(@to.y - @from.y) != 0)
}

pub fn Gesture.area(self) -> Bounds {
  Bounds {
    x: min(@from.x, @to.x),
    y: min(@from.y, @to.y),
    width: (@to.x - @from.x).abs(),
    height: (@to.y - @from.y).abs(),
  }
}

pub fn Gesture.touched(self, design: Design) -> List<Id> {
  claim if @is_click() { result.is_empty() }

  if not @has_traveled() { return [] }
  design.controls.filter(control => control.bounds.overlaps(@area())).map(control => control.id)
}

// The control that a wire would join if it were dropped now. One that shows beats a hidden one.
pub fn Gesture.wire_target(self, design: Design, mode: Mode) -> Control? {
  claim if @is_click() { result is none }

  :wire(source, _) = @hold else return none
  if not @has_traveled() { return none }
  reach = Bounds { x: @to.x, y: @to.y, width: 0, height: 0 }.padded(4)
  under = design.controls.filter(
    control => control.id != source
      and control.popup == mode.popup
      and control.bounds.overlaps(reach)
  )
  if under.last_where(control => not is_hidden(control, mode)) is some(shown) { return shown }
  under.last()
}
