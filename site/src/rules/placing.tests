import ./design_samples { cell, design_of }

fn corners(design: Design) -> List<(Int, Int)> {
  design.controls.map(control => (control.bounds.x, control.bounds.y))
}

test "a distance snaps to the nearest line of the grid, either way" {
  expect [3, 4, 13, -3, -5].map(snapped) == [0, 8, 16, 0, -8]
}

test "controls that move together keep their spacing at an edge" {
  var design = design_of([cell(0, 0), cell(1, 1), cell(2, 2)])
  move(edit design, [100, 101], -500, 5000)
  expect corners(design) == [(0, 400), (112, 448), (240, 112)]
}

test "a control can't be stretched off the panel, or shrunk to nothing" {
  var design = design_of([cell(0, 0)])
  stretch(edit design, 100, 5000, -5000)
  expect design.controls[0].bounds == Bounds { x: 16, y: 16, width: 704, height: 24 }
}

test "the panel doesn't shrink past its controls" {
  var design = design_of([cell(4, 0)])
  resize_panel(edit design, 400, 0)
  expect (design.width, design.height) == (560, 240)
}

test "a new control is placed clear of the others" {
  expect free_place(design_of([]), none, 96, 32).corner() == Point { x: 40, y: 40 }
  expect free_place(design_of([cell(0, 0)]), none, 96, 32).corner() == Point { x: 40, y: 72 }
}
