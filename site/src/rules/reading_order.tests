import ./design_samples { cell, design_of, placed, question, radios, section }
import ./hiding_samples { Piece }

test "loose controls are read row by row, whatever order they were made in" {
  design = design_of([cell(1, 1), cell(0, 1), cell(1, 0), cell(0, 0)])
  expect tab_stops(design, none) == [[3], [2], [1], [0]]
}

test "a control that sits a little higher than its neighbor is still in that row" {
  var design = design_of([cell(0, 0), cell(1, 0)])
  design.controls[1].bounds.y -= 8
  expect tab_stops(design, none) == [[0], [1]]
}

test "a group is read to its end before what stands beside it" {
  design =
    design_of([cell(0, 0, group: section), cell(1, 0), cell(0, 1, group: section), cell(1, 1)])
  expect tab_stops(design, none) == [[0], [2], [1], [3]]
}

test "a one-stop group is a single stop" {
  design = design_of([cell(0, 2), cell(0, 1, group: radios), cell(0, 0, group: radios)])
  expect tab_stops(design, none) == [[2, 1], [0]]
}

test "a popup has an order of its own" {
  design = design_of([cell(0, 0), cell(1, 0, popup: question), cell(0, 0, popup: question)])
  expect tab_stops(design, none) == [[0]]
  expect tab_stops(design, question) == [[2], [1]]
}

test "every control is read once, even in a pile" (places: [(u8, u8, Bool)]) {
  var design = design_of(
    places.map(((_, _, is_grouped)) => cell(0, 0, group: if is_grouped { section } else { none }))
  )
  for at, (x, y, _) in places {
    (design.controls[at].bounds.x, design.controls[at].bounds.y) = (x, y)
  }

  expect flatten(tab_stops(design, none)).sorted() == design.positions_where(_ => true)
}

type Sides = left | right | both

test "what runs down the whole side of a form doesn't change how the form is read" (
  pieces: [Piece; 5],
  sides: Sides,
) {
  form = pieces.map(piece => piece.control(none))
  (left, right) = (placed(:list, "", -200, 0, 128, 960), placed(:list, "", 1000, 0, 128, 960))
  stops = tab_stops(design_of(form), none)
  match sides {
    :left => expect tab_stops(design_of(form + [left]), none) == [[5]] + stops
    :right => expect tab_stops(design_of(form + [right]), none) == stops + [[5]]
    :both => expect tab_stops(design_of(form + [left, right]), none) == [[5]] + stops + [[6]]
  }
}
