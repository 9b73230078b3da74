import ./design { Wire }
import ./design_samples { cell, design_of, question, radios, section }

// Where one key's wire leads from each control.
fn targets(design: Design, key: Key) -> List<Size> {
  Wiring.of(design).wires.map(wires => wires[Int(key)])
}

test "Tab follows the reading order and wraps round, and Shift+Tab goes the other way" {
  design = design_of([cell(0, 1), cell(0, 0), cell(1, 0)])
  expect targets(design, :tab) == [1, 2, 0]
  expect targets(design, :shift_tab) == [2, 0, 1]
}

test "an arrow goes to the nearest control that way, and nowhere at an edge" {
  design = design_of([cell(0, 0), cell(1, 0), cell(2, 0), cell(0, 1)])
  expect targets(design, :right) == [1, 2, 2, 1]
  expect targets(design, :left) == [0, 0, 1, 3]
  expect targets(design, :down) == [3, 3, 2, 3]
  expect targets(design, :up) == [0, 1, 2, 0]
}

test "an arrow prefers a control that's in line to a nearer one that isn't" {
  expect targets(design_of([cell(0, 0), cell(1, 1), cell(0, 4)]), :down)[0] == 2
}

test "an arrow doesn't leave its group" {
  design = design_of([cell(0, 0, group: section), cell(0, 1), cell(0, 2, group: section)])
  expect targets(design, :down) == [2, 1, 2]
}

test "Tab enters a one-stop group at its first control, and the arrows go round it" {
  design = design_of([
    cell(0, 0),
    cell(0, 1, group: radios),
    cell(0, 2, group: radios),
    cell(0, 3, group: radios),
    cell(0, 4),
  ])
  expect targets(design, :tab) == [1, 4, 4, 4, 0]
  expect targets(design, :shift_tab) == [4, 0, 0, 0, 1]
  expect targets(design, :down)[1..4] == [2, 3, 1]
  expect targets(design, :up)[1..4] == [3, 1, 2]
}

test "a text field keeps left and right for its caret" {
  design = design_of([cell(0, 0, kind: :field), cell(1, 0), cell(0, 1)])
  expect targets(design, :right)[0] == 0 and targets(design, :down)[0] == 2
}

test "no guess crosses between the panel and a popup" {
  design = design_of([cell(0, 0), cell(1, 0, popup: question), cell(2, 0, popup: question)])
  expect targets(design, :tab) == [0, 2, 1] and targets(design, :left) == [0, 1, 1]
}

test "a wire that's set by hand replaces just its own guess" {
  var design = design_of([cell(0, 0), cell(1, 0), cell(2, 0)])
  design.wires = [Wire { from: 100, key: :tab, to: 102 }, Wire { from: 101, key: :tab, to: 101 }]
  expect targets(design, :tab) == [2, 1, 0] and targets(design, :shift_tab) == [2, 0, 1]
  expect Wiring.of(design).guesses[0][Int(Key.tab)] == 1
}
