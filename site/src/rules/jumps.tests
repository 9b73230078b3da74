import ./design { Control, Id }
import ./design_samples { cell, design_of, placed, radios, section }
import ./hiding_samples { Piece }
import ./sample_ids { wire_at }

fn jumps_of(design: Design, disabled: List<Int> = []) -> List<Jump> {
  mode = Mode { id: 1, name: "", disabled }
  wiring = Wiring.of(design)
  find_jumps(design, wiring, mode, Report.of(design, wiring, mode))
}

fn row_with(wires: [(Int, Key, Int)]) -> Design {
  design = design_of(List.filled_by(4, column => cell(column, 0)))
  Design { ..design, wires: wires.map(((from, key, to)) => wire_at(from, key, to)) }
}

test "Tab to an earlier control is a jump, and so is Shift+Tab to a later one" {
  expect jumps_of(row_with([(2, :tab, 1)])) == [Jump { from: 2, key: :tab, to: 1 }]
  expect jumps_of(row_with([(1, :shift_tab, 3)])) == [Jump { from: 1, key: :shift_tab, to: 3 }]
}

test "skipping ahead, or an arrow that goes nowhere, isn't a jump" {
  expect jumps_of(row_with([(0, :tab, 2), (1, :right, 1), (1, :down, 0)])) == []
}

test "a Tab that goes nowhere is a dead end, unless there's nowhere else to go" {
  expect jumps_of(row_with([(1, :tab, 1)])) == [Jump { from: 1, key: :tab, to: 1 }]
  expect jumps_of(row_with([(1, :tab, 1)]), disabled: [101]) == [Jump { from: 0, key: :tab, to: 0 }]
  expect jumps_of(row_with([]), disabled: [101, 102, 103]) == []
}

test "wrapping round is expected only from the very end to the very beginning" {
  expect jumps_of(row_with([(3, :right, 0)])) == []
  expect jumps_of(row_with([(3, :tab, 1)])).size == 1
  expect jumps_of(row_with([(2, :tab, 0)])).size == 1
  expect jumps_of(row_with([(3, :right, 1)])) == [Jump { from: 3, key: :right, to: 1 }]
  expect jumps_of(row_with([(2, :right, 0)])) == [Jump { from: 2, key: :right, to: 0 }]
}

test "an arrow may wrap round within a group, but not into another" {
  var design = row_with([(3, :right, 0)])
  design.controls[3].group = section
  expect jumps_of(design) == [Jump { from: 3, key: :right, to: 0 }]
  for edit control in design.controls { control.group = section }
  expect jumps_of(design) == []
}

// Only B is straight above D, and A is above B.
fn uneven(group: Id?) -> Design {
  design_of(
    [
      placed(:radio, "A", 32, 32, 64, 24),
      placed(:radio, "B", 32, 72, 176, 24),
      placed(:radio, "C", 32, 112, 64, 24),
      placed(:radio, "D", 112, 112, 64, 24),
    ].map(control => Control { ..control, group })
  )
}

test "the arrow that's guessed round an uneven one-stop group isn't a jump" {
  design = uneven(radios)
  expect Wiring.of(design).on(none).wires[3][Int(Key.down)] == 1
  expect jumps_of(design) == []
}

test "any group may wrap round to the farthest member behind, but only from its edge" {
  down = Wire { from: 103, key: :down, to: 101 }
  expect jumps_of(Design { ..uneven(section), wires: [down] }) == []
  expect jumps_of(Design { ..uneven(none), wires: [down] }) == [Jump { from: 3, key: :down, to: 1 }]

  // B is straight above C too, but A is farther.
  expect jumps_of(Design { ..uneven(section), wires: [Wire { ..down, from: 102 }] })
    == [Jump { from: 2, key: :down, to: 1 }]

  var longer = Design { ..uneven(section), wires: [down] }
  longer.controls.push(Control { ..placed(:radio, "E", 112, 152, 64, 24), id: 104, group: section })
  expect jumps_of(longer) == [Jump { from: 3, key: :down, to: 1 }]
  expect jumps_of(longer, disabled: [104]) == []
}

test "an arrow may wrap round to a member at the other edge, though another is farther" {
  var design = design_of(
    [
      placed(:radio, "Near", 32, 72, 64, 24),
      placed(:radio, "Far", 112, 32, 64, 24),
      placed(:radio, "Wide", 32, 112, 176, 24),
    ].map(control => Control { ..control, group: section })
  )
  design.wires = [Wire { from: 102, key: :down, to: 100 }]
  expect jumps_of(design) == []
}

test "the end is the last control that can be reached in this mode" {
  expect jumps_of(row_with([(2, :tab, 0), (2, :right, 0)]), disabled: [103]) == []
}

test "a jump can come from passing over a disabled control" {
  expect jumps_of(row_with([(3, :tab, 1)]), disabled: [103]) == [Jump { from: 2, key: :tab, to: 1 }]
}

test "a jump that's intended isn't reported, until it lands somewhere else" {
  var design = row_with([(2, :tab, 1), (1, :tab, 0)])
  design.intended = design.wires
  expect jumps_of(design) == []
  expect jumps_of(design, disabled: [101])
    == [Jump { from: 0, key: :tab, to: 0 }, Jump { from: 2, key: :tab, to: 0 }]
}

type Cell = Int where 0 <= it < 5

test "the guesses alone never jump backward while every control is enabled" (
  cells: [(Cell, Cell, Cell)],
) {
  groups: List<Int?> = [none, none, section, radios, radios]
  design = design_of(cells.map(((column, row, group)) => cell(column, row, group: groups[group])))
  expect jumps_of(design) == []
}

test "the guesses don't jump backward whatever the controls' sizes" (pieces: [Piece; 12]) {
  var design = design_of(pieces.map(piece => piece.control(none)))
  expect jumps_of(design) == []

  // Guesses only wrap round in a one-stop group.
  for edit control in design.controls { control.group = radios }
  expect jumps_of(design) == []
}
