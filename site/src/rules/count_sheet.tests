import ./findings { check_every_mode }
import ./walk_samples { Maze, expected_cell, expected_worst }

test "every cell of the table agrees with a slow model" (maze: Maze) {
  design = maze.design()
  wiring = Wiring.of(design)
  checkups = check_every_mode(design, wiring)
  table = rows(NamedDesign.of(design), wiring, checkups)
  expect table.map(row => row.control) == design.controls.map(control => control.label)
  for row in table {
    id = design.controls[row.at].id
    expect checkups.map(checkup => cell(design, checkup, row.at).text())
      == design.modes.map(mode => expected_cell(design, mode, id))
    expect row.worst_cell().text() == expected_worst(design, id)
  }
}
