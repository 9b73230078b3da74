import ./design_samples { design_of, down_the_columns, placed, two_pages }
import ./examples { backup_settings }
import ./walk_samples { Maze, expected_cell, two_traps }

test "the notes have the wires, the counts and each trap's keys" {
  lines = notes(backup_settings()).lines().map(line => Text(line))
  expect lines.has("| From | Tab | Shift+Tab | Left arrow | Right arrow | Up arrow | Down arrow |")
  expect lines.has(
    "| Add… | Skipped folders | Skipped folders | Skipped folders | – | – | Remove |"
  )
  expect lines.has("| Network drive | 7 | 7 | ∞ | 6 | – |")
  expect lines.has(
    "- Trap at “Add…”. No key takes the focus out of “Skipped folders” and “Add…”. From the start: Shift+Tab, Shift+Tab, Shift+Tab, Shift+Tab."
  )
  expect lines[lines.size - 3..]
    == ["The focus starts on “Not now”.", "", "No problems were found."]
}

test "the notes give a mode's jumps by the order of what it shows" {
  expect notes(two_pages(down_the_columns)).lines().filter(line => line.starts_with("- ")) == [
    "- Shift+Tab jumps backward. It goes from “Last name” to “Email”. From the start: Tab, Tab, Shift+Tab.",
    "- Tab jumps backward. It goes from “Email” to “Last name”. From the start: Tab, Tab.",
  ]
}

test "the notes tell apart two buttons with one label" {
  lines = notes(design_of([
    placed(:field, "Source", 32, 40, 296, 32),
    placed(:field, "Target", 32, 96, 296, 32),
    placed(:button, "Browse…", 344, 96, 96, 32),
    placed(:button, "Browse…", 344, 40, 96, 32),
  ]))
    .lines()
    .map(line => Text(line))
  expect lines.has("| Source | Browse… #1 | Browse… #2 | – | – | – | Target |")
  expect lines.has("| Target | Browse… #2 | Browse… #1 | – | – | Source | – |")
}

test "a label can't break the table" {
  expect table_row(["On | off", "a*b"]) == `| On \| off | a\*b |`
}

test "the notes' counts agree with a slow model" (maze: Maze) {
  design = maze.design()
  text = notes(design)
  for control in design.controls {
    cells = design.modes.map(mode => expected_cell(design, mode, control.id))
    expect text.contains("\n| {control.label} | {cells.join(" | ")} |\n")
  }
}

test "the notes give every trap of every mode its own keys" {
  expect notes(two_traps.design()).lines().filter(line => line.starts_with("- Trap")) == [
    "- Trap at “C3”. No key takes the focus out of “C3”. From the start: Up arrow.",
    "- Trap at “C2”. No key takes the focus out of “C2”. From the start: Tab, Up arrow.",
    "- Trap at “C0”. No key takes the focus out of “C0”, “C1” and “C2”. From the start: Tab.",
  ]
}
