import ./design_samples { design_of, down_the_columns, placed, section, two_pages }
import ./examples { backup_settings }
import ./walk_samples { Maze, Spot, expected_cell, two_traps }

test "the notes have the wires, the counts and each trap's keys" {
  lines = notes(backup_settings()).lines().map(line => Text(line))
  expect lines.has("| From | Tab | Shift+Tab | Left arrow | Right arrow | Up arrow | Down arrow |")
  expect lines.has(
    "| Add… | Skipped folders | Skipped folders | Skipped folders | – | – | Remove |"
  )
  expect lines.has("| Network drive | 7 | 7 | ∞ | 6 | – |")
  expect lines.has(
    "- Trap at “Add…”. No key takes the focus out of “Skipped folders” and “Add…”. From the start: Shift+Tab, Shift+Tab, Shift+Tab, Shift+Tab."
  )
  expect lines.has("- Tab skips 2 controls. Tab alone never gets to “Cancel” and “Save”.")
  expect lines[lines.size - 3..]
    == ["The focus starts on “Not now”.", "", "No problems were found."]
}

test "the notes give a mode's jumps by the order of what it shows" {
  expect notes(two_pages(down_the_columns)).lines().filter(line => line.starts_with("- ")) == [
    "- Shift+Tab jumps backward. It goes from “Last name” to “Email”. From the start: Tab, Tab, Shift+Tab.",
    "- Tab jumps backward. It goes from “Email” to “Last name”. From the start: Tab, Tab.",
  ]
}

test "the notes tell apart two buttons with one label" {
  lines = notes(design_of([
    placed(:field, "Source", 32, 40, 296, 32),
    placed(:field, "Target", 32, 96, 296, 32),
    placed(:button, "Browse…", 344, 96, 96, 32),
    placed(:button, "Browse…", 344, 40, 96, 32),
  ]))
    .lines()
    .map(line => Text(line))
  expect lines.has("| Source | Browse… #1 | Browse… #2 | – | – | – | Target |")
  expect lines.has("| Target | Browse… #2 | Browse… #1 | – | – | Source | – |")
}

test "a label can't break the table" {
  expect table_row(["On | off", "a*b"]) == `| On \| off | a\*b |`
}

test "the notes' counts agree with a slow model" (maze: Maze) {
  design = maze.design()
  text = notes(design)
  for control in design.controls {
    cells = design.modes.map(mode => expected_cell(design, mode, control.id))
    expect text.contains("\n| {control.label} | {cells.join(" | ")} |\n")
  }
}

test "the notes give every trap of every mode its own keys" {
  expect notes(two_traps.design()).lines().filter(line => line.starts_with("- Trap")) == [
    "- Trap at “C3”. No key takes the focus out of “C3”. From the start: Up arrow.",
    "- Trap at “C2”. No key takes the focus out of “C2”. From the start: Tab, Up arrow.",
    "- Trap at “C0”. No key takes the focus out of “C0”, “C1” and “C2”. From the start: Tab.",
  ]
}

// Labels that look like each other, or like something that the page would write.
const awkward_labels: List<Text> = ["OK", " OK", "OK #1", "OK (Section)", "", "Unnamed button", "–"]

// The cells of each row of a table in the notes, below its heading.
fn rows_under(text: Str, heading: Str) -> List<List<Text>> {
  section_text =
    (text.cut_text("## {heading}\n").1 else panic("it has that heading")).cut_text("\n## ").0
  rows = section_text.lines().filter(line => line.starts_with("| "))
  rows[1..].map(row => row[2..row.size - 2].split_text(" | ").list().map(cell => Text(cell)))
}

test "every wire can be read back from the notes, whatever the controls are called" (
  maze: Maze,
  labels: [(Spot, Bool); 7],
) {
  var design = maze.design()
  for at, (label, is_grouped) in labels {
    design.controls[at].label = awkward_labels[label]
    if is_grouped { design.controls[at].group = section }
  }

  wiring = Wiring.of(design)
  order = wiring.reading_order()
  (wires, counts) =
    (rows_under(notes(design), "Wires"), rows_under(notes(design), "Fewest keystrokes"))
  named = wires.map(row => row[0])
  expect named.size == 7 and Set.of(named + ["–"]).size == 8 and counts.map(row => row[0]) == named
  for place, row in wires {
    for key in Key.all {
      cell = row[1 + Int(key)]
      to = if cell == "–" { place } else { named.find(cell) else panic("{cell} has no row") }
      expect order[to] == wiring.wires[order[place]][Int(key)]
    }
  }
}
