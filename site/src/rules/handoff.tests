import ./design { Control, Group, Mode, Popup, Wire }
import ./design_samples {
  design_of, down_the_columns, form, form_over_hidden_list, placed, question, section,
}
import ./examples { backup_settings }
import ./page_samples { accounts, add, cancel, dialog, general, host, manual_proxy, network, ok }
import ./sample_checks { first_checkup }
import ./sample_ids { position_for }
import ./walk_samples { Maze, Spot, expected_cell, two_traps }

test "the notes have the wires, the counts and each trap's keys" {
  lines = notes(backup_settings()).lines().map(line => Text(line))
  expect lines.has("| From | Tab | Shift+Tab | Left arrow | Right arrow | Up arrow | Down arrow |")
  expect lines.has(
    "| Add… | Skipped folders | Skipped folders | Skipped folders | – | – | Remove |"
  )
  expect lines.has("| Network drive | 7 | 7 | ∞ | 6 | – |")
  expect lines.has(
    "- Trap at “Add…”. No key takes the focus out of “Skipped folders” and “Add…”. From the start: Shift+Tab, Shift+Tab, Shift+Tab, Shift+Tab."
  )
  expect lines.has("- Tab skips 2 controls. Tab alone never gets to “Cancel” and “Save”.")
  expect lines[lines.size - 3..]
    == ["The focus starts on “Not now”.", "", "No problems were found."]
}

test "the notes give a mode's jumps by the order of what it shows" {
  expect notes(form_over_hidden_list(down_the_columns))
      .lines()
      .filter(line => line.starts_with("- "))
    == [
      "- Shift+Tab jumps backward. It goes from “Last name” to “Email”. From the start: Tab, Tab, Shift+Tab.",
      "- Tab jumps backward. It goes from “Email” to “Last name”. From the start: Tab, Tab.",
      "- The popup “Question” wasn't checked, since no mode opens it.",
    ]
}

test "the notes tell apart two buttons with one label" {
  lines = notes(design_of([
    placed(:field, "Source", 32, 40, 296, 32),
    placed(:field, "Target", 32, 96, 296, 32),
    placed(:button, "Browse…", 344, 96, 96, 32),
    placed(:button, "Browse…", 344, 40, 96, 32),
  ]))
    .lines()
    .map(line => Text(line))
  expect lines.has("| Source | Browse… #1 | Browse… #2 | – | – | – | Target |")
  expect lines.has("| Target | Browse… #2 | Browse… #1 | – | – | Source | – |")
}

test "a label can't break the table" {
  expect table_row(["On | off", "a*b"]) == `| On \| off | a\*b |`
}

test "the notes' counts agree with a slow model" (maze: Maze) {
  design = maze.design()
  text = notes(design)
  for control in design.controls {
    cells = design.modes.map(mode => expected_cell(design, mode, control.id))
    expect text.contains("\n| {control.label} | {cells.join(" | ")} |\n")
  }
}

test "the notes give every trap of every mode its own keys" {
  expect notes(two_traps.design()).lines().filter(line => line.starts_with("- Trap")) == [
    "- Trap at “C3”. No key takes the focus out of “C3”. From the start: Up arrow.",
    "- Trap at “C2”. No key takes the focus out of “C2”. From the start: Tab, Up arrow.",
    "- Trap at “C0”. No key takes the focus out of “C0”, “C1” and “C2”. From the start: Tab.",
  ]
}

// Labels that look like each other, or like something that the notes would write.
const awkward_labels: List<Text> = ["OK", " OK", "OK #1", "OK (Section)", "", "Unnamed button", "–"]

// The cells of each row of a table in the notes, below its heading.
fn rows_under(text: Str, heading: Str) -> List<List<Text>> {
  section_text =
    (text.cut_text("## {heading}\n").1 else panic("it has that heading")).cut_text("\n## ").0
  rows = section_text.lines().filter(line => line.starts_with("| "))
  rows[1..].map(row => row[2..row.size - 2].split_text(" | ").list().map(cell => Text(cell)))
}

test "every wire can be read back from the notes, whatever the controls are called" (
  maze: Maze,
  labels: [(Spot, Bool); 7],
) {
  var design = maze.design()
  for at, (label, is_grouped) in labels {
    design.controls[at].label = awkward_labels[label]
    if is_grouped { design.controls[at].group = section }
  }

  wiring = Wiring.of(design)
  order = wiring.order
  (wires, counts) =
    (rows_under(notes(design), "Wires"), rows_under(notes(design), "Fewest keystrokes"))
  named = wires.map(row => row[0])
  expect named.size == 7 and Set.of(named + ["–"]).size == 8 and counts.map(row => row[0]) == named
  for place, row in wires {
    for key in Key.all {
      cell = row[1 + Int(key)]
      to = if cell == "–" { place } else { named.find(cell) else panic("{cell} has no row") }
      expect order[to] == wiring.on(none).wires[order[place]][Int(key)]
    }
  }
}

fn from_heading(text: Str, heading: Str) -> List<Text> {
  rest = text.cut_text("## {heading}\n").1 else panic("it has that heading")
  rest.lines().filter(line => not line.is_empty()).map(line => Text(line))
}

test "a mode with a tick still owns up to its intended jumps, and to a popup that no mode opens" {
  var design = form(down_the_columns)
  design.intended = [
    Wire { from: 102, key: :tab, to: 101 },
    Wire { from: 101, key: :shift_tab, to: 102 },
  ]
  design.popups = [Popup { id: question, name: "Sign in" }]
  design.controls.push(Control {
    ..placed(:button, "OK", 32, 32, 96, 32),
    id: 104,
    popup: question,
  })

  expect first_checkup(design).findings == []
  expect from_heading(notes(design), "Mode: General") == [
    "The focus starts on “First name”.",
    "No problems were found.",
    "Marked as intended:",
    "- Shift+Tab from “Last name” to “Email”.",
    "- Tab from “Email” to “Last name”.",
    "## Not checked",
    "- The popup “Sign in” wasn't checked, since no mode opens it.",
  ]

  design.modes.push(Mode { id: 2, name: "Signing in", popup: question })
  expect from_heading(notes(design), "Mode: Signing in")
    == ["The focus starts on “OK”.", "No problems were found."]
}

test "an intended move is listed only under the modes where it would be a problem" {
  var design = backup_settings()
  design.intended = [Wire { from: 14, key: :shift_tab, to: 14 }, Wire { from: 1, key: :tab, to: 2 }]
  text = notes(design)
  expect text.lines().count(line => line == "Marked as intended:") == 1
  expect text.contains(
    "\n\nMarked as intended:\n\n- Shift+Tab from “Cancel” does nothing.\n\n## Mode: Confirming\n"
  )
}

test "marking jumps as intended takes no line out of any mode's notes" (maze: Maze, marks: [Bool]) {
  var design = maze.design()
  before = notes(design)
  jumps = first_checkup(design).findings
  for at, finding in jumps {
    if finding is :jump(jump) and marks.get(at) != false {
      design.intended.push(jump.as_wire(design))
    }
  }

  for mode in ["Mode: M0", "Mode: M1"] {
    expect from_heading(notes(design), mode).count(line => line.starts_with("- "))
      == from_heading(before, mode).count(line => line.starts_with("- "))
  }
}

test "the notes name every control of a problem" {
  var design = backup_settings()
  design.modes[0].start = 11
  expect from_heading(notes(design), "Mode: First run")[1]
    == "- 12 unreachable controls. No keys lead to “Back up automatically”, “Every evening”, “Keep 90 days”, “Cloud storage”, “Network drive”, “External disk”, “Encrypt backups”, “Passphrase”, “Show passphrase”, “Restore defaults…”, “Cancel” and “Save”."

  // Tab stops at the second control, and the rest are one large trap.
  design = backup_settings()
  design.wires = [Key.tab, :shift_tab].map(key => Wire { from: 2, key, to: 2 })
  design.wires.push(Wire { from: 15, key: :tab, to: 7 })
  design.wires.push(Wire { from: 3, key: :shift_tab, to: 3 })
  text = notes(design)
  expect text.contains("- Trap at")
    and text.contains("- Tab skips 12")
    and not text.contains(" others")
}

test "the notes give every page's wires, and say which page each control is on" {
  text = notes(dialog(wires: [ok, host, add].map(to => (cancel, Key.shift_tab, to))))
  for (page, size, to) in [("General", 11, "OK"), ("Network", 10, "Host"), ("Accounts", 8, "Add")] {
    rows = rows_under(text.replace("### ", "## "), "Page: {page}")
    expect rows.size == size
      and rows[size - 2][..3] == ["Cancel", "OK", to]
      and rows[size - 1][..2] == ["OK", page]
  }

  expect text.contains(
    "\n| Control | Page | Everyday |\n|-|-|-|\n| General | (shared) | 0 |\n| First name | General | 1 |\n"
  )
  expect text.contains("\n| Port | Network | 3 |\n") and not text.contains("no page can show")
  expect from_heading(text, "Mode: Everyday") == [
    "The focus starts on “General”.",
    "- Shift+Tab jumps backward. It goes from “Cancel” to “OK” on the “General” page. From the start: Shift+Tab, Shift+Tab, Shift+Tab.",
  ]
}

test "the notes have the wires for no page if a mode needs them, and an intended move's pages" {
  var design = dialog(wires: [(cancel, :shift_tab, ok), (cancel, :shift_tab, add)])
  design.intended = [design.wires[0]]
  design.modes.push(Mode { id: 2, name: "Locked", hidden: [general, network, accounts] })
  text = notes(design)
  expect rows_under(text, "While no page can show").map(row => row[1])
    == ["Cancel", "Cancel", "Cancel", "OK", "General"]
  expect text.contains("- Shift+Tab from “Cancel” to “OK” on the “General” and “Network” pages.\n")
}

test "a label that's on two pages is told apart by its page" {
  var design = dialog()
  for at in [5, 11, 14, 17] { design.controls[at].label = "Name" }
  named = NamedDesign.of(design).names
  expect [5, 11, 14, 17].map(at => named[at])
    == ["Name (General)", "Name (Proxy)", "Name", "Name (Accounts)"]
}

test "the notes say which controls are chosen, and give the wires into them" {
  var design = dialog(chosen: manual_proxy)
  design.groups.push(Group { id: 12, name: "", is_one_stop: true, chosen: ok })
  for id in [cancel, ok] { design.controls[position_for(id)].group = 12 }
  text = notes(design)
  expect text.contains(
    "\n## Chosen\n\n- “Manual proxy” is chosen in “Proxy”.\n- “OK” is chosen in “Unnamed group”.\n\n##"
  )
  expect text.contains("\n| Network | Manual proxy | OK |")
  expect text.contains("\n| Host | Port | Manual proxy |")
  expect not notes(dialog()).lower_ascii().contains("chosen")
}
