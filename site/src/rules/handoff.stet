// Notes in Markdown for whoever builds the panel: its wires, its counts, what's still wrong, and
// what was accepted or never checked.
import ./count_sheet
import ./design { Design }
import ./findings { Checkup }
import ./jumps { intended_jumps }
import ./keys { Key }
import ./names
import ./wiring { Wiring }
import ./wording

pub fn notes(design: Design) -> Text {
  wiring = Wiring.of(design)
  named = names.of_controls(design)
  checkups = findings.check_every_mode(design, wiring)
  lines: List<Text> = ["# {escaped(names.of_panel(design))}: keyboard focus"]
    + wire_lines(named, wiring)
    + count_lines(design, named, wiring, checkups)
    + checkups.flat_map(
      checkup => mode_lines(design, named, checkup) + intended_lines(design, named, wiring, checkup)
    )
    + unchecked_lines(design)
  lines.join("\n") + "\n"
}

fn wire_lines(named: [Text], wiring: Wiring) -> List<Text> {
  var lines: List<Text> = [
    "",
    "## Wires",
    "",
    "If a wire leads to a control that can't take the focus, follow that control's wire for the same key, and so on. If none can take it, the focus stays.",
    "",
    "Controls that share a label are told apart by their popup or their group, or else numbered from the top down.",
    "",
  ]
  lines.extend(heading_rows(["From"] + Key.all.map(key => Text(key.label))))
  for from in wiring.order {
    targets = wiring.on(none).wires[from]
      .map(to => if to == from { Text(names.nowhere) } else { named[to] })
    lines.push(table_row([named[from]] + targets))
  }

  lines
}

fn count_lines(design: Design, named: [Text], wiring: Wiring, checkups: [Checkup]) -> List<Text> {
  var lines: List<Text> = ["", "## Fewest keystrokes", ""]
  lines.extend(heading_rows(["Control"] + design.modes.map(names.of_mode)))
  for at in wiring.order {
    cells = checkups.map(checkup => count_sheet.cell(design, checkup, at).text())
    lines.push(table_row([named[at]] + cells))
  }

  lines
}

fn mode_lines(design: Design, named: [Text], checkup: Checkup) -> List<Text> {
  var lines: List<Text> = ["", "## Mode: {escaped(names.of_mode(checkup.mode))}", ""]
  start = checkup.report.first_focus() else return lines + ["Nothing can take the focus."]
  place = wording.whereabouts(design, named, checkup.mode, [start.page])
  lines.push(escaped("The focus starts on {wording.quoted(named, start.at)}{place}."))
  lines.push("")
  for finding in checkup.findings {
    explanation = wording.explanation(design, named, checkup, finding, in_full: true)
    var line = escaped("{wording.title(design, named, checkup, finding)}. {explanation}")
    if finding.keys(checkup.report) is some(keys) {
      line.add(" From the start: {keys.map(key => key.label).join(", ")}.")
    }

    lines.push("- {line}")
  }

  if checkup.findings.is_empty() { lines.push("No problems were found.") }
  lines
}

fn intended_lines(design: Design, named: [Text], wiring: Wiring, checkup: Checkup) -> List<Text> {
  moves = intended_jumps(design, wiring, checkup.mode, checkup.report)
  list_under(
    "Marked as intended:",
    moves.map(jump => wording.move(design, named, checkup.mode, jump)),
  )
}

fn unchecked_lines(design: Design) -> List<Text> {
  unopened = design.popups.filter(popup => not design.modes.any(mode => mode.popup == popup.id))
  list_under(
    "## Not checked",
    unopened.map(
      popup => "The popup “{names.of_popup(popup)}” wasn't checked, since no mode opens it."
    ),
  )
}

// With no items, the heading is left out too.
fn list_under(heading: Str, items: [Text]) -> List<Text> {
  if items.is_empty() { return [] }
  lines: List<Text> = ["", heading, ""]
  lines + items.map(item => "- {escaped(item)}")
}

fn heading_rows(titles: [Text]) -> List<Text> {
  [table_row(titles), "|" + "-|".repeat(titles.size)]
}

fn table_row(cells: [Text]) -> Text { "| {cells.map(cell => escaped(cell)).join(" | ")} |" }

// Keeps a label from being read as Markdown.
fn escaped(text: Str) -> Text {
  var safe = ""
  for letter in text.chars {
    if letter is '\\' | '|' | '*' | '_' | '`' | '<' | '[' { safe.push('\\') }
    safe.push_char(if letter == '\n' { ' ' } else { letter })
  }

  safe
}
