// Notes in Markdown for whoever builds the panel: its wires, what's chosen, its counts, what's
// still wrong, and what was accepted or never checked.
import ./count_sheet
import ./design { Design }
import ./findings { Checkup }
import ./jumps { intended_jumps }
import ./keys { Key }
import ./names { NamedDesign }
import ./start { first_page }
import ./wiring { PageWiring, Wiring }
import ./wording

pub fn notes(design: Design) -> Text {
  wiring = Wiring.of(design)
  named = NamedDesign.of(design)
  checkups = findings.check_every_mode(design, wiring)
  lines: List<Text> = ["# {escaped(names.of_panel(design))}: keyboard focus"]
    + wire_lines(named, wiring)
    + chosen_lines(named, wiring)
    + count_lines(named, wiring, checkups)
    + checkups.flat_map(
      checkup => mode_lines(named, checkup) + intended_lines(named, wiring, checkup)
    )
    + unchecked_lines(design)
  lines.join("\n") + "\n"
}

fn wire_lines(named: NamedDesign, wiring: Wiring) -> List<Text> {
  var lines: List<Text> = [
    "",
    "## Wires",
    "",
    "If a wire leads to a control that can't take the focus, follow that control's wire for the same key, and so on. If none can take it, the focus stays.",
    "",
    "Controls that share a label are told apart by their popup{if named.design.strip is none { "" } else { ", their page" }} or their group, or else numbered from the top down.",
  ]
  if named.design.strip is none { return lines + wire_table(named, wiring.on(none)) }

  lines.extend([
    "",
    "Landing on a tab shows its page, and no other move changes the page. Use the table of the page that's showing. In it, another page's tab has a row only for when the focus passes over that tab.",
  ])
  for page in wiring.pages[1..] {
    tab = named.page_name(page.page)
    lines += ["", "### Page: {escaped(tab)}"] + wire_table(named, page)
  }

  if named.design.modes.any(mode => first_page(named.design, wiring, mode) is none) {
    lines += ["", "### While no page can show"] + wire_table(named, wiring.on(none))
  }

  lines
}

fn wire_table(named: NamedDesign, wiring: PageWiring) -> List<Text> {
  var lines: List<Text> = [""]
  lines.extend(heading_rows(["From"] + Key.all.map(key => Text(key.label))))
  for from in wiring.reading_order() {
    targets =
      wiring.wires[from].map(to => if to == from { Text(names.nowhere) } else { named.names[to] })
    lines.push(table_row([named.names[from]] + targets))
  }

  lines
}

fn chosen_lines(named: NamedDesign, wiring: Wiring) -> List<Text> {
  var items = List<Text>()
  for at in wiring.order {
    control = named.design.controls[at]
    if named.design.group(control.group) is some(group) and group.chosen == control.id {
      items.push("{named.quoted(at)} is chosen in “{names.of_group(group)}”.")
    }
  }

  list_under("## Chosen", items)
}

fn count_lines(named: NamedDesign, wiring: Wiring, checkups: [Checkup]) -> List<Text> {
  var lines: List<Text> = ["", "## Fewest keystrokes", ""]
  titles: List<Text> = if named.design.strip is none { ["Control"] } else { ["Control", "Page"] }
  lines.extend(heading_rows(titles + named.design.modes.map(names.of_mode)))
  for at in wiring.order {
    var cells: List<Text> = [named.names[at]]
    if named.design.strip is not none { cells.push(named.page_name_for(at)) }

    cells += checkups.map(checkup => count_sheet.cell(named.design, checkup, at).text())
    lines.push(table_row(cells))
  }

  lines
}

fn mode_lines(named: NamedDesign, checkup: Checkup) -> List<Text> {
  var lines: List<Text> = ["", "## Mode: {escaped(names.of_mode(checkup.mode))}", ""]
  start = checkup.report.first_focus() else return lines + ["Nothing can take the focus."]
  lines.push("The focus starts on {escaped(wording.location(named, checkup.mode, start))}.")
  lines.push("")
  for finding in checkup.findings {
    explanation = wording.explanation(named, checkup, finding, in_full: true)
    var line = escaped("{wording.title(named, checkup, finding)}. {explanation}")
    if finding.keys(checkup.report) is some(keys) {
      line.add(" From the start: {keys.map(key => key.label).join(", ")}.")
    }

    lines.push("- {line}")
  }

  if checkup.findings.is_empty() { lines.push("No problems were found.") }
  lines
}

fn intended_lines(named: NamedDesign, wiring: Wiring, checkup: Checkup) -> List<Text> {
  moves = intended_jumps(named.design, wiring, checkup.mode, checkup.report)
  list_under("Marked as intended:", moves.map(jump => wording.move(named, checkup.mode, jump)))
}

fn unchecked_lines(design: Design) -> List<Text> {
  list_under(
    "## Not checked",
    design.unopened_popups()
      .map(popup => "The popup “{names.of_popup(popup)}” wasn't checked, since no mode opens it."),
  )
}

// With no items, the heading is left out too.
fn list_under(heading: Str, items: [Text]) -> List<Text> {
  if items.is_empty() { return [] }
  lines: List<Text> = ["", heading, ""]
  lines + items.map(item => "- {escaped(item)}")
}

fn heading_rows(titles: [Text]) -> List<Text> {
  [table_row(titles), "|" + "-|".repeat(titles.size)]
}

fn table_row(cells: [Text]) -> Text { "| {cells.map(cell => escaped(cell)).join(" | ")} |" }

// Keeps a label from being read as Markdown.
fn escaped(text: Str) -> Text {
  var safe = ""
  for letter in text.chars {
    if letter is '\\' | '|' | '*' | '_' | '`' | '<' | '[' { safe.push('\\') }
    safe.push_char(if letter == '\n' { ' ' } else { letter })
  }

  safe
}
