import ./design { Wire }
import ./design_samples { cell, design_of, question, radios, section }
import ./hiding_samples { Grouping }
import ./walk_samples { Maze, is_skipped }

const everyday = Mode { id: 1, name: "Everyday" }

fn report_of(design: Design, mode: Mode) -> Report { Report.of(design, Wiring.of(design), mode) }

fn counts(report: Report) -> List<Size?> {
  List.filled_by(report.routes.size, at => report.keystrokes(at))
}

fn column(size: Size) -> Design { design_of(List.filled_by(size, row => cell(0, row))) }

test "the far end of a column is one Shift+Tab away" {
  expect counts(report_of(column(5), everyday)) == [0, 1, 2, 2, 1]
}

test "disabled and hidden controls are passed over, and aren't called unreachable" {
  report = report_of(column(5), Mode { ..everyday, disabled: [101], hidden: [104] })
  expect counts(report) == [0, none, 1, 1, none]
  expect report.unreachable() == [] and report.traps == []
}

test "the focus starts where it's asked to, or else at the first control that can take it" {
  design = design_of([cell(0, 2), cell(0, 1), cell(0, 0)])
  expect report_of(design, everyday).start == 2
  expect report_of(design, Mode { ..everyday, start: 100 }).start == 0
  expect report_of(design, Mode { ..everyday, start: 102, disabled: [102] }).start == 1
  expect report_of(design, Mode { ..everyday, hidden: [100, 101, 102] }).start is none
  expect report_of(design_of([]), everyday).start is none
}

test "disabling the way into a one-stop group cuts off the rest of it" {
  design = design_of([cell(0, 0), cell(0, 1, group: radios), cell(0, 2, group: radios)])
  expect report_of(design, everyday).unreachable() == []
  expect report_of(design, Mode { ..everyday, disabled: [101] }).unreachable() == [2]
}

test "a wire can't take the focus out of an open popup, or into a closed one" {
  var design = design_of([cell(0, 0), cell(0, 1, popup: question), cell(1, 1, popup: question)])
  design.wires = [Wire { from: 102, key: :up, to: 100 }, Wire { from: 100, key: :down, to: 101 }]
  open = report_of(design, Mode { ..everyday, popup: question, start: 100 })
  expect open.map.press(2, :up) == 2 and counts(open) == [none, 0, 1]
  expect counts(report_of(design, everyday)) == [0, none, none]
}

test "a trap appears when its only way out is disabled" {
  var design = design_of([cell(0, 0), cell(0, 1, kind: :list), cell(1, 1)])
  design.wires = [
    Wire { from: 101, key: :tab, to: 101 },
    Wire { from: 101, key: :shift_tab, to: 101 },
  ]
  expect report_of(design, everyday).traps == []
  expect report_of(design, Mode { ..everyday, disabled: [102] }).traps
    == [Trap { keys: [:tab], entry: 1, members: [1] }]
}

test "landing on one member counts for all of a one-stop group, but not for another group" {
  var design = design_of([cell(0, 0), cell(0, 1, group: radios), cell(0, 2, group: radios)])
  design.wires = [Wire { from: 100, key: :tab, to: 102 }]
  expect report_of(design, everyday).skipped() == []
  for at in [1, 2] { design.controls[at].group = section }
  expect report_of(design, everyday).skipped() == [1]
}

test "the start counts as landed on, for its group too, though Tab never comes back to it" {
  var design = design_of([cell(0, 0, group: radios), cell(0, 1, group: radios), cell(0, 2)])
  design.wires = [Wire { from: 102, key: :tab, to: 102 }]
  expect report_of(design, everyday).skipped() == []
  expect report_of(design, Mode { ..everyday, start: 102 }).skipped() == [0, 1]
  expect report_of(design_of([]), everyday).skipped() == []
}

test "the skipped controls agree with a slow model" (maze: Maze, groupings: [Grouping; 7]) {
  design = maze.grouped(groupings)
  for mode in design.modes {
    // The model doesn't know the reading order of groups, so it's told the start.
    report = report_of(design, mode)
    started = Mode { ..mode, start: report.start.map(at => design.controls[at].id) }
    expect report.skipped()
      == design.positions_where(control => is_skipped(design, started, control.id))
  }
}
