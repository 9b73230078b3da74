import ./design { Wire }
import ./design_samples {
  along_the_rows, design_of, down_the_columns, form_over_hidden_list, placed, question, section,
}
import ./examples { backup_settings }
import ./hand_wires
import ./hiding_samples { Sample, without_hidden }
import ./sample_checks { checkups_of, first_checkup }

const list_loops_on = Finding.jump(Jump { from: 9, key: :shift_tab, to: 10 })
const add_loops_back = Finding.jump(Jump { from: 10, key: :tab, to: 9 })

fn dead_end(at: Size, key: Key) -> Finding { :jump(Jump { from: at, key, to: at }) }

test "each of the example's modes has the problems that it was built to show" {
  [first_run, everyday, offline, managed, confirming] =
    checkups_of(backup_settings()) else panic("it has five modes")
  keys: Route = [:shift_tab, :shift_tab, :shift_tab, :shift_tab]
  expect first_run.findings == [
    :trap(Trap { keys, entry: 10, members: [9, 10] }),
    :skipped([12, 13, 14], none),
    list_loops_on,
    add_loops_back,
  ]
  expect everyday.findings == [:skipped([11, 12, 13, 14], none), list_loops_on, add_loops_back]
  expect offline.findings
    == [:unreachable([4, 5]), :skipped([11, 12, 13, 14], none), list_loops_on, add_loops_back]
  expect managed.findings == [
    :skipped([13, 14], none),
    dead_end(3, :tab),
    dead_end(4, :tab),
    dead_end(5, :tab),
    dead_end(13, :shift_tab),
  ]
  expect confirming.findings == []
}

test "the keys that show a jump end with the jump itself" {
  report = checkups_of(backup_settings())[0].report
  expect add_loops_back.keys(report) == some([:shift_tab, :shift_tab, :shift_tab, :shift_tab, :tab])
}

test "a loop that holds the start is no trap, and what it cuts off isn't skipped as well" {
  var design = backup_settings()
  design.modes[0].start = 11
  expect first_checkup(design).findings == [:unreachable([0, 1, 2, 3, 4, 5, 6, 7, 8, 12, 13, 14])]
}

fn counts(checkup: Checkup) -> List<Size?> { checkup.report.routes.map(route => route?.size) }

// The jumps between the second control and the third, when Tab takes them the wrong way round.
const swapped_pair: List<Finding> = [
  :jump(Jump { from: 1, key: :shift_tab, to: 2 }),
  :jump(Jump { from: 2, key: :tab, to: 1 }),
]

test "Tab along a form's rows is no problem, though a hidden list lies over both" {
  general = first_checkup(form_over_hidden_list(along_the_rows))
  expect general.findings == []
  expect counts(general) == [0, 1, 1, 1, none]
}

test "Tab down a form's columns jumps backward, though a hidden list lies over one" {
  expect first_checkup(form_over_hidden_list(down_the_columns)).findings == swapped_pair
}

test "the guesses still go by a hidden control, so they can jump backward" {
  general = first_checkup(form_over_hidden_list([]))
  expect general.report.map.trail(0, [:tab, :tab, :tab]) == down_the_columns
  expect counts(general) == [0, 2, 1, 1, none]
  expect general.findings == swapped_pair
}

test "a hidden member doesn't stretch its group" {
  var design = form_over_hidden_list(along_the_rows)
  for at in [0, 4] { design.controls[at].group = section }
  expect first_checkup(design).findings == []
}

test "a popup is read without its hidden controls too" {
  var design = form_over_hidden_list(along_the_rows)
  for edit control in design.controls { control.popup = question }
  design.modes[0].popup = question
  expect first_checkup(design).findings == []
}

test "a list keeps two columns apart when it's disabled, but not when it's hidden" {
  design = design_of([
    placed(:field, "A", 32, 104, 176, 32),
    placed(:field, "B", 32, 160, 176, 32),
    placed(:field, "C", 464, 104, 176, 32),
    placed(:field, "D", 464, 160, 176, 32),
    placed(:list, "List", 248, 104, 176, 200),
  ])
  wiring = Wiring.of(design)
  expect check(design, wiring, Mode { id: 1, name: "", disabled: [104] }).findings == []
  expect check(design, wiring, Mode { id: 1, name: "", hidden: [104] }).findings
    == [:jump(Jump { from: 2, key: :shift_tab, to: 1 }), :jump(Jump { from: 1, key: :tab, to: 2 })]
}

// The same form, with the list on show down its left side.
fn with_sidebar(ring: [Size]) -> Design {
  var design = Design { ..form_over_hidden_list(ring), width: 880 }
  for at in 0..4 { design.controls[at].bounds.x += 160 }
  design.controls[4].bounds.width = 128
  design.modes[0].hidden.clear()
  design
}

test "a form is read along its rows, though a list runs down beside it" {
  expect first_checkup(with_sidebar([4, 0, 1, 2, 3])).findings == []
  expect first_checkup(with_sidebar([4, 0, 2, 1, 3])).findings == swapped_pair
  expect first_checkup(with_sidebar([])).report.map.trail(4, [:tab; 4]) == [4, 0, 1, 2, 3]
}

test "Tab may wrap round only from the last control that the mode shows" {
  // The hidden list reaches down beside Email, and would have that read before Last name.
  var design = form_over_hidden_list([0, 1, 2])
  design.modes[0].hidden.push(103)
  expect first_checkup(design).findings == []
  design.wires = form_over_hidden_list([0, 2, 1]).wires
  expect first_checkup(design).findings
    == [:jump(Jump { from: 0, key: :shift_tab, to: 1 }), :jump(Jump { from: 1, key: :tab, to: 0 })]
      + swapped_pair
}

// By id, since deleting a control changes the positions of the rest.
fn reported_jumps(design: Design) -> List<Wire> {
  first_checkup(design).findings.filter_map(finding => match finding {
    :jump(jump) => some(jump.as_wire(design))
    else => none
  })
}

test "a mode reports the jumps that it would if its hidden controls were deleted" (sample: Sample) {
  design = sample.design()
  expect reported_jumps(design) == reported_jumps(without_hidden(design))
}

// The guesses go by disabled controls too, so this fails if those are left out of the order.
test "no Tab is called backward that would be guessed from what the mode shows" (sample: Sample) {
  var design = sample.design()
  bare = without_hidden(design)
  design.wires.clear()
  for from, guesses in Wiring.of(bare).on(none).guesses {
    for key in [Key.tab, :shift_tab] {
      hand_wires.set(edit design, bare.controls[from].id, key, bare.controls[guesses[Int(key)]].id)
    }
  }

  expect reported_jumps(design).filter(jump => design.wires.has(jump)) == []
}
