import ./book_samples { Model, book_from, is_tab }
import ./design { Id, Mode, Wire }
import ./design_samples { cell, design_of, radios }
import ./examples { backup_settings }
import ./hand_wires
import ./hiding_samples { Sample, without_hidden }
import ./names { NamedDesign }
import ./page_samples {
  accounts, add, cancel, dialog, general, host, network, no_proxy, ok, port, system_proxy,
}
import ./sample_checks { checkups_of, first_checkup }
import ./sample_ids { id_at, wire_at }
import ./walk_samples { Maze, expected_cell, is_skipped }
import ./wording

const tab_from_add = Fix.remove(Slot { from: 11, key: :tab })

fn first_fix(design: Design, mode: Size) -> Fix? {
  checkup = copy checkups_of(design)[mode]
  suggest(design, checkup, checkup.findings[0])
}

test "a trap is mended by undoing the wire that made it" {
  expect first_fix(backup_settings(), 0) == tab_from_add
}

test "a dead end is traced to the hidden control whose wire causes it" {
  expect first_fix(backup_settings(), 3) == tab_from_add
}

test "in every mode of the example, the skips are traced to the wire that makes them" {
  design = backup_settings()
  checkup = copy checkups_of(design)[each(0..4)]
  skips =
    checkup.findings.first_where(finding => finding is :skipped(_, _)) else panic("it has some")
  expect suggest(design, checkup, skips) == tab_from_add
}

test "a skipped control is wired from the radio that Tab lands on, not from the one before it" {
  var design = design_of([
    cell(0, 0, group: radios),
    cell(0, 1, group: radios),
    cell(0, 2),
    cell(0, 3),
    cell(0, 4),
  ])

  // The guess would lead to a disabled control, whose own wire skips the fourth as well.
  design.modes = [Mode { id: 1, name: "", disabled: [102] }]
  design.wires = [Wire { from: 100, key: :tab, to: 104 }, Wire { from: 102, key: :tab, to: 104 }]
  expect first_checkup(design).findings == [:skipped([3], none)]
  expect first_fix(design, 0) == Fix.set(Wire { from: 100, key: :tab, to: 103 })
}

test "following the suggestions clears every mode of the example" {
  var design = backup_settings(), count = 0
  while checkups_of(design).find_where(checkup => not checkup.findings.is_empty()) is some(mode) {
    fix = first_fix(design, mode) else panic("there's a suggestion")
    fix.apply(edit design)
    count += 1
    expect count <= 3
  }
}

test "a way in isn't suggested if it leads on to a trap" {
  // The group's first control is disabled, and its last keeps every key for itself.
  var design = design_of([
    cell(0, 0),
    cell(0, 1, group: radios),
    cell(0, 2, group: radios),
    cell(0, 3, group: radios, kind: :dropdown),
    cell(0, 4),
  ])
  design.modes[0].disabled = [101]
  design.wires = [Key.tab, :shift_tab].map(key => Wire { from: 103, key, to: 103 })
  expect first_checkup(design).findings == [:unreachable([2, 3])]
  expect first_fix(design, 0) is none

  design.wires.clear()
  expect first_fix(design, 0) == Fix.set(Wire { from: 100, key: :tab, to: 102 })
}

type Spot = Int where 0 <= it < 6

test "a suggestion never costs a control in any mode" (
  wires: [(Spot, Key, Spot)],
  off: [Spot],
  more_off: [Spot],
) {
  var design = design_of(List.filled_by(6, at => cell(at, 0, kind: :field)))
  for (from, key, to) in wires { hand_wires.set(edit design, id_at(from), key, id_at(to)) }
  design.modes = [
    Mode { id: 1, name: "", disabled: off[..min(off.size, 2)].map(at => id_at(at)) },
    Mode { id: 2, name: "", hidden: more_off[..min(more_off.size, 2)].map(at => id_at(at)) },
  ]

  before = checkups_of(design)
  for finding in before[0].findings {
    var changed = copy design
    (suggest(design, before[0], finding) else continue).apply(edit changed)
    after = checkups_of(changed)
    expect not after[0].findings.has(finding)
    for mode, was in before {
      for at in 0..6 {
        if was.report.keystrokes(at) is none or was.report.is_trapped(at) { continue }
        expect after[mode].report.keystrokes(at) is not none
          and not after[mode].report.is_trapped(at)
      }
    }
  }
}

test "a suggested wire skips no usable control, in the order of what the mode shows" (
  sample: Sample,
) {
  design = sample.design()
  checkup = first_checkup(design)
  bare = without_hidden(design)
  shown = Wiring.of(bare).order.filter_map(at => design.position_of(bare.controls[at].id))
  for finding in checkup.findings {
    some(:set(wire)) = suggest(design, checkup, finding) else continue
    (from, to) = (design.position(wire.from), design.position(wire.to))

    // A wire for skipped controls may pass those that Tab was passing anyway.
    landings = checkup.report.map.trail(checkup.report.start else return, [:tab; 8])
    ring = shown.filter(
      at => at == from
        or at == to
        or if finding is :skipped(_, _) { landings.has(at) } else { checkup.report.is_usable(at) }
    )
    place = ring.find(from) else panic("a wire is only suggested from a control that shows")
    step = if wire.key == :tab { 1 } else { -1 }
    expect ring[(place + step).floor_mod(ring.size)] == to
  }
}

// By the model, whose cell for such a control is a plain number.
fn works(design: Design, mode: Mode, at: Size) -> Bool {
  expected_cell(design, mode, design.controls[at].id).to_int() is not none
}

test "a suggestion brings no new problem to the controls that worked" (maze: Maze) {
  design = maze.design()
  before = checkups_of(design)
  for finding in before[0].findings {
    changed = (suggest(design, before[0], finding) else continue).applied_to(design)
    for place, now in checkups_of(changed) {
      for other in now.findings.filter(other => not before[place].findings.has(other)) {
        expect other.controls(now.report).any(at => not works(design, now.mode, at))
          or (other is :skipped(controls, _)
            and controls.all(at => is_skipped(design, now.mode, design.controls[at].id)))
      }
    }
  }
}

test "a way in isn't suggested if Tab would then skip a control in another mode" {
  // The first mode can't enter the radios, and in the second a field comes before them.
  var design = design_of([
    cell(0, 0),
    cell(0, 1, kind: :field),
    cell(0, 2, group: radios),
    cell(0, 3, group: radios),
    cell(0, 4),
  ])
  design.modes[0].disabled = [101, 102]
  expect first_fix(design, 0) == Fix.set(Wire { from: 100, key: :tab, to: 103 })
  design.modes.push(Mode { id: 2, name: "" })
  expect first_fix(design, 0) == Fix.set(Wire { from: 104, key: :shift_tab, to: 103 })
}

// The model knows nothing of guesses, so a wire that goes back to its guess is set there by hand.
fn spelled_out(fix: Fix, design: Design) -> Fix {
  :remove(slot) = fix else return fix
  guess = Wiring.of(design).on(none).guesses[design.position(slot.from)][Int(slot.key)]
  :set(Wire { from: slot.from, key: slot.key, to: design.controls[guess].id })
}

test "no suggestion makes Tab skip a control that worked, in any mode" (maze: Maze) {
  design = maze.design()
  for checkup in checkups_of(design) {
    for finding in checkup.findings {
      fix = suggest(design, checkup, finding) else continue
      changed = spelled_out(fix, design).applied_to(design)
      for mode in design.modes {
        for at, control in design.controls {
          if not works(design, mode, at) or is_skipped(design, mode, control.id) { continue }
          expect not is_skipped(changed, mode, control.id)
        }
      }
    }
  }
}

type Row = Int where 0 <= it < 24

test "one stray Tab wire that skips controls is always mended, in one step" (
  from: Row,
  to: Row,
  start: Row,
) {
  var design = design_of(List.filled_by(24, row => cell(0, row)))
  design.modes[0].start = id_at(start)
  design.wires = [wire_at(from, :tab, to)]
  checkup = first_checkup(design)
  skips = checkup.findings.first_where(finding => finding is :skipped(_, _)) else return
  fix = suggest(design, checkup, skips) else panic("there's a suggestion")
  expect first_checkup(fix.applied_to(design)).findings == []
}

// The advice for the dialog's first problem, which has to earn the tick.
fn advice_for(wires: [(Id, Key, Id)]) -> Text {
  design = dialog(wires: wires)
  fix = first_fix(design, 0) else panic("there's a suggestion")
  expect first_checkup(fix.applied_to(design)).findings == []
  wording.advice(NamedDesign.of(design), Wiring.of(design), fix)
}

test "a problem on any page is traced to its wire" {
  expect advice_for([(port, :tab, ok)]) == "Put Tab from “Port” back to its guess, “Cancel”."
  expect advice_for([(accounts, :left, accounts), (accounts, :right, accounts)])
    == "Put Left arrow from “Accounts” back to its guess, “Network”."
  expect advice_for([(general, :right, accounts), (accounts, :left, general)])
    == "Put Left arrow from “Accounts” back to its guess, “Network”."
  expect advice_for([(cancel, :shift_tab, ok)])
    == "Put Shift+Tab from “Cancel” back to its guess, which depends on the page."
  expect advice_for([(cancel, :tab, host)])
    == "Put Tab from “Cancel” on the “Network” page back to its guess, “OK”."
  expect advice_for([(cancel, :tab, ok), (cancel, :tab, host)])
    == "Have Tab from “Cancel” on the “Network” page follow its wire for the remaining pages, to “OK”."
}

test "a fix changes just one of a key's wires" {
  design = dialog(wires: [ok, host, add].map(to => (cancel, Key.shift_tab, to)))
  fix = first_fix(design, 0) else panic("there's a suggestion")
  expect fix.applied_to(design).wires == design.wires[1..]
}

test "a new wire on a page leads from that page's own tab" {
  var design = dialog()
  design.modes[0].disabled = [no_proxy]
  expect first_fix(design, 0) == Fix.set(Wire { from: network, key: :tab, to: system_proxy })
}

test "a suggestion keeps its promises on every page, by a slow model" (seed: u16) {
  set_time_limit(3m)
  design = book_from(seed).design()
  checkup = copy checkups_of(design)[seed % 2]
  finding = checkup.findings.get(Int(seed) / 2 % 2) else return
  changed = (suggest(design, checkup, finding) else return).applied_to(design)
  for mode in design.modes {
    (was, now) = (Model.of(design, mode), Model.of(changed, mode))
    usable = was.reached().keys().filter(stand => not was.is_stuck(stand))
    reached = now.reached().keys()
    expect usable.all(stand => reached.has(stand))
    expect reached.all(stand => not now.is_stuck(stand) or was.is_stuck(stand))
    for page in now.shown_pages() {
      skipped = was.skipped(page)
      expect now.skipped(page).all(id => skipped.has(id) or not usable.any(stand => stand.1 == id))
    }
  }
}

// No edit makes one, but a file may have it.
test "a strip with no tabs is advised on as a plain panel is" {
  var design = Design { ..design_of([cell(0, 0), cell(0, 1)]), strip: radios }
  (design.controls[0].label, design.controls[1].label) = ("A", "B")
  design.wires = [Wire { from: 100, key: :tab, to: 100 }]
  fix = first_fix(design, 0) else panic("there's a suggestion")
  expect wording.advice(NamedDesign.of(design), Wiring.of(design), fix)
    == "Put Tab from “A” back to its guess, “B”."
}

test "no suggestion is a new wire that turns the page" {
  set_time_limit(2m)
  for seed in 0..150 {
    design = book_from(seed).design()
    checkup = first_checkup(design)
    for finding in checkup.findings {
      some(:set(wire)) = suggest(design, checkup, finding) else continue
      if is_tab(wire.to) { expect design.page_of(wire.from) == wire.to }
    }
  }
}
