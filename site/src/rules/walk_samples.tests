// Generated panels that are full of traps, and a slow model of the focus in them. The model goes by
// ids and by README.md, and shares no code with the checks.
import random
import ./design { Design, Id, Mode }
import ./design_samples { cell, design_of, question }
import ./hiding_samples { Grouping }
import ./keys { Key }
import ./sample_ids { id_at, wire_at }

pub type Spot = Int where 0 <= it < 7

pub data Settings { is_open: Bool, start: Spot?, disabled: Spot?, hidden: Spot? }

// Each control's Tab and Up arrow lead where they're told, and `more` rewires any key.
pub data Maze { targets: [(Spot, Spot); 7], more: List<(Spot, Key, Spot)>, modes: [Settings; 2] }

// A column of five controls, and two more in a popup. Every wire is set by hand.
pub fn Maze.design(self) -> Design {
  var design =
    design_of(List.filled_by(7, row => cell(0, row, popup: if row >= 5 { question } else { none })))
  for at, (tab, up) in @targets {
    design.controls[at].label = "C{at}"
    for key in Key.all {
      to = match key {
        :tab => tab
        :up => up
        else => at
      }

      design.wires.push(wire_at(at, key, to))
    }
  }

  for (from, key, to) in @more { design.wires.push(wire_at(from, key, to)) }

  design.modes = List.filled_by(2, at => @modes[at].mode(at))
  design
}

// The same, with some of the controls in a one-stop group and some in a plain one.
pub fn Maze.grouped(self, groupings: [Grouping; 7]) -> Design {
  var design = @design()
  for at, grouping in groupings { design.controls[at].group = grouping.group() }
  design
}

fn Settings.mode(self, at: Size) -> Mode {
  Mode {
    id: 1 + at,
    name: "M{at}",
    popup: if @is_open { question } else { none },
    start: @start.map(spot => id_at(spot)),
    disabled: if @disabled is some(spot) { [id_at(spot)] } else { [] },
    hidden: if @hidden is some(spot) { [id_at(spot)] } else { [] },
  }
}

pub fn maze_from(seed: Int) -> Maze {
  var rng = random.new(u64(seed)), maze = two_traps
  for edit pair in maze.targets { pair = (rng.below(7), rng.below(7)) }
  for _ in 0..4 {
    maze.more.push((rng.below(7), Key.all[rng.below(6)], rng.below(7)))
  }

  for edit mode in maze.modes {
    mode = Settings {
      is_open: rng.below(5) == 0,
      start: rng.below(7),
      disabled: rng.below(7),
      hidden: rng.below(7),
    }
  }

  maze
}

pub fn takes_focus(design: Design, mode: Mode, id: Id) -> Bool {
  design.controls.any(control => control.id == id and control.popup == mode.popup)
    and not (mode.disabled + mode.hidden).has(id)
}

pub fn start_of(design: Design, mode: Mode) -> Id? {
  if mode.start is some(id) and takes_focus(design, mode, id) { return id }
  design.controls.map(control => control.id).first_where(id => takes_focus(design, mode, id))
}

pub fn landing(design: Design, mode: Mode, from: Id, key: Key) -> Id {
  var at = from, passed = List<Id>()
  while not passed.has(at) {
    passed.push(at)
    at = design.wires.reversed().first_where(wire => wire.from == at and wire.key == key)?.to
      else at
    if takes_focus(design, mode, at) { return at }
  }

  from
}

pub fn fewest_keys(design: Design, mode: Mode, from: Id, to: Id) -> Int? {
  var within = Set.of([from])
  for count in 0..design.controls.size {
    if within.has(to) { return count }
    for at in copy within {
      for key in Key.all { within.add(landing(design, mode, at, key)) }
    }
  }

  none
}

pub fn is_skipped(design: Design, mode: Mode, id: Id) -> Bool {
  var at = start_of(design, mode) else return false
  if fewest_keys(design, mode, at, id) is none { return false }
  group = design.control(id)?.group
  is_one_stop = design.groups.any(other => other.id == group and other.is_one_stop)
  for _ in design.controls {
    if at == id or (is_one_stop and design.control(at)?.group == group) { return false }
    at = landing(design, mode, at, :tab)
  }

  true
}

// What the table and the notes should say of a control.
pub fn expected_cell(design: Design, mode: Mode, id: Id) -> Text {
  popup = design.control(id)?.popup
  if mode.hidden.has(id) and (popup is none or popup == mode.popup) { return "hidden" }
  if popup != mode.popup { return "–" }
  if mode.disabled.has(id) { return "disabled" }
  start = start_of(design, mode) else panic("this control could be the start")
  count = fewest_keys(design, mode, start, id) else return "∞"
  if fewest_keys(design, mode, id, start) is none { "{count}, trap" } else { "{count}" }
}

pub fn expected_worst(design: Design, id: Id) -> Text {
  cells = design.modes.map(mode => expected_cell(design, mode, id))
  if cells.has("∞") { return "∞" }
  worst = cells.filter_map(text => text.cut(',').0.to_int()).max() else return "–"
  "{worst}"
}

// A start with two ways out, each into a dead end of its own, and a control that nothing leads to.
pub const two_traps = Maze {
  targets: [(1, 3), (0, 2), (2, 2), (3, 3), (0, 0), (6, 5), (5, 6)],
  more: [],
  modes: [
    Settings { is_open: false, start: none, disabled: none, hidden: none },
    Settings { is_open: false, start: 4, disabled: 3, hidden: none },
  ],
}
