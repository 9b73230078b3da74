// Generated panels whose mode hides some controls, and the same panels with those deleted.
import ./bounds
import ./control_edits
import ./design { Control, Design, Id, Mode }
import ./design_samples { cell, design_of, question, radios, section }
import ./hand_wires
import ./keys { Key }
import ./mode_edits { Setting, apply_setting }
import ./report { Report }
import ./sample_ids { id_at }
import ./wiring { Wiring }

pub type Step = Int where 0 <= it < 4
pub type Spot = Int where 0 <= it < 8
pub type Grouping = loose | in_section | in_radios

// A control that may reach over several rows and columns, and so tie its neighbors together.
pub data Piece {
  column: Step,
  row: Step,
  more_columns: Step,
  more_rows: Step,
  grouping: Grouping,
  setting: Setting,
}

// `pieces` are in the open popup if there is one, with `elsewhere` behind it. Otherwise they're on
// the panel, and `elsewhere` is in a closed popup.
pub data Sample {
  pieces: [Piece; 7],
  elsewhere: Piece,
  is_popup: Bool,
  start: Spot?,
  wires: List<(Spot, Key, Spot)>,
}

pub fn Sample.design(self) -> Design {
  open: Id? = if @is_popup { question } else { none }
  other: Id? = if @is_popup { none } else { question }
  var design = design_of(@pieces.map(piece => piece.control(open)) + [@elsewhere.control(other)])
  var mode = Mode { id: 1, name: "", popup: open, start: @start.map(at => id_at(at)) }
  for at, piece in @pieces { apply_setting(edit mode, [id_at(at)], piece.setting) }
  apply_setting(edit mode, [id_at(7)], @elsewhere.setting)
  design.modes = [mode]
  for (from, key, to) in @wires { hand_wires.set(edit design, id_at(from), key, id_at(to)) }
  design
}

pub fn Grouping.group(self) -> Id? {
  match self {
    :loose => none
    :in_section => section
    :in_radios => radios
  }
}

pub fn Piece.control(self, popup: Id?) -> Control {
  first = cell(@column, @row, group: @grouping.group(), popup: popup)
  last = cell(@column + @more_columns, @row + @more_rows)
  Control { ..first, bounds: bounds.around([first.bounds, last.bounds]) else panic("it has two") }
}

// What someone in the first mode sees and can do, with nothing hidden behind it. The start is set,
// and every key is wired by hand to where it landed.
pub fn without_hidden(design: Design) -> Design {
  report = Report.of(design, Wiring.of(design), design.modes[0])
  var bare = copy design
  bare.modes[0].start = report.start.map(at => design.controls[at].id)
  for from, control in design.controls {
    for key in Key.all {
      hand_wires.set(edit bare, control.id, key, design.controls[report.map.press(from, key)].id)
    }
  }

  control_edits.remove_controls(edit bare, design.modes[0].hidden)
  bare
}
