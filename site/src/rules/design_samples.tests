// Small designs for the tests.
import ./bounds { Bounds }
import ./design { Control, Design, Group, Id, Kind, Mode, Popup, Wire }
import ./examples { backup_settings }
import ./sample_ids { id_at, with_ids }

pub const section = 10
pub const radios = 11
pub const question = 20

// A control in a cell of a grid.
pub fn cell(
  column: Int,
  row: Int,
  group: Id? = none,
  popup: Id? = none,
  kind: Kind = :button,
) -> Control {
  bounds = Bounds { x: 16 + column * 112, y: 16 + row * 48, width: 96, height: 32 }
  Control { id: 0, kind, label: "", bounds, group, popup }
}

pub fn design_of(controls: [Control]) -> Design {
  Design {
    controls: with_ids(controls),
    groups: [
      Group { id: section, name: "Section" },
      Group { id: radios, name: "Radios", is_one_stop: true },
    ],
    popups: [Popup { id: question, name: "Question" }],
  }
}

pub fn placed(kind: Kind, label: Str, x: Int, y: Int, width: Int, height: Int) -> Control {
  Control { id: 0, kind, label, bounds: Bounds { x, y, width, height } }
}

// A form of two rows, and in the same space a list that the mode hides. Tab is wired by hand round
// the positions in `ring`, and Shift+Tab the other way.
pub fn form_over_hidden_list(ring: [Size]) -> Design {
  var design = design_of([
    placed(:field, "First name", 32, 104, 296, 32),
    placed(:field, "Last name", 376, 104, 296, 32),
    placed(:field, "Email", 32, 160, 296, 32),
    placed(:field, "Phone", 376, 160, 296, 32),
    placed(:list, "Accounts", 32, 104, 296, 200),
  ])
  design.modes = [Mode { id: 1, name: "General", hidden: [104] }]
  for place, at in ring {
    (from, to) = (id_at(at), id_at(ring[(place + 1) % ring.size]))
    design.wires.push(Wire { from, key: :tab, to })
    design.wires.push(Wire { from: to, key: :shift_tab, to: from })
  }

  design
}

// The same form with nothing hidden behind it.
pub fn form(ring: [Size]) -> Design {
  var design = form_over_hidden_list(ring)
  design.controls.truncate(4)
  design.modes[0].hidden.clear()
  design
}

pub const along_the_rows: List<Size> = [0, 1, 2, 3]
pub const down_the_columns: List<Size> = [0, 2, 1, 3]

// The example, told apart from it by its title.
pub fn titled(title: Str) -> Design { Design { ..backup_settings(), title } }
