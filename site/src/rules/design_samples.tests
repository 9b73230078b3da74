// Small designs for the tests. A control's id is its position plus 100, so that a test notices when
// one is taken for the other.
import ./bounds { Bounds }
import ./design { Control, Design, Group, Id, Kind, Popup }

pub const section = 10
pub const radios = 11
pub const question = 20

// A control in a cell of a grid.
pub fn cell(
  column: Int,
  row: Int,
  group: Id? = none,
  popup: Id? = none,
  kind: Kind = :button,
) -> Control {
  bounds = Bounds { x: 16 + column * 112, y: 16 + row * 48, width: 96, height: 32 }
  Control { id: 0, kind, label: "", bounds, group, popup }
}

pub fn design_of(take controls: List<Control>) -> Design {
  for at in 0..controls.size { controls[at].id = 100 + at }
  Design {
    controls,
    groups: [
      Group { id: section, name: "Section" },
      Group { id: radios, name: "Radios", is_one_stop: true },
    ],
    popups: [Popup { id: question, name: "Question" }],
  }
}
