// In a sample design, a control's id is its position plus 100, so that a test notices when one is
// taken for the other. These don't ask the design, so a slow model can use them too.
import ./design { Control, Id, Wire }
import ./keys { Key }

const first_id = 100

pub fn id_at(position: Int) -> Id { first_id + position }

pub fn position_for(id: Id) -> Size { id - first_id }

// A wire between the controls at two positions.
pub fn wire_at(from: Int, key: Key, to: Int) -> Wire {
  Wire { from: id_at(from), key, to: id_at(to) }
}

pub fn with_ids(controls: [Control]) -> List<Control> {
  List.filled_by(controls.size, at => Control { ..controls[at], id: id_at(at) })
}
