// The keystrokes to every control in every mode, for the table and for the hand-off notes.
import fields
import ./design { Design }
import ./findings { Checkup }
import ./names { NamedDesign }
import ./status { is_switched_off, may_have_focus, status_of }
import ./wiring { Wiring }

pub type Cell = count(Int) | trapped(Int) | unreachable | disabled | hidden | elsewhere

// `worst` is the highest count in any mode, and is `never_reached` if some mode cuts it off.
pub data Row { at: Int, control: Text, page: Text, worst: Int }
pub Row is fields.Fields

const never_reached = Int.max_value()
const never_enabled = -1

pub fn cell(design: Design, checkup: Checkup, at: Size) -> Cell {
  spec report = checkup.report
  claim may_have_focus(design.controls[at], checkup.mode)
    == (result is :count(_) | :trapped(_) | :unreachable)
  claim match result {
    :count(count) => report.takes_exactly(at, count) and not report.strands_on_some_page(at)
    :trapped(count) => report.takes_exactly(at, count) and report.strands_on_some_page(at)
    :unreachable => not report.reaches(at)
    :disabled => checkup.mode.disabled.has(design.controls[at].id)
    :hidden => checkup.mode.hidden.has(design.controls[at].id)
      or is_switched_off(design.controls[at].page, checkup.mode)
    :elsewhere => design.controls[at].popup != checkup.mode.popup
  }

  match status_of(design.controls[at], checkup.mode) {
    :disabled => :disabled
    :hidden => :hidden
    :covered | :closed => :elsewhere
    :enabled => {
      count = checkup.report.keystrokes(at) else return :unreachable
      if checkup.report.is_trapped(at) { :trapped(count) } else { :count(count) }
    }
  }
}

pub fn Cell.text(self) -> Text {
  match self {
    :count(count) => "{count}"
    :trapped(count) => "{count}, trap"
    :unreachable => "∞"
    :disabled => "disabled"
    :hidden => "hidden"
    :elsewhere => "–"
  }
}

fn Cell.cost(self) -> Int {
  match self {
    :count(count) | :trapped(count) => count
    :unreachable => never_reached
    :disabled | :hidden | :elsewhere => never_enabled
  }
}

pub fn rows(named: NamedDesign, wiring: Wiring, checkups: [Checkup]) -> List<Row> {
  claim result.map(row => row.at) == wiring.order

  wiring.order.map(at => Row {
    at,
    control: named.names[at],
    page: named.page_name_for(at),
    worst: checkups.map(checkup => cell(named.design, checkup, at).cost()).max() else never_enabled,
  })
}

pub fn Row.worst_cell(self) -> Cell {
  if @worst == never_reached {
    :unreachable
  } else if @worst == never_enabled {
    :elsewhere
  } else {
    :count(@worst)
  }
}
