// Runs the checks on a sample design. All but `checkups_of` are about its first mode.
import ./count_sheet
import ./design { Design, Id }
import ./findings { Checkup, check, check_every_mode }
import ./keys { Key }
import ./names { NamedDesign }
import ./wiring { Wiring }
import ./wording

pub fn checkups_of(design: Design) -> List<Checkup> { check_every_mode(design, Wiring.of(design)) }

pub fn first_checkup(design: Design) -> Checkup {
  check(design, Wiring.of(design), design.modes[0])
}

// Each problem's title and explanation.
pub fn problems(design: Design) -> List<Text> {
  (named, checkup) = (NamedDesign.of(design), first_checkup(design))
  checkup.findings.map(finding => {
    title = wording.title(named, checkup, finding)
    "{title}. {wording.explanation(named, checkup, finding, in_full: true)}"
  })
}

// What the table says of each control, in the order that they were made.
pub fn cells(design: Design) -> Text {
  checkup = first_checkup(design)
  List.filled_by(design.controls.size, at => count_sheet.cell(design, checkup, at).text()).join(" ")
}

// The controls that the focus lands on, from the start.
pub fn trail(design: Design, keys: [Key]) -> List<Text> {
  report = copy first_checkup(design).report
  report.map.trail(report.start else return [], keys)
    .map(state => design.controls[report.control_at(state)].label)
}

pub fn started_on(take design: Design, start: Id) -> Design {
  design.modes[0].start = start
  design
}
