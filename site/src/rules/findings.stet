// All that's wrong in a mode, as one list with the worst first.
import ./design { Design, Mode }
import ./jumps { Jump, find_jumps }
import ./report { Report }
import ./routes { Route }
import ./traps { Trap }
import ./wiring { Wiring }

pub type Finding = trap(Trap) | unreachable(List<Size>) | jump(Jump)

pub data Checkup { mode: Mode, report: Report, findings: List<Finding> }

pub fn check_every_mode(design: Design, wiring: Wiring) -> List<Checkup> {
  design.modes.map(mode => check(design, wiring, mode))
}

pub fn check(design: Design, wiring: Wiring, mode: Mode) -> Checkup {
  report = Report.of(design, wiring, mode)
  var findings = report.traps.map(trap => Finding.trap(trap))
  unreachable = report.unreachable()
  if not unreachable.is_empty() { findings.push(:unreachable(unreachable)) }
  for jump in find_jumps(design, wiring, mode, report) { findings.push(:jump(jump)) }
  Checkup { mode, report, findings }
}

pub fn Finding.kind(self) -> Str {
  match self {
    :trap(_) => "trap"
    :unreachable(_) => "unreachable"
    :jump(_) => "jump"
  }
}

// The controls that a finding is about.
pub fn Finding.controls(self) -> List<Size> {
  match self {
    :trap(trap) => trap.members
    :unreachable(controls) => controls
    :jump(jump) => [jump.from, jump.to]
  }
}

// The keys that show the problem, when they're pressed from the start.
pub fn Finding.keys(self, report: Report) -> Route? {
  match self {
    :trap(trap) => trap.keys
    :unreachable(_) => none
    :jump(jump) => (try report.routes[jump.from]) + [jump.key]
  }
}

// How much is wrong in a mode. `unreachable` counts controls.
pub data Tally { traps: Int, unreachable: Int, jumps: Int, dead_ends: Int }

pub fn Checkup.tally(self) -> Tally {
  Tally {
    traps: @report.traps.size,
    unreachable: @report.unreachable().size,
    jumps: @findings.count(finding => finding is :jump(jump) and not jump.is_dead_end()),
    dead_ends: @findings.count(finding => finding is :jump(jump) and jump.is_dead_end()),
  }
}
