// All that's wrong in a mode, as one list with the worst first.
import ./design { Control, Design, Mode }
import ./jumps { Jump, find_jumps }
import ./report { Report }
import ./routes { Presses, Route }
import ./status { may_have_focus }
import ./tabbing { are_all_tabs }
import ./traps { Trap }
import ./wiring { Wiring }

pub type Finding = trap(Trap) | unreachable(List<Size>) | skipped(List<Size>) | jump(Jump)

pub type Checkup {
  pub readonly mode: Mode,
  pub readonly report: Report,
  pub readonly findings: List<Finding>,
}
  // The list begins with the report's traps, each with its keys, and has no others.
  claim @findings.size >= @report.traps.size
  claim every place, finding in @findings {
    if place < @report.traps.size {
      finding == :trap(@report.traps[place])
    } else {
      finding is not :trap(_)
    }
  }
  // It calls a control unreachable just when that could take the focus, and no keys lead to it.
  claim every finding in @findings {
    if finding is :unreachable(controls) {
      not controls.is_empty() and every at in controls { @report.cuts_off(at) }
    }
  }
  claim every at in 0..@report.map.size() {
    if @report.cuts_off(at) {
      any finding in @findings { finding is :unreachable(controls) and controls.has(at) }
    }
  }
  // It says that Tab skips a control just when some keys lead to that, and Tab alone doesn't.
  claim every finding in @findings {
    if finding is :skipped(controls) {
      not controls.is_empty() and every at in controls { @report.skips(at) }
    }
  }
  claim every at in 0..@report.map.size() {
    if @report.skips(at) {
      any finding in @findings { finding is :skipped(controls) and controls.has(at) }
    }
  }

// A mode with no findings earns a tick. Every control that can take the focus can then be reached,
// and has a way back.
pub proof fn a_tick_is_earned(checkup: Checkup, at: Size) {
  require checkup.findings.is_empty()
  require at < checkup.report.map.size() and checkup.report.map.can_focus[at]
  claim checkup.report.leads_to(at) and not checkup.report.strands(at)
}

// In a mode with a tick, Tab alone gets from the start to every control that may have the focus, or
// to its one-stop group.
pub proof fn tab_is_enough(design: Design, wiring: Wiring, checkup: Checkup, at: Size) {
  require checkup.findings.is_empty() and checkup.report.is_about(design, wiring, checkup.mode)
  require at < design.controls.size and may_have_focus(design.controls[at], checkup.mode)
  claim checkup.report.start is some(start) and any presses: Presses {
    spec landing = checkup.report.map.after(start, presses.keys)
    are_all_tabs(presses.keys)
      and (landing == at or share_a_stop(design, design.controls[landing], design.controls[at]))
  }
}

spec fn share_a_stop(design: Design, a: Control, b: Control) -> Bool {
  any group in design.groups {
    group.is_one_stop and a.group == group.id and b.group == group.id
  }
}

pub fn check_every_mode(design: Design, wiring: Wiring) -> List<Checkup> {
  claim result.size == design.modes.size
  claim every place, mode in design.modes {
    result[place].mode == mode and result[place].report.is_about(design, wiring, mode)
  }

  claim every place, mode in design.modes {
    if Report.of(design, wiring, mode) returns report { identical(result[place].report, report) }
  }

  design.modes.map(mode => check(design, wiring, mode))
}

pub fn check(design: Design, wiring: Wiring, mode: Mode) -> Checkup {
  claim result.mode == mode and result.report.is_about(design, wiring, mode)
  claim if Report.of(design, wiring, mode) returns report { identical(result.report, report) }

  report = Report.of(design, wiring, mode)
  var findings = report.traps.map(trap => Finding.trap(trap))
  unreachable = report.unreachable()
  if not unreachable.is_empty() { findings.push(:unreachable(unreachable)) }
  skipped = report.skipped()
  if not skipped.is_empty() { findings.push(:skipped(skipped)) }
  for jump in find_jumps(design, wiring, mode, report) { findings.push(:jump(jump)) }
  Checkup { mode, report, findings }
}

pub fn Finding.kind(self) -> Str {
  match self {
    :trap(_) => "trap"
    :unreachable(_) => "unreachable"
    :skipped(_) => "skipped"
    :jump(_) => "jump"
  }
}

// The controls that a finding is about.
pub fn Finding.controls(self) -> List<Size> {
  claim if self is :trap(trap) { result == trap.members }
  claim if self is :unreachable(controls) | :skipped(controls) { result == controls }

  match self {
    :trap(trap) => trap.members
    :unreachable(controls) | :skipped(controls) => controls
    :jump(jump) => [jump.from, jump.to]
  }
}

// The keys that show the problem, when they're pressed from the start.
pub fn Finding.keys(self, report: Report) -> Route? {
  claim if self is :trap(trap) { result == trap.keys }

  match self {
    :trap(trap) => trap.keys
    :unreachable(_) | :skipped(_) => none
    :jump(jump) => (try report.routes[jump.from]) + [jump.key]
  }
}

// How much is wrong in a mode. `unreachable` and `skipped` count controls.
pub data Tally { traps: Int, unreachable: Int, skipped: Int, jumps: Int, dead_ends: Int }

pub fn Checkup.tally(self) -> Tally {
  claim result.traps == @findings.count(finding => finding is :trap(_))

  Tally {
    traps: @report.traps.size,
    unreachable: @report.unreachable().size,
    skipped: @report.skipped().size,
    jumps: @findings.count(finding => finding is :jump(jump) and not jump.is_dead_end()),
    dead_ends: @findings.count(finding => finding is :jump(jump) and jump.is_dead_end()),
  }
}
