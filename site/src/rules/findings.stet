// All that's wrong in a mode, as one list with the worst first.
import ./design { Control, Design, Id, Mode }
import ./jumps { Jump, find_jumps }
import ./keys { Key }
import ./report { Report }
import ./routes { Presses, Route }
import ./soundness { is_well_formed }
import ./states { Focus, nothing_else_is_barred }
import ./status { may_have_focus }
import ./tabbing { are_all_tabs }
import ./traps { Trap }
import ./wiring { Wiring }

// A trap has states, and the rest have controls.
pub type Finding =
  | trap(Trap)
  | unreachable(List<Size>)
  | skipped(List<Size>, page: Id?)
  | jump(Jump)

pub type Checkup {
  pub readonly mode: Mode,
  pub readonly report: Report,
  pub readonly findings: List<Finding>,
}
  // The list begins with the report's traps, each with its keys, and has no others.
  claim @findings.size >= @report.traps.size
  claim every place, finding in @findings {
    if place < @report.traps.size {
      finding == :trap(@report.traps[place])
    } else {
      finding is not :trap(_)
    }
  }
  // It calls a control unreachable just when that could take the focus, and no keys lead to it.
  claim every finding in @findings {
    if finding is :unreachable(controls) {
      not controls.is_empty() and every at in controls { @report.cuts_off(at) }
    }
  }
  claim every at in 0..@report.control_count() {
    if @report.cuts_off(at) {
      any finding in @findings { finding is :unreachable(controls) and controls.has(at) }
    }
  }
  // It says that Tab skips a control just when some keys lead to that, and on that page Tab alone
  // doesn't.
  claim every finding in @findings {
    if finding is :skipped(controls, page) {
      not controls.is_empty() and every at in controls { @report.skips(page, at) }
    }
  }
  claim every focus in @report.states.all {
    if @report.skips(focus.page, focus.at) { lists_as_skipped(@findings, focus) }
  }

spec fn lists_as_skipped(findings: [Finding], focus: Focus) -> Bool {
  any finding in findings {
    finding is :skipped(controls, page) and page == focus.page and controls.has(focus.at)
  }
}

// A mode with no findings earns a tick. Every control that can take the focus can then be reached,
// and has a way back on every page.
pub proof fn a_tick_is_earned(checkup: Checkup, at: Size) {
  require checkup.findings.is_empty()
  require at < checkup.report.control_count() and checkup.report.can_focus(at)
  claim checkup.report.reaches(at) and not checkup.report.strands_on_some_page(at)
}

// In a mode with a tick, Tab alone gets to every control that may have the focus, or to its
// one-stop group. It does so on each page that has the control and that keys can show, from the
// start or from that page's tab.
pub proof fn tab_is_enough(design: Design, wiring: Wiring, checkup: Checkup, page: Id?, at: Size) {
  spec report = checkup.report

  require checkup.findings.is_empty()
    and is_well_formed(design)
    and report.is_about(design, wiring, checkup.mode)
  require at < design.controls.size and may_have_focus(design.controls[at], checkup.mode)
  require page is not some(tab) or design.has_page(tab)
  require design.controls[at].is_on(page) and report.entrance(page) is not none

  claim report.entrance(page) is some(entrance) and any presses: Presses {
    spec focus = report.states.all[report.map.after(entrance, presses.keys)]
    are_all_tabs(presses.keys)
      and (focus.page == page or design.is_in_strip(design.controls[focus.at]))
      and (focus.at == at or share_a_stop(design, design.controls[focus.at], design.controls[at]))
  }

  nothing_else_is_barred(report.states, report.map, design, wiring, checkup.mode, at)
  prove not report.skips(page, at)
  prove report.tabs_to(page, at)
}

// In a mode with a tick, keys can show every page whose tab may have the focus.
pub proof fn every_page_shows(design: Design, wiring: Wiring, checkup: Checkup, at: Size) {
  require checkup.findings.is_empty()
    and is_well_formed(design)
    and checkup.report.is_about(design, wiring, checkup.mode)
  require at < design.controls.size and may_have_focus(design.controls[at], checkup.mode)
  require design.is_in_strip(design.controls[at])
  claim checkup.report.entrance(design.controls[at].id) is not none

  spec (report, page) = (checkup.report, some(design.controls[at].id))
  nothing_else_is_barred(report.states, report.map, design, wiring, checkup.mode, at)
  a_tick_is_earned(checkup, at)
  prove report.states.opens.find(page) == at

  prove report.states.find(page, at) is some(state) and report.routes[state] is not none
}

spec fn share_a_stop(design: Design, a: Control, b: Control) -> Bool {
  any group in design.groups {
    group.is_one_stop and a.group == group.id and b.group == group.id
  }
}

pub fn check_every_mode(design: Design, wiring: Wiring) -> List<Checkup> {
  claim result.size == design.modes.size
  claim every place, mode in design.modes {
    result[place].mode == mode and result[place].report.is_about(design, wiring, mode)
  }

  claim every place, mode in design.modes {
    if Report.of(design, wiring, mode) returns report { identical(result[place].report, report) }
  }

  design.modes.map(mode => check(design, wiring, mode))
}

pub fn check(design: Design, wiring: Wiring, mode: Mode) -> Checkup {
  claim result.mode == mode and result.report.is_about(design, wiring, mode)
  claim if Report.of(design, wiring, mode) returns report { identical(result.report, report) }

  report = Report.of(design, wiring, mode)
  var findings = report.traps.map(trap => Finding.trap(trap))
  unreachable = report.unreachable()
  if not unreachable.is_empty() { findings.push(:unreachable(unreachable)) }
  for done, page in report.pages {
    invariant every focus in report.states.all {
      if report.pages[..done].has(focus.page) and report.skips(focus.page, focus.at) {
        lists_as_skipped(findings, focus)
      }
    }

    skipped = report.skipped(page: page)
    if not skipped.is_empty() { findings.push(:skipped(skipped, page)) }
  }

  for jump in find_jumps(design, wiring, mode, report) { findings.push(:jump(jump)) }

  Checkup { mode, report, findings }
}

pub fn Finding.kind(self) -> Str {
  match self {
    :trap(_) => "trap"
    :unreachable(_) => "unreachable"
    :skipped(_, _) => "skipped"
    :jump(_) => "jump"
  }
}

// The controls that a finding is about.
pub fn Finding.controls(self, report: Report) -> List<Size> {
  claim if self is :trap(trap) {
    every at: Size {
      result.has(at) == any state in trap.members { report.control_at(state) == at }
    }
  }

  claim if self is :unreachable(controls) | :skipped(controls, _) { result == controls }

  match self {
    :trap(trap) => once_each(trap.members.map(state => report.control_at(state)))
    :unreachable(controls) | :skipped(controls, _) => controls
    :jump(jump) => [jump.from, jump.to]
  }
}

// Those to light up while this page is showing.
pub fn Finding.controls_on(self, report: Report, page: Id?) -> List<Size> {
  @controls(report).filter(at => match self {
    :trap(trap) => report.states.landing(page, at) is some(state) and trap.members.has(state)
    :unreachable(_) => true
    :skipped(_, own) => own == page
    :jump(jump) => jump.pages.has(page)
  })
}

// The pages that a finding is on. A trap's begin with the one that it's entered on.
pub fn Finding.pages(self, design: Design, report: Report) -> List<Id?> {
  match self {
    :trap(trap) => once_each(([trap.entry] + trap.members).map(state => report.page_at(state)))
    :unreachable(controls) => {
      homes = controls.map(at => design.home_of(design.controls[at]))
      own = report.pages.filter(page => page is not none and homes.has(page))
      if homes.has(none) { once_each(own + report.shown_pages()) } else { own }
    }
    :skipped(_, page) => [page]
    :jump(jump) => jump.pages
  }
}

fn once_each<T: Equal + Copy>(items: [T]) -> List<T> {
  var found = List<T>()
  for item in items {
    if not found.has(item) { found.push(item) }
  }

  found
}

// The keys that show the problem, when they're pressed from the start.
pub fn Finding.keys(self, report: Report) -> Route? {
  claim if self is :trap(trap) { result == trap.keys }

  match self {
    :trap(trap) => trap.keys
    :unreachable(_) | :skipped(_, _) => none
    :jump(jump) =>
      (try report.routes[try report.states.find(jump.pages[0], jump.from)]) + [jump.key]
  }
}

pub fn Checkup.has_jump(self, page: Id?, from: Size, key: Key, to: Size) -> Bool {
  @findings.any(
    finding => finding is :jump(jump)
      and (jump.from, jump.key, jump.to) == (from, key, to)
      and jump.pages.has(page)
  )
}

// How much is wrong in a mode. `unreachable` and `skipped` count controls.
pub data Tally { traps: Int, unreachable: Int, skipped: Int, jumps: Int, dead_ends: Int }

pub fn Checkup.tally(self) -> Tally {
  claim result.traps == @findings.count(finding => finding is :trap(_))

  Tally {
    traps: @report.traps.size,
    unreachable: @report.unreachable().size,
    skipped: Set.of(@report.pages.flat_map(page => @report.skipped(page: page))).size,
    jumps: @findings.count(finding => finding is :jump(jump) and not jump.is_dead_end()),
    dead_ends: @findings.count(finding => finding is :jump(jump) and jump.is_dead_end()),
  }
}
