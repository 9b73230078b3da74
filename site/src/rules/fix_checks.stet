// Judges a proposed fix, by checking every page of every mode again.
import ./design { Design, Id }
import ./findings { Checkup, Finding, check }
import ./jumps { Jump }
import ./report { Report }
import ./wiring { Wiring }

pub spec fn does_no_harm(was: Report, now: Report) -> Bool {
  serves_no_fewer(was, now) and strands_no_more(was, now) and skips_no_more(was, now)
}

// The focus can still get to each control on each page that it could, and back.
spec fn serves_no_fewer(was: Report, now: Report) -> Bool {
  was.states == now.states and every state in 0..was.map.size() {
    if was.serves(state) { now.serves(state) }
  }
}

// The focus can't get stuck anywhere that it couldn't before.
spec fn strands_no_more(was: Report, now: Report) -> Bool {
  was.states == now.states and every state in 0..was.map.size() {
    if now.strands(state) { was.strands(state) }
  }
}

// On no page does Tab come to skip a control that was usable and not skipped.
spec fn skips_no_more(was: Report, now: Report) -> Bool {
  every focus in now.states.all {
    if was.serves_on_some_page(focus.at) and not was.skips(focus.page, focus.at) {
      not now.skips(focus.page, focus.at)
    }
  }
}

// It frees a trap's entry, or one of the controls that were cut off or skipped.
pub spec fn frees(finding: Finding, now: Report) -> Bool {
  match finding {
    :trap(trap) => now.serves(trap.entry)
    :unreachable(controls) => any at in controls { now.serves_on_some_page(at) }
    :skipped(controls, page) => any at in controls {
      now.tabs_to(page, at) and now.states.landing(page, at) is some(state) and now.serves(state)
    }
    :jump(_) => true
  }
}

pub fn is_mended(finding: Finding, now: Checkup) -> Bool {
  claim if result { frees(finding, now.report) }

  match finding {
    :trap(trap) => now.report.is_usable(trap.entry)
    :unreachable(controls) => controls.any(at => now.report.is_usable_somewhere(at))
    :skipped(controls, page) => {
      still_skipped = now.report.skipped(page: page)
      now.report.entrance(page) is not none
        and controls.any(
          at => now.report.states.find(page, at) is not none
            and now.report.is_usable_on(page, at)
            and not still_skipped.has(at)
        )
    }
    :jump(jump) => not now.findings.any(
      other => other is :jump(again)
        and (again.from, again.key) == (jump.from, jump.key)
        and again.pages.any(page => jump.pages.has(page))
    )
  }
}

pub fn spares_every_mode(before: [Checkup], changed: Design, rewired: Wiring) -> Bool {
  claim if result {
    every was in before {
      if Report.of(changed, rewired, was.mode) returns now { does_no_harm(was.report, now) }
    }
  }

  for was in before {
    if not is_no_worse(was, check(changed, rewired, was.mode)) { return false }
  }

  true
}

fn is_no_worse(was: Checkup, now: Checkup) -> Bool {
  require was.report.states == now.report.states
  claim if result { does_no_harm(was.report, now.report) }

  for state in 0..was.report.routes.size {
    if was.report.is_usable(state) and not now.report.is_usable(state) { return false }
    if now.report.is_stuck(state) and not was.report.is_stuck(state) { return false }
  }

  not now.report.pages.any(page => skips_more(was.report, now.report, page))
    and not now.findings.any(finding => finding is :jump(jump) and is_new_jump(was, jump))
}

// The skipped controls are judged one by one, since a shorter list is no new problem.
fn skips_more(was: Report, now: Report, page: Id?) -> Bool {
  claim result == any at: Size {
    now.skips(page, at) and was.serves_on_some_page(at) and not was.skips(page, at)
  }

  skipped = was.skipped(page: page)
  now.skipped(page: page).any(at => was.is_usable_somewhere(at) and not skipped.has(at))
}

// Controls that are freed may bring their own jumps to light, which isn't held against a fix.
fn is_new_jump(was: Checkup, jump: Jump) -> Bool {
  jump.pages.any(
    page => was.report.is_usable_on(page, jump.from)
      and was.report.is_usable_on(page, jump.to)
      and not was.has_jump(page, jump.from, jump.key, jump.to)
  )
}
