// Suggests one wire to change for a finding. Likely changes are proposed, and each is judged by
// checking every page of every mode again.
import ./design { Design, Id }
import ./edits
import ./findings { Checkup, Finding, check, check_every_mode }
import ./jumps { Jump }
import ./keys { Key }
import ./reading_order { flatten }
import ./report { Report }
import ./wiring { PageWiring, Wiring }

// Each one that's tried costs a check of the design.
const most_tries = 16

// With no `to`, it takes away the wire that leads `into` a page, or else the one that leads into
// none.
pub data Fix { from: Size, key: Key, to: Size?, into: Id? = none }

pub fn Fix.apply(self, edit design: Design) {
  claim any into: Id? {
    edits.differ_in_one_wire(old design, design, (old design).controls[@from].id, @key, into)
  }

  to = @to.map(at => design.controls[at].id)
  from = design.controls[@from].id
  edits.set_wire(edit design, from, @key, to, into: @into)
}

// The design as it would be with the fix.
pub fn Fix.applied_to(self, design: Design) -> Design {
  var changed = copy design
  @apply(edit changed)
  changed
}

// Where the key leads on a page once this wire has been taken away.
pub fn Fix.beneath(self, design: Design, wiring: PageWiring) -> Size {
  if @into is not none and design.hand_wire(design.controls[@from].id, @key) is some(id) {
    return design.position_of(id) else panic("a wire leads to a control")
  }

  wiring.guesses[@from][Int(@key)]
}

// The first proposal that mends the finding, and that makes no mode worse.
pub fn suggest(design: Design, checkup: Checkup, finding: Finding) -> Fix? {
  // In every mode, the focus can still get to each control on each page that it could, and back.
  claim if result is some(fix) and fix.applied_to(design) returns changed {
    every mode in design.modes {
      if Report.of(design, Wiring.of(design), mode) returns was
          and Report.of(changed, Wiring.of(changed), mode) returns now {
        serves_no_fewer(was, now)
      }
    }
  }

  // In no mode can the focus get stuck anywhere that it couldn't before.
  claim if result is some(fix) and fix.applied_to(design) returns changed {
    every mode in design.modes {
      if Report.of(design, Wiring.of(design), mode) returns was
          and Report.of(changed, Wiring.of(changed), mode) returns now {
        strands_no_more(was, now)
      }
    }
  }

  // On no page of any mode does Tab come to skip a control that was usable and not skipped.
  claim if result is some(fix) and fix.applied_to(design) returns changed {
    every mode in design.modes {
      if Report.of(design, Wiring.of(design), mode) returns was
          and Report.of(changed, Wiring.of(changed), mode) returns now {
        skips_no_more(was, now)
      }
    }
  }

  // It frees a trap's entry, or one of the controls that were cut off or skipped.
  claim if result is some(fix)
      and fix.applied_to(design) returns changed
      and Report.of(changed, Wiring.of(changed), checkup.mode) returns now {
    frees(finding, now)
  }

  wiring = Wiring.of(design)
  before = check_every_mode(design, wiring)
  fixes = proposals(design, wiring, checkup, finding).filter(fix => not fix.turns_pages(design))
  for fix in fixes[..min(fixes.size, most_tries)] {
    changed = fix.applied_to(design)
    rewired = Wiring.of(changed)
    if not is_mended(finding, check(changed, rewired, checkup.mode)) { continue }
    if spares_every_mode(before, changed, rewired) { return fix }
  }

  none
}

pub spec fn serves_no_fewer(was: Report, now: Report) -> Bool {
  was.states == now.states and every state in 0..was.map.size() {
    if was.serves(state) { now.serves(state) }
  }
}

pub spec fn strands_no_more(was: Report, now: Report) -> Bool {
  was.states == now.states and every state in 0..was.map.size() {
    if now.strands(state) { was.strands(state) }
  }
}

pub spec fn skips_no_more(was: Report, now: Report) -> Bool {
  every focus in now.states.all {
    if was.serves_on_some_page(focus.at) and not was.skips(focus.page, focus.at) {
      not now.skips(focus.page, focus.at)
    }
  }
}

pub spec fn frees(finding: Finding, now: Report) -> Bool {
  match finding {
    :trap(trap) => now.serves(trap.entry)
    :unreachable(controls) => any at in controls { now.serves_on_some_page(at) }
    :skipped(controls, page) => any at in controls {
      now.tabs_to(page, at) and now.states.landing(page, at) is some(state) and now.serves(state)
    }
    :jump(_) => true
  }
}

fn is_usable(report: Report, state: Size) -> Bool {
  claim result == report.serves(state)

  report.routes[state] is not none and not report.is_stuck(state)
}

fn is_usable_on(report: Report, page: Id?, at: Size) -> Bool {
  report.states.landing(page, at) is some(state) and is_usable(report, state)
}

fn is_usable_somewhere(report: Report, at: Size) -> Bool {
  claim result == report.serves_on_some_page(at)

  report.states.of_control[at].any(state => is_usable(report, state))
}

fn is_mended(finding: Finding, now: Checkup) -> Bool {
  claim if result { frees(finding, now.report) }

  match finding {
    :trap(trap) => is_usable(now.report, trap.entry)
    :unreachable(controls) => controls.any(at => is_usable_somewhere(now.report, at))
    :skipped(controls, page) => {
      still_skipped = now.report.skipped(page: page)
      now.report.entrance(page) is not none
        and controls.any(
          at => now.report.states.find(page, at) is not none
            and is_usable_on(now.report, page, at)
            and not still_skipped.has(at)
        )
    }
    :jump(jump) => not now.findings.any(
      other => other is :jump(again)
        and (again.from, again.key) == (jump.from, jump.key)
        and again.pages.any(page => jump.pages.has(page))
    )
  }
}

fn spares_every_mode(before: [Checkup], changed: Design, rewired: Wiring) -> Bool {
  claim if result {
    every was in before {
      if Report.of(changed, rewired, was.mode) returns now {
        serves_no_fewer(was.report, now)
          and strands_no_more(was.report, now)
          and skips_no_more(was.report, now)
      }
    }
  }

  for was in before {
    if not is_no_worse(was, check(changed, rewired, was.mode)) { return false }
  }

  true
}

fn is_no_worse(was: Checkup, now: Checkup) -> Bool {
  require was.report.states == now.report.states
  claim if result { serves_no_fewer(was.report, now.report) }
  claim if result { strands_no_more(was.report, now.report) }
  claim if result { skips_no_more(was.report, now.report) }

  for state in 0..was.report.routes.size {
    if is_usable(was.report, state) and not is_usable(now.report, state) { return false }
    if now.report.is_stuck(state) and not was.report.is_stuck(state) { return false }
  }

  not now.report.pages.any(page => skips_more(was.report, now.report, page))
    and not now.findings.any(finding => finding is :jump(jump) and is_new_jump(was, jump))
}

// The skipped controls are judged one by one, since a shorter list is no new problem.
fn skips_more(was: Report, now: Report, page: Id?) -> Bool {
  claim result == any at: Size {
    now.skips(page, at) and was.serves_on_some_page(at) and not was.skips(page, at)
  }

  skipped = was.skipped(page: page)
  now.skipped(page: page).any(at => is_usable_somewhere(was, at) and not skipped.has(at))
}

// Controls that are freed may bring their own jumps to light, which isn't held against a fix.
fn is_new_jump(was: Checkup, jump: Jump) -> Bool {
  jump.pages.any(
    page => is_usable_on(was.report, page, jump.from)
      and is_usable_on(was.report, page, jump.to)
      and not was.has_jump(page, jump.from, jump.key, jump.to)
  )
}

// Undoing a wire comes first, since that leaves the design simpler, and then making a new one.
fn proposals(design: Design, wiring: Wiring, checkup: Checkup, finding: Finding) -> List<Fix> {
  report = checkup.report
  involved = finding.controls(report)
  if finding is :skipped(_, page) {
    return tab_proposals(design, wiring, checkup, page, involved)
  }

  pages = finding.pages(design, report)
  suspects = undoings(design)
    .filter(
      fix => pages.any(
        page => fix.holds_on(design, page)
          and is_suspect(design, wiring.on(page), report, involved, fix)
      )
    )
    .sorted_by(fix => (not involved.has(fix.from), Int(fix.key)))
  suspects[..min(suspects.size, most_tries / 2)] + pages.flat_map(
    page => new_wires(order_on(design, wiring, checkup, page), report, page, finding)
  )
}

// A shared control's wire to one tab would hold on the other pages too, and lead off them.
fn Fix.turns_pages(self, design: Design) -> Bool {
  design.controls[@from].page is none
    and @to is some(to)
    and design.is_in_strip(design.controls[to])
}

fn undoings(design: Design) -> List<Fix> {
  design.wires.filter_map(wire => Fix {
    from: try design.position_of(wire.from),
    key: wire.key,
    to: none,
    into: design.page_entered(wire),
  })
}

// Whether the wire that this takes away is followed while a page is showing.
fn Fix.holds_on(self, design: Design, page: Id?) -> Bool {
  from = design.controls[@from]
  from.is_on(page)
    and (@into == page or (@into is none and design.hand_wire(from.id, @key, into: page) is none))
}

// The reading order of what the mode shows of a page. The other pages' tabs are left out, so that
// no new wire turns the page.
fn order_on(design: Design, wiring: Wiring, checkup: Checkup, page: Id?) -> List<Size> {
  flatten(wiring.shown_stops(design, checkup.mode, page))
    .filter(at => not checkup.report.states.leaves(page, at))
}

// A wire matters if it leaves the controls involved, if the key would lead to them without it, or
// if the focus may be passing along it on its way to somewhere else.
fn is_suspect(
  design: Design,
  wiring: PageWiring,
  report: Report,
  involved: [Size],
  fix: Fix,
) -> Bool {
  involved.has(fix.from)
    or involved.has(fix.beneath(design, wiring))
    or not report.can_focus(fix.from)
}

// These join a control to its usable neighbors in `order`.
fn new_wires(order: [Size], report: Report, page: Id?, finding: Finding) -> List<Fix> {
  involved = finding.controls(report)
  var fixes = List<Fix>()
  for at in order.filter(at => involved.has(at)) {
    for key in [Key.tab, :shift_tab] {
      if finding is :unreachable(_) {
        fixes.push(Fix {
          from: neighbor(order, report, page, at, key.opposite()) else continue,
          key,
          to: at,
        })
      } else {
        fixes.push(Fix { from: at, key, to: neighbor(order, report, page, at, key) else continue })
      }
    }
  }

  fixes
}

fn neighbor(order: [Size], report: Report, page: Id?, at: Size, key: Key) -> Size? {
  place = try order.find(at)
  onward = order[place + 1..] + order[..place]
  usable = onward.filter(other => is_usable_on(report, page, other))
  try if key == :tab { usable.first() } else { usable.last() }
}

// Only a Tab wire that Tab really follows can help. A new one leads to a skipped control from the
// last one before it that Tab lands on, and the shortest steps come first.
fn tab_proposals(
  design: Design,
  wiring: Wiring,
  checkup: Checkup,
  page: Id?,
  skipped: [Size],
) -> List<Fix> {
  landed = checkup.report.tab_landings_on(page)
  suspects = undoings(design).filter(fix => {
    is_followed = landed[fix.from] or not checkup.report.can_focus(fix.from)
    fix.key == :tab
      and fix.holds_on(design, page)
      and is_followed
      and not landed[fix.beneath(design, wiring.on(page))]
  })

  order = order_on(design, wiring, checkup, page)
  var steps = List<(Int, Fix)>()
  for place, at in order {
    if not skipped.has(at) { continue }
    earlier = (order[place + 1..] + order[..place]).reversed()
    distance = earlier.find_where(other => landed[other]) else continue
    steps.push((distance, Fix { from: earlier[distance], key: :tab, to: at }))
  }

  suspects[..min(suspects.size, most_tries / 2)]
    + steps.sorted_by(step => step.0).map(step => step.1)
}
