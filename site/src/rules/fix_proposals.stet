// Guesses which change of one wire might mend a finding. Nothing here needs a proof, since
// fix_checks.stet judges each proposal.
import ./design { Design, Id, Wire }
import ./findings { Checkup, Finding }
import ./fixes { Fix }
import ./hand_wires { Slot }
import ./keys { Key }
import ./reading_order { flatten }
import ./report { Report }
import ./wiring { PageWiring, Wiring }

// Each one that's tried costs a check of the design.
const most_tries = 16

// They're in the order in which to try them.
pub fn likeliest(design: Design, wiring: Wiring, checkup: Checkup, finding: Finding) -> List<Fix> {
  all = proposals(design, wiring, checkup, finding).filter(fix => not turns_pages(design, fix))
  all[..min(all.size, most_tries)]
}

// Undoing a wire comes first, since that leaves the design simpler, and then making a new one.
fn proposals(design: Design, wiring: Wiring, checkup: Checkup, finding: Finding) -> List<Fix> {
  report = checkup.report
  involved = finding.controls(report)
  if finding is :skipped(_, page) {
    return tab_proposals(design, wiring, checkup, page, involved)
  }

  pages = finding.pages(design, report)
  suspects = filled_slots(design)
    .filter(
      slot => pages.any(
        page => slot.holds_on(design, page)
          and is_suspect(design, wiring.on(page), report, involved, slot)
      )
    )
    .sorted_by(slot => (not involved.has(design.position(slot.from)), Int(slot.key)))
  removals(suspects) + pages.flat_map(
    page => new_wires(design, order_on(design, wiring, checkup, page), report, page, finding)
  )
}

// A shared control's wire to one tab would hold on the other pages too, and lead off them.
fn turns_pages(design: Design, fix: Fix) -> Bool {
  fix is :set(wire) and design.page_of(wire.from) is none and design.has_page(wire.to)
}

fn filled_slots(design: Design) -> List<Slot> { design.wires.map(wire => Slot.of(design, wire)) }

// Half of the tries are left for new wires.
fn removals(suspects: [Slot]) -> List<Fix> {
  suspects[..min(suspects.size, most_tries / 2)].map(slot => Fix.remove(slot))
}

fn wire_between(design: Design, from: Size, key: Key, to: Size) -> Fix {
  :set(Wire { from: design.controls[from].id, key, to: design.controls[to].id })
}

// The reading order of what the mode shows of a page. The other pages' tabs are left out, so that
// no new wire turns the page.
fn order_on(design: Design, wiring: Wiring, checkup: Checkup, page: Id?) -> List<Size> {
  flatten(wiring.shown_stops(design, checkup.mode, page))
    .filter(at => not checkup.report.states.leaves(page, at))
}

// A wire matters if it leaves the controls involved, if the key would lead to them without it, or
// if the focus may be passing along it on its way to somewhere else.
fn is_suspect(
  design: Design,
  wiring: PageWiring,
  report: Report,
  involved: [Size],
  slot: Slot,
) -> Bool {
  from = design.position(slot.from)
  involved.has(from)
    or involved.has(slot.fallback(design, wiring.guesses).to)
    or not report.can_focus(from)
}

// These join a control to its usable neighbors in `order`.
fn new_wires(
  design: Design,
  order: [Size],
  report: Report,
  page: Id?,
  finding: Finding,
) -> List<Fix> {
  involved = finding.controls(report)
  var fixes = List<Fix>()
  for at in order.filter(at => involved.has(at)) {
    for key in [Key.tab, :shift_tab] {
      if finding is :unreachable(_) {
        from = neighbor(order, report, page, at, key.opposite()) else continue
        fixes.push(wire_between(design, from, key, at))
      } else {
        to = neighbor(order, report, page, at, key) else continue
        fixes.push(wire_between(design, at, key, to))
      }
    }
  }

  fixes
}

fn neighbor(order: [Size], report: Report, page: Id?, at: Size, key: Key) -> Size? {
  place = try order.find(at)
  onward = order[place + 1..] + order[..place]
  usable = onward.filter(other => report.is_usable_on(page, other))
  try if key == :tab { usable.first() } else { usable.last() }
}

// Only a Tab wire that Tab really follows can help. A new one leads to a skipped control from the
// last one before it that Tab lands on, and the shortest steps come first.
fn tab_proposals(
  design: Design,
  wiring: Wiring,
  checkup: Checkup,
  page: Id?,
  skipped: [Size],
) -> List<Fix> {
  landed = checkup.report.tab_landings_on(page)
  suspects = filled_slots(design).filter(slot => {
    if slot.key != :tab or not slot.holds_on(design, page) { return false }
    from = design.position(slot.from)
    is_followed = landed[from] or not checkup.report.can_focus(from)
    is_followed and not landed[slot.fallback(design, wiring.on(page).guesses).to]
  })

  order = order_on(design, wiring, checkup, page)
  var steps = List<(Int, Fix)>()
  for place, at in order {
    if not skipped.has(at) { continue }
    earlier = (order[place + 1..] + order[..place]).reversed()
    distance = earlier.find_where(other => landed[other]) else continue
    steps.push((distance, wire_between(design, earlier[distance], :tab, at)))
  }

  removals(suspects) + steps.sorted_by(step => step.0).map(step => step.1)
}
