// The sentences that describe keys and findings, on the screen and in the hand-off notes.
import ./design { Id, Mode }
import ./findings { Checkup, Finding }
import ./fixes { Fix }
import ./hand_wires { Slot }
import ./jumps { Jump }
import ./keys { Key }
import ./names { NamedDesign }
import ./states { Focus }
import ./status { status_of }
import ./wiring { Wiring }

// One key that's pressed several times in a row.
pub data Run { key: Key, times: Int }

// What someone would press, going by these runs.
pub spec fn spelled_out(runs: [Run]) -> [Key] {
  runs.flat_map(run => range_list(0, run.times).map(_ => run.key))
}

pub fn runs(keys: [Key]) -> List<Run> {
  claim spelled_out(result) == keys

  var found = List<Run>()
  for at, key in keys {
    invariant spelled_out(found) == keys[..at]
    invariant if at > 0 {
      found.last() is some(run) and run.key == keys[at - 1] and run.times >= 1
    }

    if at > 0 and keys[at - 1] == key {
      found[found.size - 1].times += 1
    } else {
      found.push(Run { key, times: 1 })
    }
  }

  found
}

// Unless it's `in_full`, it names a few controls and counts the rest.
pub fn listed(named: NamedDesign, controls: [Size], in_full: Bool = false) -> Text {
  var parts = controls.map(at => named.quoted(at))
  if parts.size > 4 and not in_full { parts = parts[..3] + ["{parts.size - 3} others"] }
  last = parts.pop() else return ""
  if parts.is_empty() { last } else { "{parts.join(", ")} and {last}" }
}

pub fn title(named: NamedDesign, checkup: Checkup, finding: Finding) -> Text {
  match finding {
    :trap(trap) => "Trap at {location(named, checkup.mode, checkup.report.states.all[trap.entry])}"
    :unreachable(controls) => controls.size.with_noun("unreachable control", "unreachable controls")
    :skipped(controls, _) => "Tab skips {controls.size.with_noun("control", "controls")}"
    :jump(jump) if jump.is_dead_end() => "{jump.key.label} stops dead"
    :jump(jump) => "{jump.key.label} jumps backward"
  }
}

pub fn explanation(
  named: NamedDesign,
  checkup: Checkup,
  finding: Finding,
  in_full: Bool = false,
) -> Text {
  controls = listed(named, finding.controls(checkup.report), in_full: in_full)
  place = whereabouts(named, checkup.mode, finding.pages(named.design, checkup.report))
  match finding {
    :trap(_) => "No key takes the focus out of {controls}."
    :unreachable(_) => "No keys lead to {controls}."
    :skipped(_, _) => "Tab alone never gets to {controls}{place}."
    :jump(jump) if jump.is_dead_end() => "It does nothing at {named.quoted(jump.from)}{place}."
    :jump(jump) => "It goes from {named.quoted(jump.from)} to {named.quoted(jump.to)}{place}."
  }
}

pub fn move(named: NamedDesign, mode: Mode, jump: Jump) -> Text {
  wire = "{jump.key.label} from {named.quoted(jump.from)}"
  outcome = if jump.is_dead_end() { "does nothing" } else { "to {named.quoted(jump.to)}" }
  "{wire} {outcome}{whereabouts(named, mode, jump.pages)}."
}

// A control and the page that's showing. A tab's name is its page's too.
pub fn location(named: NamedDesign, mode: Mode, focus: Focus) -> Text {
  if named.design.controls[focus.at].id == focus.page { return named.quoted(focus.at) }
  "{named.quoted(focus.at)}{whereabouts(named, mode, [focus.page])}"
}

// Says why another member of its group can't be chosen.
pub fn mark_holder(named: NamedDesign, at: Size) -> Text {
  page = on_pages(named, [named.design.controls[at].page])
  "{named.quoted(at)}{page} has the mark. Take it off there first."
}

// The end of a sentence about the focus. It's empty while a popup is open, since that's on no page.
fn whereabouts(named: NamedDesign, mode: Mode, pages: [Id?]) -> Text {
  if mode.popup is none { on_pages(named, pages) } else { "" }
}

fn on_pages(named: NamedDesign, pages: [Id?]) -> Text {
  tabs = pages.filter_map(page => named.design.position_of(try page))
  if tabs.is_empty() { return "" }
  " on the {listed(named, tabs, in_full: true)} {if tabs.size == 1 { "page" } else { "pages" }}"
}

// Says why a key doesn't land where its wire points in this mode, if it doesn't.
pub fn detour(named: NamedDesign, checkup: Checkup, page: Id?, at: Size, key: Key) -> Text? {
  report = checkup.report
  from = try report.states.find(page, at)
  if not report.map.can_focus[from] { return none }
  (target, landing) = (report.control_at(report.map.wire(from, key)), report.map.press(from, key))
  reason = match status_of(named.design.controls[target], checkup.mode) {
    :enabled => return none
    :disabled => "disabled"
    :hidden => "hidden"
    :covered => "behind the popup"
    :closed => "in a closed popup"
  }

  outcome = if landing == from {
    "stays put"
  } else {
    "goes on to {named.quoted(report.control_at(landing))}"
  }

  "That's {reason}, so the focus {outcome}."
}

pub fn advice(named: NamedDesign, wiring: Wiring, fix: Fix) -> Text {
  match fix {
    :set(wire) => {
      (from, to) = (named.design.position(wire.from), named.design.position(wire.to))
      "Wire {wire.key.label} from {named.quoted(from)} to {named.quoted(to)}."
    }
    :remove(slot) => advice_to_remove(named, wiring, slot)
  }
}

fn advice_to_remove(named: NamedDesign, wiring: Wiring, slot: Slot) -> Text {
  from = named.design.position(slot.from)
  wire = "{slot.key.label} from {named.quoted(from)}{on_pages(named, [slot.into])}"
  pages: List<Id?> = if slot.own_page(named.design) is some(own) {
    [own]
  } else {
    wiring.usual_pages()
  }

  fallbacks = pages.map(page => slot.fallback(named.design, wiring.on(page).guesses))
  fallback = fallbacks[0]
  if fallbacks.any(other => other != fallback) {
    return "Put {wire} back to its guess, which depends on the page."
  }

  target = if fallback.to == from { "nowhere" } else { named.quoted(fallback.to) }
  if fallback.is_wire {
    return "Have {wire} follow its wire for the remaining pages, to {target}."
  }

  "Put {wire} back to its guess, {target}."
}
