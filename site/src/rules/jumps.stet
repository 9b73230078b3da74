// Finds the keys that do what a person wouldn't expect: jump backward, or stop dead.
import ./arrows { bearing }
import ./design { Design, Id, Mode, Wire }
import ./keys { Key }
import ./reading_order { Stop, flatten }
import ./report { Report }
import ./scene { Scene, differ_only_in, same_scene, scene_of, sight_at }
import ./soundness { is_well_formed }
import ./wiring { Wiring }

// `to` is where the focus lands, after passing over any controls that can't take it. `pages` has
// those on which this move is a jump.
pub data Jump { from: Size, key: Key, to: Size, pages: List<Id?> = [none] }

// What a mode shows of one page.
data View { page: Id?, scene: Scene, stops: List<Stop> }

pub fn Jump.is_dead_end(self) -> Bool { @to == @from }

// A jump as a design saves it, once it's accepted.
pub fn Jump.as_wire(self, design: Design) -> Wire {
  Wire { from: design.controls[@from].id, key: @key, to: design.controls[@to].id }
}

// The jumps that a person could really make, in the reading order of what the mode shows, apart
// from those that are intended.
pub fn find_jumps(design: Design, wiring: Wiring, mode: Mode, report: Report) -> List<Jump> {
  jumps_across(views_of(design, wiring, mode, report), design.intended, report)
}

// The moves that would be jumps in this mode, if they weren't marked as intended.
pub fn intended_jumps(design: Design, wiring: Wiring, mode: Mode, report: Report) -> List<Jump> {
  jumps_across(views_of(design, wiring, mode, report), [], report)
    .filter(jump => design.intended.has(jump.as_wire(design)))
}

// Wherever a mode's hidden controls are, even in a closed popup, and whatever was guessed from
// them, the same moves of the focus are reported as jumps.
pub proof fn hidden_controls_have_no_say(
  a: Design,
  b: Design,
  wiring_a: Wiring,
  wiring_b: Wiring,
  mode: Mode,
  report: Report,
) {
  require not mode.hidden.is_empty() and differ_only_in(a, b, mode.hidden)
  require a.groups == b.groups and a.intended == b.intended
  require report.is_about(a, wiring_a, mode)
  claim if find_jumps(a, wiring_a, mode, report) returns of_a
      and find_jumps(b, wiring_b, mode, report) returns of_b {
    of_a == of_b
  }

  // The order and the jumps read the controls only through the scene.
  prove every page: Id? {
    if view_of(a, wiring_a, mode, page) returns in_a
        and view_of(b, wiring_b, mode, page) returns in_b {
      identical(in_a, in_b)
    }
  } by {
    same_scene(a, b, mode.popup, page, mode.hidden)
  }

  prove if views_of(a, wiring_a, mode, report) returns in_a
      and views_of(b, wiring_b, mode, report) returns in_b {
    identical(in_a, in_b)
  }
}

fn views_of(design: Design, wiring: Wiring, mode: Mode, report: Report) -> List<View> {
  claim result.size == report.shown_pages().size
  claim every place, page in report.shown_pages() {
    view_of(design, wiring, mode, page) returns _
      and identical(result[place], view_of(design, wiring, mode, page))
  }

  report.shown_pages().map(page => view_of(design, wiring, mode, page))
}

fn view_of(design: Design, wiring: Wiring, mode: Mode, page: Id?) -> View {
  View {
    page,
    scene: scene_of(design, mode.popup, page, mode.hidden),
    stops: wiring.shown_stops(design, mode, page),
  }
}

// A move that's a jump on several pages is listed once.
fn jumps_across(views: [View], intended: [Wire], report: Report) -> List<Jump> {
  var pages_of = Map<Jump, List<Id?>>()
  for view in views {
    for jump in jumps_in(view, intended, report) {
      pages_of.get_or_insert(jump, []).push(view.page)
    }
  }

  pages_of.map((jump, pages) => Jump { ..jump, pages })
}

fn jumps_in(view: View, intended: [Wire], report: Report) -> List<Jump> {
  page = view.page
  scene = view.scene
  stops = view.stops
    .map(
      stop => stop.filter(
        at => report.states.landing(page, at) is some(state) and report.routes[state] is not none
      )
    )
    .filter(stop => not stop.is_empty())
  order = flatten(stops)
  var places = List<Size?>.filled(scene.size, none)
  for place, at in order { places[at] = place }

  var jumps = List<Jump>()
  for from in order {
    // Another page's tab can be landed on from here, but its keys are pressed on its own page.
    state = report.states.find(page, from) else panic("the page shows it")
    if report.routes[state] is none { continue }
    for key in Key.all {
      jump = Jump { from, key, to: report.control_at(report.map.press(state, key)) }
      is_surprising = match key {
        :tab | :shift_tab if jump.is_dead_end() => stops.size > 1
        :tab => goes_back(stops, places, jump.from, jump.to)
        :shift_tab => goes_back(stops, places, jump.to, jump.from)
        else => goes_against_arrow(scene, order, jump)
      }

      if not is_surprising { continue }
      wire = Wire { from: sight_at(scene, from).id, key, to: sight_at(scene, jump.to).id }
      if not intended.has(wire) { jumps.push(jump) }
    }
  }

  jumps
}

// Going round from the last stop to the first is expected.
fn goes_back(stops: [Stop], places: [Size?], from: Size, to: Size) -> Bool {
  wraps = stops[stops.size - 1].has(from) and stops[0].has(to)
  not wraps and place_in(places, to) < place_in(places, from)
}

fn place_in(places: [Size?], at: Size) -> Size {
  places[at] else panic("a key only leads to a control that can be reached")
}

// Going round from a group's edge in a straight line is expected, if that's to its other edge or to
// the farthest member in that line.
fn goes_against_arrow(scene: Scene, order: [Size], jump: Jump) -> Bool {
  (from, to) = (sight_at(scene, jump.from), sight_at(scene, jump.to))
  behind = bearing(from.bounds, jump.key.opposite(), to.bounds)
  if behind.ahead < 0 { return false }

  wraps = from.group == to.group
    and behind.is_straight_ahead()
    and is_at_edge(scene, order, jump.from, jump.key)
    and (is_at_edge(scene, order, jump.to, jump.key.opposite())
      or (from.group is not none and is_farthest_behind(scene, order, jump)))
  not wraps
}

fn is_at_edge(scene: Scene, order: [Size], at: Size, key: Key) -> Bool {
  not has_member_ahead(scene, order, at, key, 0)
}

fn is_farthest_behind(scene: Scene, order: [Size], jump: Jump) -> Bool {
  back = jump.key.opposite()
  gap = bearing(sight_at(scene, jump.from).bounds, back, sight_at(scene, jump.to).bounds).ahead
  not has_member_ahead(scene, order, jump.from, back, gap + 1)
}

// Whether one of a control's group is straight ahead of it, and at least `gap` away.
fn has_member_ahead(scene: Scene, order: [Size], at: Size, key: Key, gap: Int) -> Bool {
  control = sight_at(scene, at)
  order.any(place => {
    other = sight_at(scene, place)
    way = bearing(control.bounds, key, other.bounds)
    other.group == control.group and way.is_straight_ahead() and way.ahead >= gap
  })
}

// Stops a jump from being reported.
pub fn mark_intended(edit design: Design, jump: Wire) {
  claim if is_well_formed(old design) { is_well_formed(design) }

  if design.control(jump.from) is none or design.control(jump.to) is none { return }
  design.intended.push(jump)
}
