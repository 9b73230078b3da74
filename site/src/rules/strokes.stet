// The wires to draw for a mode. Each ends where the focus really lands.
import ./design { Design, Id }
import ./findings { Checkup }
import ./hand_wires
import ./keys { Key }
import ./report { Report }
import ./status { can_show }

// Which keys' wires are on show.
pub table Overlay | label: Str {
  tab             | "Tab"
  shift_tab       | "Shift+Tab"
  arrows          | "Arrows"
  off             | "None"
}

pub fn Overlay.of(key: Key) -> Overlay {
  match key {
    :tab => :tab
    :shift_tab => :shift_tab
    else => :arrows
  }
}

pub type Tone = guess | by_hand | jump | trail

// A stroke whose ends are the same marks a Tab or a Shift+Tab that goes nowhere.
pub data Stroke { from: Size, key: Key, to: Size, tone: Tone, passes_over: Bool }

fn stroke_for(design: Design, checkup: Checkup, state: Size, key: Key) -> Stroke {
  report = checkup.report
  landing = report.map.press(state, key)
  (page, from, to) = (report.page_at(state), report.control_at(state), report.control_at(landing))
  tone: Tone = if checkup.has_jump(page, from, key, to) {
    :jump
  } else if hand_wires.target_on(design, page, design.controls[from].id, key) is not none {
    :by_hand
  } else {
    :guess
  }

  Stroke { from, key, to, tone, passes_over: landing != report.map.wire(state, key) }
}

// Of the other pages' moves, only those from tab to tab are drawn.
fn is_drawn_on(report: Report, page: Id?, state: Size, stroke: Stroke) -> Bool {
  opens = report.states.opens
  report.page_at(state) == page
    or (opens[stroke.from] is not none
      and opens[stroke.to] is not none
      and stroke.to != stroke.from)
}

// The guesses come first, so that the others are drawn over them.
pub fn strokes(design: Design, checkup: Checkup, page: Id?, overlay: Overlay) -> List<Stroke> {
  if not can_show(page, checkup.mode) { return [] }
  var found = List<Stroke>()
  for from in 0..design.controls.size {
    state = checkup.report.states.landing(page, from) else continue
    for key in Key.all {
      if not checkup.report.map.can_focus[state] or Overlay.of(key) != overlay { continue }
      stroke = stroke_for(design, checkup, state, key)
      if (stroke.to != from or not key.is_arrow())
          and is_drawn_on(checkup.report, page, state, stroke) {
        found.push(stroke)
      }
    }
  }

  found.sorted_by(stroke => Int(stroke.tone))
}

// The moves of a trial, where `trail` has one more state than there are keys.
pub fn along_trail(
  design: Design,
  checkup: Checkup,
  page: Id?,
  trail: [Size],
  keys: [Key],
) -> List<Stroke> {
  var found = List<Stroke>()
  for step in 1..trail.size {
    state = trail[step - 1]
    stroke = Stroke { ..stroke_for(design, checkup, state, keys[step - 1]), tone: :trail }
    if stroke.to != stroke.from
        and is_drawn_on(checkup.report, page, state, stroke)
        and not found.has(stroke) {
      found.push(stroke)
    }
  }

  found
}
