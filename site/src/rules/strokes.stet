// The wires to draw for a mode. Each ends where the focus really lands.
import ./design { Design }
import ./findings { Checkup }
import ./jumps { Jump }
import ./keys { Key }

// Which keys' wires are on show.
pub table Overlay | label: Str {
  tab             | "Tab"
  shift_tab       | "Shift+Tab"
  arrows          | "Arrows"
  off             | "None"
}

pub fn Overlay.of(key: Key) -> Overlay {
  match key {
    :tab => :tab
    :shift_tab => :shift_tab
    else => :arrows
  }
}

pub type Tone = guess | by_hand | jump | trail

// A stroke whose ends are the same marks a Tab or a Shift+Tab that goes nowhere.
pub data Stroke { from: Size, key: Key, to: Size, tone: Tone, passes_over: Bool }

pub fn stroke_for(design: Design, checkup: Checkup, from: Size, key: Key) -> Stroke {
  map = checkup.report.map
  to = map.press(from, key)
  tone: Tone = if checkup.findings.has(:jump(Jump { from, key, to })) {
    :jump
  } else if design.hand_wire(design.controls[from].id, key) is not none {
    :by_hand
  } else {
    :guess
  }

  Stroke { from, key, to, tone, passes_over: to != map.wire(from, key) }
}

// The guesses come first, so that the others are drawn over them.
pub fn strokes(design: Design, checkup: Checkup, overlay: Overlay) -> List<Stroke> {
  var found = List<Stroke>()
  for from, can_focus in checkup.report.map.can_focus {
    for key in Key.all {
      if not can_focus or Overlay.of(key) != overlay { continue }
      stroke = stroke_for(design, checkup, from, key)
      if stroke.to != from or not key.is_arrow() { found.push(stroke) }
    }
  }

  found.sorted_by(stroke => Int(stroke.tone))
}

// The moves of a trial, where `trail` has one more control than there are keys.
pub fn along_trail(design: Design, checkup: Checkup, trail: [Size], keys: [Key]) -> List<Stroke> {
  var found = List<Stroke>()
  for step in 1..trail.size {
    stroke = Stroke { ..stroke_for(design, checkup, trail[step - 1], keys[step - 1]), tone: :trail }
    if stroke.to != stroke.from and not found.has(stroke) { found.push(stroke) }
  }

  found
}
