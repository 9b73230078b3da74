// A design's wires: a guess from the layout for every key, under those that were set by hand.
// They're the same in every mode.
import ./arrows { bearing }
import ./design { Design, Id, Kind, Mode }
import ./focus_map { Wires }
import ./keys { Key }
import ./reading_order { Stop, flatten, is_among, tab_stops }
import ./soundness { names_only_what_exists }

// `stops` has the panel's Tab stops in reading order, and then each popup's.
pub data Wiring { stops: List<Stop>, guesses: List<Wires>, wires: List<Wires> }

pub fn Wiring.of(design: Design) -> Wiring {
  claim result.wires.size == design.controls.size == result.guesses.size

  // The reading order leaves out no control.
  claim if names_only_what_exists(design) {
    every at in 0..design.controls.size { is_among(result.stops, at) }
  }

  // A wire that was set by hand wins over its guess, and changes no other.
  claim if design.is_wired_up() {
    every from, control in design.controls {
      every key: Key {
        spec to = result.wires[from][Int(key)]
        match design.hand_wire(control.id, key) {
          some(id) => to < design.controls.size and design.controls[to].id == id
          none => to == result.guesses[from][Int(key)]
        }
      }
    }
  }

  var stops = List<Stop>()
  var guesses: List<Wires> = List.filled_by(design.controls.size, at => [at; 6])
  layers: List<Id?> = [none] + design.popups.map(popup => some(popup.id))
  for done, popup in layers {
    invariant if names_only_what_exists(design) {
      every at, control in design.controls {
        if layers[..done].has(control.popup) { is_among(stops, at) }
      }
    }

    layer = tab_stops(design, popup)
    guess_tabs(layer, edit guesses)
    guess_arrows(design, flatten(layer), edit guesses)
    stops.extend(layer)
  }

  var wires = copy guesses
  for done, wire in design.wires {
    invariant wires.size == guesses.size
    invariant if design.is_wired_up() {
      every from, control in design.controls {
        every key: Key {
          spec to = wires[from][Int(key)]
          match design.wires[..done].last_where(
            wire => wire.from == control.id and wire.key == key
          ) {
            some(set) => to < design.controls.size and design.controls[to].id == set.to
            none => to == guesses[from][Int(key)]
          }
        }
      }
    }

    from = design.position_of(wire.from) else continue
    wires[from][Int(wire.key)] = design.position_of(wire.to) else continue
  }

  Wiring { stops, guesses, wires }
}

// This has every control, hidden or not. To judge a mode, use `shown_stops`.
pub fn Wiring.reading_order(self) -> List<Size> { flatten(@stops) }

// The Tab stops as someone in this mode sees them. A disabled control is seen, so it's among them.
pub fn Wiring.shown_stops(self, design: Design, mode: Mode) -> List<Stop> {
  if not mode.hidden.is_empty() { return tab_stops(design, mode.popup, without: mode.hidden) }

  // With nothing hidden, the layout needn't be read again.
  @stops.filter(stop => design.controls[stop[0]].popup == mode.popup)
}

// Tab goes to the first control of the next stop, and round from the last stop to the first.
fn guess_tabs(stops: [Stop], edit guesses: List<Wires>) {
  for place, stop in stops {
    for at in stop {
      guesses[at][Int(Key.tab)] = stops[(place + 1) % stops.size][0]
      guesses[at][Int(Key.shift_tab)] = stops[(place - 1).floor_mod(stops.size)][0]
    }
  }
}

// An arrow stays within its control's group, or among the controls that have no group.
fn guess_arrows(design: Design, layer: [Size], edit guesses: List<Wires>) {
  for from in layer {
    control = design.controls[from]
    peers = layer.filter(at => design.controls[at].group == control.group)
    for key in Key.all {
      if key.is_arrow() and not keeps(control.kind, key) {
        guesses[from][Int(key)] = guess_arrow(design, from, key, peers) else from
      }
    }
  }
}

// The nearest control that way. At the edge of a one-stop group, it's the one at the far side.
fn guess_arrow(design: Design, from: Size, key: Key, peers: [Size]) -> Size? {
  controls = design.controls[..]
  own = controls[from].bounds
  nearest = peers
    .filter(at => bearing(own, key, controls[at].bounds).is_in_view())
    .min_by(at => bearing(own, key, controls[at].bounds).rank())
  if nearest is some(at) { return at }
  if not design.is_one_stop(controls[from].group) { return none }

  back = key.opposite()
  try peers
    .filter(at => bearing(own, back, controls[at].bounds).is_straight_ahead())
    .max_by(at => bearing(own, back, controls[at].bounds).ahead)
}

// Whether a control needs an arrow for itself, to move its caret or to change its value.
pub table keeps(kind: Kind, key: Key) -> Bool {
  :field or :slider  | :left or :right => true
  :dropdown or :list | :up or :down    => true
  _                  | _               => false
}
