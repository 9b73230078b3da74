// Where each key is guessed to lead while one page is showing, or while none is.
import ./arrows { bearing }
import ./design { Design, Group, Id, Kind }
import ./focus_map { Wires }
import ./keys { Key }
import ./reading_order { Stop, flatten, is_among, tab_stops }
import ./scene { Scene, scene_of, sight_at }

// The panel itself, or one popup.
data Layer { scene: Scene, stops: List<Stop> }

// All that the guesses go by. The panel's layer comes first.
pub type Layout { layers: List<Layer>, groups: List<Group>, page: Id?, size: Size }

pub fn Layout.of(design: Design, page: Id?) -> Layout {
  popups: List<Id?> = [none] + design.popups.map(popup => some(popup.id))
  layers = popups.map(popup => Layer {
    scene: scene_of(design, popup, page, []),
    stops: tab_stops(design, popup, page: page),
  })

  Layout { layers, groups: design.groups, page, size: design.controls.size }
}

pub fn Layout.stops(self) -> List<Stop> { @layers.flat_map(layer => layer.stops) }

// The keys of the other pages' controls go nowhere.
pub fn Layout.guesses(self) -> List<Wires> {
  var guesses: List<Wires> = List.filled_by(@size, at => [at; 6])
  for layer in @layers {
    guess_tabs(layer, @page, edit guesses)
    guess_arrows(layer, @groups, edit guesses)
  }

  guesses
}

// Tab goes to the next stop, and round from the last stop to the first. It enters the strip at the
// showing page's tab, and any other stop at its first control.
fn guess_tabs(layer: Layer, page: Id?, edit guesses: List<Wires>) {
  entries = layer.stops.map(
    stop => stop.first_where(at => sight_at(layer.scene, at).id == page) else stop[0]
  )
  for place, stop in layer.stops {
    for at in stop {
      guesses[at][Int(Key.tab)] = entries[(place + 1) % entries.size]
      guesses[at][Int(Key.shift_tab)] = entries[(place - 1).floor_mod(entries.size)]
    }
  }
}

// An arrow stays within its control's group, or among the controls that have no group.
fn guess_arrows(layer: Layer, groups: [Group], edit guesses: List<Wires>) {
  order = flatten(layer.stops)
  for from in order {
    control = sight_at(layer.scene, from)
    peers = order.filter(at => sight_at(layer.scene, at).group == control.group)
    wraps = groups.any(group => group.id == control.group and group.is_one_stop)
    for key in Key.all {
      if key.is_arrow() and not keeps(control.kind, key) {
        guesses[from][Int(key)] = guess_arrow(layer.scene, from, key, peers, wraps) else from
      }
    }
  }
}

// The nearest control that way. At the edge of a group that `wraps`, it's the one at the far side.
fn guess_arrow(scene: Scene, from: Size, key: Key, peers: [Size], wraps: Bool) -> Size? {
  own = sight_at(scene, from).bounds
  nearest = peers
    .filter(at => bearing(own, key, sight_at(scene, at).bounds).is_in_view())
    .min_by(at => bearing(own, key, sight_at(scene, at).bounds).rank())
  if nearest is some(at) { return at }
  if not wraps { return none }

  back = key.opposite()
  try peers
    .filter(at => bearing(own, back, sight_at(scene, at).bounds).is_straight_ahead())
    .max_by(at => bearing(own, back, sight_at(scene, at).bounds).ahead)
}

// Whether a control needs an arrow for itself, to move its caret or to change its value.
pub table keeps(kind: Kind, key: Key) -> Bool {
  :field or :slider  | :left or :right => true
  :dropdown or :list | :up or :down    => true
  _                  | _               => false
}
