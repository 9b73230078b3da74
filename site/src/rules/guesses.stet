// Where each key is guessed to lead while one page is showing, or while none is.
import ./arrows { bearing }
import ./bounds { Bounds }
import ./design { Design, Group, Id, Kind }
import ./focus_map { Wires }
import ./keys { Key }
import ./reading_order { Stop, flatten, is_among, tab_stops }
import ./scene { Scene, scene_of, sight_at }
import ./soundness { names_only_what_exists }

// The panel itself, or one popup.
data Layer { scene: Scene, stops: List<Stop> }

// All that the guesses go by. The panel's layer comes first, and `chosen` has only this page's.
pub type Layout {
  layers: List<Layer>,
  groups: List<Group>,
  chosen: List<Id>,
  page: Id?,
  size: Size,
}

pub fn Layout.of(design: Design, page: Id?) -> Layout {
  claim if names_only_what_exists(design) {
    every at, control in design.controls {
      if control.is_on(page) { result.has(at) }
    }
  }

  popups: List<Id?> = [none] + design.popups.map(popup => some(popup.id))
  layers = popups.map(popup => Layer {
    scene: scene_of(design, popup, page, []),
    stops: tab_stops(design, popup, page: page),
  })

  chosen = design.controls
    .filter(control => control.is_on(page) and design.is_chosen(control))
    .map(control => control.id)
  Layout { layers, groups: design.groups, chosen, page, size: design.controls.size }
}

pub spec fn Layout.has(self, at: Size) -> Bool {
  any layer in @layers { is_among(layer.stops, at) }
}

pub fn Layout.stops(self) -> List<Stop> {
  claim every at: Size { is_among(result, at) == @has(at) }

  @layers.flat_map(layer => layer.stops)
}

// The keys of the other pages' controls go nowhere.
pub fn Layout.guesses(self) -> List<Wires> {
  var guesses: List<Wires> = List.filled_by(@size, at => [at; 6])
  for layer in @layers {
    guess_tabs(layer, @page, @chosen, edit guesses)
    guess_arrows(layer, @groups, edit guesses)
  }

  guesses
}

// Nothing on one page changes a guess on another. The other pages' controls may have any place,
// size, kind or group, and may move among those pages.
pub proof fn other_pages_have_no_say(a: Design, b: Design, page: Id?) {
  require a.groups == b.groups and a.popups == b.popups and a.controls.size == b.controls.size
  require every at, control in a.controls {
    b.controls[at] == control or not (control.is_on(page) or b.controls[at].is_on(page))
  }

  claim Layout.of(a, page).guesses() == Layout.of(b, page).guesses()

  prove identical(Layout.of(a, page), Layout.of(b, page))
}

// Tab goes to the next stop, and round from the last stop to the first. It enters the strip at the
// showing page's tab, and any other stop at its chosen member, or else at its first control.
fn guess_tabs(layer: Layer, page: Id?, chosen: [Id], edit guesses: List<Wires>) {
  entries = layer.stops.map(stop => stop.first_where(at => {
    id = sight_at(layer.scene, at).id
    id == page or chosen.has(id)
  }) else stop[0])

  for place, stop in layer.stops {
    for at in stop {
      guesses[at][Int(Key.tab)] = entries[(place + 1) % entries.size]
      guesses[at][Int(Key.shift_tab)] = entries[(place - 1).floor_mod(entries.size)]
    }
  }
}

data Peer { at: Size, bounds: Bounds }

// An arrow stays within its control's group, or among the controls that have no group.
fn guess_arrows(layer: Layer, groups: [Group], edit guesses: List<Wires>) {
  var members = Map<Id?, List<Peer>>()
  for at in flatten(layer.stops) {
    sight = sight_at(layer.scene, at)
    members.get_or_insert(sight.group, []).push(Peer { at, bounds: sight.bounds })
  }

  for id, peers in members {
    wraps = groups.any(group => group.id == id and group.is_one_stop)
    for from in peers {
      for key in Key.all {
        if key.is_arrow() and not keeps(sight_at(layer.scene, from.at).kind, key) {
          guesses[from.at][Int(key)] = guess_arrow(from.bounds, key, peers, wraps) else from.at
        }
      }
    }
  }
}

// The nearest control that way. At the edge of a group that `wraps`, it's the one at the far side.
fn guess_arrow(own: Bounds, key: Key, peers: [Peer], wraps: Bool) -> Size? {
  var nearest: Size? = none, best = (false, 0)
  for peer in peers {
    way = bearing(own, key, peer.bounds)
    if way.is_in_view() and (nearest is none or way.rank() < best) {
      (nearest, best) = (peer.at, way.rank())
    }
  }

  if nearest is not none or not wraps { return nearest }

  back = key.opposite()
  peers
    .filter(peer => bearing(own, back, peer.bounds).is_straight_ahead())
    .max_by(peer => bearing(own, back, peer.bounds).ahead)?.at
}

// Whether a control needs an arrow for itself, to move its caret or to change its value.
pub table keeps(kind: Kind, key: Key) -> Bool {
  :field or :slider  | :left or :right => true
  :dropdown or :list | :up or :down    => true
  _                  | _               => false
}
