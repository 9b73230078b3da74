// Where each key is guessed to lead while one page is showing, or while none is.
import ./arrows { bearing }
import ./bounds { Bounds }
import ./design { Design, Id, Kind }
import ./focus_map { Wires }
import ./keys { Key }
import ./reading_order { Stop, flatten, is_among, keeps_groups_whole, tab_stops }
import ./scene { GroupSight, Scene, differ_only_in_marks, groups_of, scene_of, sight_at }
import ./soundness { is_well_formed, names_only_what_exists }

// The panel itself, or one popup.
data Layer { popup: Id?, scene: Scene, stops: List<Stop> }

// All that the guesses go by. The panel's layer comes first. `is_chosen` has an item for each
// control, which is false if that's on another page.
pub type Layout { layers: List<Layer>, groups: List<GroupSight>, is_chosen: List<Bool>, page: Id? }

pub fn Layout.of(design: Design, page: Id?) -> Layout {
  claim if names_only_what_exists(design) {
    every at, control in design.controls {
      if control.is_on(page) { result.has(at) }
    }
  }

  claim every layer in result.layers { layer.is_of(design, page) }

  claim result.page == page and result.is_chosen.size == design.controls.size
  claim every at, control in design.controls {
    result.is_chosen[at] == (control.is_on(page) and design.is_chosen(control))
  }

  popups: List<Id?> = [none] + design.popups.map(popup => some(popup.id))
  layers = popups.map(popup => Layer {
    popup,
    scene: scene_of(design, popup, page, []),
    stops: tab_stops(design, popup, page: page),
  })

  is_chosen = design.controls.map(control => control.is_on(page) and design.is_chosen(control))
  Layout { layers, groups: groups_of(design), is_chosen, page }
}

spec fn Layer.is_of(self, design: Design, page: Id?) -> Bool {
  @scene == scene_of(design, @popup, page, []) and every stop in @stops {
    (every at in stop {
      at < design.controls.size
        and design.controls[at].popup == @popup
        and design.controls[at].is_on(page)
    })
      and if design.groups.all_distinct(group => group.id) {
        keeps_groups_whole(@scene, groups_of(design), stop)
      }
  }
}

pub spec fn Layout.has(self, at: Size) -> Bool {
  any layer in @layers { is_among(layer.stops, at) }
}

pub fn Layout.stops(self) -> List<Stop> {
  claim every at: Size { is_among(result, at) == @has(at) }

  @layers.flat_map(layer => layer.stops)
}

// The keys of the other pages' controls go nowhere.
pub fn Layout.guesses(self) -> List<Wires> {
  claim arrows_of(@layers, @groups, @is_chosen.size) returns _
    and have_same_arrows(result, arrows_of(@layers, @groups, @is_chosen.size))

  claim result.size == @is_chosen.size
  claim every at in 0..result.size {
    if @has(at) {
      any layer in @layers { tabs_to_entries(layer, @page, @is_chosen, result[at]) }
    }
  }

  var guesses = arrows_of(@layers, @groups, @is_chosen.size)
  for done, layer in @layers {
    invariant every at in 0..guesses.size {
      if any earlier in @layers[..done] { is_among(earlier.stops, at) } {
        any other in @layers { tabs_to_entries(other, @page, @is_chosen, guesses[at]) }
      }
    }

    guess_tabs(layer, @page, @is_chosen, edit guesses)
  }

  guesses
}

pub spec fn have_same_arrows(a: [Wires], b: [Wires]) -> Bool {
  a.size == b.size and every at in 0..a.size {
    every key: Key {
      if key is :left | :right | :up | :down { a[at][Int(key)] == b[at][Int(key)] }
    }
  }
}

// A guessed Tab or Shift+Tab leads to no member of a group but the chosen one, if that's there too.
pub proof fn tabs_enter_at_the_chosen(
  design: Design,
  page: Id?,
  from: Size,
  key: Key,
  chosen: Size,
) {
  require is_well_formed(design) and (page is not some(tab) or design.has_page(tab))
  require from < design.controls.size
    and design.controls[from].is_on(page)
    and key is :tab | :shift_tab
  require chosen < design.controls.size and design.controls[chosen].is_on(page)
  require design.is_chosen(design.controls[chosen])
  claim if Layout.of(design, page).guesses() returns guesses
      and are_together(design, guesses[from][Int(key)], chosen) {
    guesses[from][Int(key)] == chosen
  }

  if Layout.of(design, page) returns layout {
    prove every layer in layout.layers {
      every to in 0..design.controls.size {
        if is_entry(layer, page, layout.is_chosen, to) and are_together(design, to, chosen) {
          to == chosen
        }
      }
    } by {
      if is_entry(layer, page, layout.is_chosen, to) and are_together(design, to, chosen) {
        only_the_chosen_is_an_entry(design, page, layer, layout.is_chosen, to, chosen)
      }
    }
  }
}

// They're in the same group, and in the same popup or in none.
spec fn are_together(design: Design, a: Size, b: Size) -> Bool {
  design.controls.get(a) is some(one)
    and design.controls.get(b) is some(other)
    and one.group == other.group
    and one.popup == other.popup
}

proof fn only_the_chosen_is_an_entry(
  design: Design,
  page: Id?,
  layer: Layer,
  is_chosen: [Bool],
  to: Size,
  chosen: Size,
) {
  require is_well_formed(design) and (page is not some(tab) or design.has_page(tab))
  require layer.is_of(design, page) and is_chosen.size == design.controls.size
  require every at, control in design.controls {
    is_chosen[at] == (control.is_on(page) and design.is_chosen(control))
  }

  require are_together(design, to, chosen)
    and is_chosen[chosen]
    and is_entry(layer, page, is_chosen, to)
  claim to == chosen

  // Its stop has a chosen member and isn't the strip, so the entry is chosen too.
  prove every stop in layer.stops {
    if stop.has(to) { stop.has(chosen) }
  }

  prove is_chosen[to]
}

// What's chosen changes no guess for an arrow.
pub proof fn marks_move_no_arrow(a: Design, b: Design, page: Id?) {
  require differ_only_in_marks(a, b)
  claim if Layout.of(a, page).guesses() returns of_a and Layout.of(b, page).guesses() returns of_b {
    have_same_arrows(of_a, of_b)
  }

  prove identical(groups_of(a), groups_of(b))
  prove identical(Layout.of(a, page).layers, Layout.of(b, page).layers)
}

// Nothing on one page changes a guess on another. The other pages' controls may have any place,
// size, kind, group or mark, and may move among those pages.
pub proof fn other_pages_have_no_say(a: Design, b: Design, page: Id?) {
  require groups_of(a) == groups_of(b)
    and a.popups == b.popups
    and a.controls.size == b.controls.size
  require every at, control in a.controls {
    b.controls[at] == control or not (control.is_on(page) or b.controls[at].is_on(page))
  }

  require are_marked_alike(a, b, page)
  claim if Layout.of(a, page).guesses() returns of_a and Layout.of(b, page).guesses() returns of_b {
    of_a == of_b
  }

  prove identical(Layout.of(a, page).is_chosen, Layout.of(b, page).is_chosen)
  prove identical(Layout.of(a, page).layers, Layout.of(b, page).layers)
  prove identical(Layout.of(a, page), Layout.of(b, page))
}

spec fn are_marked_alike(a: Design, b: Design, page: Id?) -> Bool {
  every control in a.controls {
    if control.is_on(page) { a.is_chosen(control) == b.is_chosen(control) }
  }
}

// A change of marks alters the guesses only of the pages that gain or lose one.
pub proof fn other_marks_have_no_say(a: Design, b: Design) {
  require differ_only_in_marks(a, b)
  claim every page: Id? {
    if are_marked_alike(a, b, page)
        and Layout.of(a, page).guesses() returns of_a
        and Layout.of(b, page).guesses() returns of_b {
      of_a == of_b
    }
  } by {
    if are_marked_alike(a, b, page) { other_pages_have_no_say(a, b, page) }
  }
}

// Tab goes to the next stop, and round from the last stop to the first. It enters the strip at the
// showing page's tab, and any other stop at its chosen member, or else at its first control.
fn guess_tabs(layer: Layer, page: Id?, is_chosen: [Bool], edit guesses: List<Wires>) {
  claim have_same_arrows(guesses, old guesses)
  claim every at, wires in guesses {
    if is_among(layer.stops, at) {
      tabs_to_entries(layer, page, is_chosen, wires)
    } else {
      wires == (old guesses)[at]
    }
  }

  entries = layer.stops.map(
    stop => stop.first_where(at => is_chosen[at] or sight_at(layer.scene, at).id == page)
      else stop[0]
  )
  prove every entry in entries { is_entry(layer, page, is_chosen, entry) }
  for place, stop in layer.stops {
    for done, at in stop {
      invariant every other, wires in guesses {
        if is_among(layer.stops[..place], other) or stop[..done].has(other) {
          tabs_to_entries(layer, page, is_chosen, wires)
        } else {
          wires == (old guesses)[other]
        }
      }

      guesses[at][Int(Key.tab)] = entries[(place + 1) % entries.size]
      guesses[at][Int(Key.shift_tab)] = entries[(place - 1).floor_mod(entries.size)]
    }
  }
}

spec fn tabs_to_entries(layer: Layer, page: Id?, is_chosen: [Bool], wires: Wires) -> Bool {
  is_entry(layer, page, is_chosen, wires[Int(Key.tab)])
    and is_entry(layer, page, is_chosen, wires[Int(Key.shift_tab)])
}

// It's chosen, or it's the showing page's tab, or else nothing in its stop is chosen.
spec fn is_entry(layer: Layer, page: Id?, is_chosen: [Bool], to: Size) -> Bool {
  any stop in layer.stops {
    stop.has(to)
      and (is_chosen.get(to) == true
        or (layer.scene.get(to) is some(some(sight)) and sight.id == page)
        or every at in stop { is_chosen.get(at) != true })
  }
}

data Peer { at: Size, bounds: Bounds }

fn arrows_of(layers: [Layer], groups: [GroupSight], size: Size) -> List<Wires> {
  claim result.size == size

  var guesses: List<Wires> = List.filled_by(size, at => [at; 6])
  for layer in layers { guess_arrows(layer, groups, edit guesses) }
  guesses
}

// An arrow stays within its control's group, or among the controls that have no group.
fn guess_arrows(layer: Layer, groups: [GroupSight], edit guesses: List<Wires>) {
  var members = Map<Id?, List<Peer>>()
  for at in flatten(layer.stops) {
    sight = sight_at(layer.scene, at)
    members.get_or_insert(sight.group, []).push(Peer { at, bounds: sight.bounds })
  }

  for id, peers in members {
    wraps = groups.any(group => group.id == id and group.is_one_stop)
    for from in peers {
      for key in Key.all {
        if key.is_arrow() and not keeps(sight_at(layer.scene, from.at).kind, key) {
          guesses[from.at][Int(key)] = guess_arrow(from.bounds, key, peers, wraps) else from.at
        }
      }
    }
  }
}

// The nearest control that way. At the edge of a group that `wraps`, it's the one at the far side.
fn guess_arrow(own: Bounds, key: Key, peers: [Peer], wraps: Bool) -> Size? {
  var nearest: Size? = none, best = (false, 0)
  for peer in peers {
    way = bearing(own, key, peer.bounds)
    if way.is_in_view() and (nearest is none or way.rank() < best) {
      (nearest, best) = (peer.at, way.rank())
    }
  }

  if nearest is not none or not wraps { return nearest }

  back = key.opposite()
  peers
    .filter(peer => bearing(own, back, peer.bounds).is_straight_ahead())
    .max_by(peer => bearing(own, back, peer.bounds).ahead)?.at
}

// Whether a control needs an arrow for itself, to move its caret or to change its value.
pub table keeps(kind: Kind, key: Key) -> Bool {
  :field or :slider  | :left or :right => true
  :dropdown or :list | :up or :down    => true
  _                  | _               => false
}
