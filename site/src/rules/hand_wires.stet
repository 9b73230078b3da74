// The wires that are set by hand, and which of them holds on a page.
//
// While a page is showing, a key follows the first of these that it has:
//   1. its wire into that page,
//   2. its wire for the remaining pages,
//   3. its guess.
//
// Only a control that's on no page can have a wire into one. So a page's control has just one wire
// for a key, which is of the second sort, and so does every control of a panel with no strip.
//
// Here and elsewhere, `page` is the page that's showing, and `into` is the one that a wire enters.
import ./design { Design, Id, Wire }
import ./focus_map { Wires }
import ./keys { Key }
import ./soundness { is_well_formed }

// The place for one of a key's wires. A key has a slot `into` each page, and one with no `into` for
// the remaining pages.
pub data Slot { from: Id, key: Key, into: Id? = none }

// The slot that a wire belongs in.
pub fn Slot.of(design: Design, wire: Wire) -> Slot {
  into: Id? = if design.page_of(wire.from) is none { design.page_of(wire.to) } else { none }
  Slot { from: wire.from, key: wire.key, into }
}

// The slot that decides where a key leads while this page is showing. If it's empty, the guess
// does.
pub fn Slot.on(design: Design, page: Id?, from: Id, key: Key) -> Slot {
  own = Slot { from, key, into: page }
  if page is not none and own.target(design) is not none { own } else { Slot { from, key } }
}

// The first two tests spare most wires the search for their pages.
fn Slot.fits(self, design: Design, wire: Wire) -> Bool {
  wire.from == @from and wire.key == @key and Slot.of(design, wire).into == @into
}

// Where this slot's wire leads, if it has one.
pub fn Slot.target(self, design: Design) -> Id? {
  design.wires.last_where(wire => @fits(design, wire))?.to
}

// Where a key leads while this page is showing, if that was set by hand.
pub fn target_on(design: Design, page: Id?, from: Id, key: Key) -> Id? {
  Slot.on(design, page, from, key).target(design)
}

// Whether this slot's wire is followed while a page is showing.
pub fn Slot.holds_on(self, design: Design, page: Id?) -> Bool {
  design.control(@from) is some(control)
    and control.is_on(page)
    and Slot.on(design, page, @from, @key) == self
}

// The one page that this slot's key is pressed on. It's none for the remaining pages of a shared
// control, or of a popup's.
pub fn Slot.own_page(self, design: Design) -> Id? {
  if @into is some(page) { page } else { design.home_of(try design.control(@from)) }
}

// What a key follows once one of its wires has gone. If that isn't another wire, it's the guess.
pub data Fallback { to: Size, is_wire: Bool }

// `guesses` are those of the page that's showing.
pub fn Slot.fallback(self, design: Design, guesses: [Wires]) -> Fallback {
  if @into is not none and Slot { ..self, into: none }.target(design) is some(id) {
    return Fallback { to: design.position(id), is_wire: true }
  }

  Fallback { to: guesses[design.position(@from)][Int(@key)], is_wire: false }
}

// Where every key leads while this page is showing, given that page's guesses.
pub fn over_guesses(design: Design, page: Id?, guesses: List<Wires>) -> List<Wires> {
  require guesses.size == design.controls.size
  claim win_over_guesses(design, page, guesses, result)

  remaining = laid_over(design, none, guesses)
  if page is none { remaining } else { laid_over(design, page, remaining) }
}

// A wire that was set by hand wins over its guess, and changes no other. One into this page wins
// over one for the remaining pages.
pub spec fn win_over_guesses(design: Design, page: Id?, guesses: [Wires], wires: [Wires]) -> Bool {
  wires.size == design.controls.size == guesses.size
    and if design.is_wired_up() {
      every from, control in design.controls {
        every key: Key {
          spec to = wires[from][Int(key)]
          match target_on(design, page, control.id, key) {
            some(id) => to < design.controls.size and design.controls[to].id == id
            none => to == guesses[from][Int(key)]
          }
        }
      }
    }
}

// Lays the wires that lead `into` a page, or else those for the remaining pages, over others.
fn laid_over(design: Design, into: Id?, beneath: List<Wires>) -> List<Wires> {
  require beneath.size == design.controls.size
  claim result.size == beneath.size
  claim if design.is_wired_up() {
    every from, control in design.controls {
      every key: Key {
        spec to = result[from][Int(key)]
        match Slot { from: control.id, key, into }.target(design) {
          some(id) => to < design.controls.size and design.controls[to].id == id
          none => to == beneath[from][Int(key)]
        }
      }
    }
  }

  var wires = copy beneath
  for done, wire in design.wires {
    invariant wires.size == beneath.size
    invariant if design.is_wired_up() {
      every from, control in design.controls {
        every key: Key {
          spec to = wires[from][Int(key)]
          spec slot = Slot { from: control.id, key, into }
          match design.wires[..done].last_where(wire => slot.fits(design, wire)) {
            some(last) => to < design.controls.size and design.controls[to].id == last.to
            none => to == beneath[from][Int(key)]
          }
        }
      }
    }

    if Slot.of(design, wire).into != into { continue }
    from = design.position_of(wire.from) else continue
    wires[from][Int(wire.key)] = design.position_of(wire.to) else continue
  }

  wires
}

// Puts a wire in its slot, in place of any that's there.
pub fn set(edit design: Design, from: Id, key: Key, to: Id) {
  spec slot = Slot.of(old design, Wire { from, key, to })
  claim differ_only_in_slot(old design, design, slot)
  claim if (old design).has_control(from)
      and (old design).has_control(to)
      and not (old design).joins_two_pages(Wire { from, key, to }) {
    slot.target(design) == to
  }

  claim if is_well_formed(old design) { is_well_formed(design) }

  // Another tab may have deleted or moved a control while its wire was being dragged.
  wire = Wire { from, key, to }
  if design.control(from) is none or design.control(to) is none { return }
  if design.joins_two_pages(wire) { return }

  own = Slot.of(design, wire)
  if own.target(design) == to { return }
  remove(edit design, own)
  design.wires.push(wire)
}

pub fn remove(edit design: Design, slot: Slot) {
  claim differ_only_in_slot(old design, design, slot) and slot.target(design) is none
  claim if is_well_formed(old design) { is_well_formed(design) }

  design.wires = design.wires.filter(wire => not slot.fits(design, wire))
}

// Sets a wire so that it holds on the page that's showing. A wire into that page would win over
// it, so that one goes.
pub fn set_on(edit design: Design, page: Id?, from: Id, key: Key, to: Id) {
  claim if is_well_formed(old design) { is_well_formed(design) }

  slot = Slot.on(design, page, from, key)
  if slot.into is not none and slot.target(design) != to { remove(edit design, slot) }
  set(edit design, from, key, to)
}

// Takes away the wire that holds on the page that's showing, which uncovers its fallback.
pub fn remove_on(edit design: Design, page: Id?, from: Id, key: Key) {
  claim if is_well_formed(old design) { is_well_formed(design) }

  slot = Slot.on(design, page, from, key)
  remove(edit design, slot)
}

// Nothing differs but what's in this slot.
pub spec fn differ_only_in_slot(was: Design, now: Design, slot: Slot) -> Bool {
  now == Design { ..was, wires: now.wires }
    and now.wires.filter(wire => not slot.fits(was, wire))
      == was.wires.filter(wire => not slot.fits(was, wire))
}
