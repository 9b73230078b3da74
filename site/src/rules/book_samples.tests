// Generated panels with three pages, and a slow model of the focus in them. The model goes by ids
// and by README.md. It takes its guesses and its reading order from a plain panel, which has no
// strip and nothing chosen, and shares no other code with the checks.
import random
import ./design { Control, Design, Group, Id, Mode }
import ./design_samples { cell, design_of, question, radios }
import ./hiding_samples { Grouping }
import ./keys { Key }
import ./sample_ids { id_at, position_for, wire_at }
import ./wiring { Wiring }

// The first three are the tabs, and the last two are in a popup.
pub type Pick = Int where 0 <= it < 11

// The fourth stands for shared.
pub type Home = Int where 0 <= it <= 3

pub data Setup { is_open: Bool, start: Pick?, disabled: [Pick?; 2], hidden: Pick? }

// With no target, a wire goes nowhere. `chosen` counts round the members of the one-stop group.
pub data Book {
  body: [(Home, Grouping); 6],
  strip_row: Home,
  chosen: Pick? = none,
  wires: List<(Pick, Key, Pick?)>,
  modes: [Setup; 2],
}

const strip = 12

pub fn Book.design(self) -> Design {
  tabs = List.filled_by(3, at => cell((at + 1) % 3, @strip_row * 2, group: strip, kind: :tab))
  body = List.filled_by(6, at => Control {
    ..cell(at % 2, 1 + at / 2 * 2, group: @body[at].1.group()),
    page: if @body[at].0 == 3 { none } else { id_at(@body[at].0) },
  })

  var design = design_of(tabs + body + [cell(0, 0, popup: question), cell(1, 0, popup: question)])
  for at in 0..11 { design.controls[at].label = "C{at}" }
  design.groups.push(Group { id: strip, name: "Pages", is_one_stop: true })
  design.strip = strip
  members = design.members_of(radios)
  if @chosen is some(pick) and not members.is_empty() {
    design.groups[1].chosen = members[pick % members.size]
  }

  for (from, key, target) in @wires {
    to = target else from
    var pages = [from, to].filter_map(at => design.controls[at].page)
    if is_tab(id_at(from)) { pages.push(id_at(from)) }
    if pages.all(page => page == pages[0]) { design.wires.push(wire_at(from, key, to)) }
  }

  design.modes = List.filled_by(2, at => Mode {
    id: 1 + at,
    name: "M{at}",
    popup: if @modes[at].is_open { question } else { none },
    start: @modes[at].start.map(pick => id_at(pick)),
    disabled: @modes[at].disabled.filter_map(pick => id_at(try pick)),
    hidden: [@modes[at].hidden].filter_map(pick => id_at(try pick)),
  })

  design
}

// These have many more wires than most generated ones, and so more traps.
pub fn book_from(seed: Int) -> Book {
  var rng = random.new(u64(seed))
  setup = Setup { is_open: false, start: none, disabled: [none, none], hidden: none }
  var book = Book { body: [(0, :loose); 6], strip_row: rng.below(4), wires: [], modes: [setup; 2] }
  for edit part in book.body { part = (rng.below(4), Grouping.all[rng.below(3)]) }
  for _ in 0..rng.below(60) {
    to: Pick? = if rng.below(2) == 0 { none } else { rng.below(11) }
    book.wires.push((rng.below(11), Key.all[rng.below(6)], to))
  }

  book.modes[0].start = rng.below(11)
  book.modes[1] = Setup {
    is_open: rng.below(6) == 0,
    start: rng.below(11),
    disabled: [rng.below(3), rng.below(11)],
    hidden: rng.below(6),
  }

  if rng.below(4) != 0 { book.chosen = rng.below(11) }
  book
}

// The page that's showing, and the control that has the focus.
pub type Stand = (Id?, Id)

// `moves` has where each key leads, from each place where the focus may be.
pub data Model { design: Design, mode: Mode, start: Stand?, moves: Map<Stand, List<Stand>> }

pub fn Model.of(design: Design, mode: Mode) -> Model {
  var model = Model { design, mode, start: none, moves: Map() }
  pages = model.pages()
  for page in pages {
    plain = model.plain(page)
    guesses = copy Wiring.of(plain).on(none).guesses
    for control in plain.controls {
      if not model.takes_focus(control.id) or (is_tab(control.id) and page != control.id) {
        continue
      }

      model.moves[(page, control.id)] =
        Key.all.map(key => model.press(plain, guesses, (page, control.id), key))
    }
  }

  var page = copy pages[0]
  if mode.start is some(id) and model.takes_focus(id) {
    if is_tab(id) { page = id } else if model.page_of(id) is some(own) { page = own }
    model.start = (page, id)
  } else if order_of(model.plain(page)).first_where(id => model.takes_focus(id)) is some(id) {
    entry = model.entry(page, id)
    model.start = (page, if model.takes_focus(entry) { entry } else { id })
  }

  model
}

pub fn is_tab(id: Id) -> Bool { position_for(id) < 3 }

pub fn order_of(plain: Design) -> List<Id> {
  Wiring.of(plain).order.map(at => plain.controls[at].id)
}

pub fn Model.page_of(self, id: Id) -> Id? { @design.controls[position_for(id)].page }

// The chosen member of a control's group if this page has it, and otherwise that control.
fn Model.entry(self, page: Id?, id: Id) -> Id {
  group = @design.controls[position_for(id)].group
  chosen = @design.groups.first_where(each => each.id == group)?.chosen else return id
  if @page_of(chosen) is none or @page_of(chosen) == page { chosen } else { id }
}

fn Model.is_off(self, id: Id?) -> Bool { (@mode.disabled + @mode.hidden).any(other => other == id) }

// Those that can show, in reading order.
fn Model.pages(self) -> List<Id?> {
  tabs: List<Id?> = [102, 100, 101]
  left = tabs.filter(tab => not @is_off(tab))
  if left.is_empty() { [none] } else { left }
}

pub fn Model.takes_focus(self, id: Id) -> Bool {
  @design.controls[position_for(id)].popup == @mode.popup
    and not @is_off(id)
    and not @is_off(@page_of(id))
}

pub fn Model.plain(self, page: Id?) -> Design {
  controls = @design.controls
    .filter(control => control.page is none or control.page == page)
    .map(control => Control { ..control, page: none })
  groups = @design.groups.map(group => Group { ..group, chosen: none })
  Design { ..@design, controls, groups, strip: none, wires: [] }
}

fn Model.press(self, plain: Design, guesses: [[Size; 6]], from: Stand, key: Key) -> Stand {
  var at = from.1, passed = List<Id>()
  while not passed.has(at) {
    passed.push(at)
    at = @wire(plain, guesses, (from.0, at), key)
    if @takes_focus(at) {
      return (if is_tab(at) { at } else { from.0 }, at)
    }
  }

  from
}

fn Model.wire(self, plain: Design, guesses: [[Size; 6]], from: Stand, key: Key) -> Id {
  (page, id) = from
  set = @design.wires.filter(wire => wire.from == id and wire.key == key).map(wire => wire.to)
  if @page_of(id) is not none and set.last() is some(to) { return to }
  if set.last_where(to => @page_of(to) == page) is some(to) { return to }
  if set.last_where(to => @page_of(to) is none) is some(to) { return to }

  at = plain.controls.find_where(control => control.id == id) else panic("it's on this page")
  guess = plain.controls[guesses[at][Int(key)]].id
  if key.is_arrow() { return guess }
  if is_tab(guess) { page else guess } else { @entry(page, guess) }
}

pub fn Model.after(self, from: Stand, key: Key) -> Stand {
  (@moves.get(from) else panic("the focus may be there"))[Int(key)]
}

// The fewest keys to each place that the focus can get to.
pub fn Model.distances(self, from: Stand) -> Map<Stand, Int> {
  var found = Map<Stand, Int>(), count = 0
  found[from] = 0
  while found.values().has(count) {
    for stand, distance in copy found {
      for key in Key.all {
        if distance == count { _ = found.get_or_insert(@after(stand, key), count + 1) }
      }
    }

    count += 1
  }

  found
}

pub fn Model.reached(self) -> Map<Stand, Int> { @distances(@start else return Map()) }

pub fn Model.is_stuck(self, stand: Stand) -> Bool {
  start = @start else return false
  @reached().has(stand) and not @distances(stand).has(start)
}

// What the table and the notes should say of a control.
pub fn Model.cell(self, id: Id) -> Text {
  popup = @design.controls[position_for(id)].popup
  is_hidden = @mode.hidden.has(id) or @is_off(@page_of(id))
  if is_hidden and (popup is none or popup == @mode.popup) { return "hidden" }
  if popup != @mode.popup { return "–" }
  if @mode.disabled.has(id) { return "disabled" }
  reached = @reached()
  stands = reached.keys().filter(stand => stand.1 == id)
  count = stands.filter_map(stand => reached.get(stand)).min() else return "∞"
  if stands.any(stand => @is_stuck(stand)) { "{count}, trap" } else { "{count}" }
}

// Those that keys can show, in reading order.
pub fn Model.shown_pages(self) -> List<Id?> {
  @pages().filter(page => @reached().any((stand, _) => stand.0 == page))
}

pub fn Model.skipped(self, page: Id?) -> List<Id> {
  var at = @start else return [], landed = List<Id>()
  if not @shown_pages().has(page) { return [] }
  if at.0 != page {
    at = (page, page else panic("only a tab shows another page"))
  }

  for _ in 0..@moves.size {
    if at.0 == page or is_tab(at.1) { landed.push(at.1) }
    at = @after(at, :tab)
  }

  reached = @reached().keys().map(stand => stand.1)
  plain = @plain(page)
  entered = plain.groups.filter(
    group => group.is_one_stop and plain.members_of(group.id).any(id => landed.has(id))
  )
  plain.controls
    .filter(control => reached.has(control.id) and not landed.has(control.id))
    .filter(control => not entered.any(group => group.id == control.group))
    .map(control => control.id)
}
