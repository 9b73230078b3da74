// A design's wires on each of its pages: a guess from the layout for every key, under those that
// were set by hand. They're the same in every mode.
import ./design { Design, Id, Mode }
import ./focus_map { Wires }
import ./guesses { Layout, marks_move_no_arrow }
import ./hand_wires
import ./keys { Key }
import ./reading_order { Stop, flatten, is_among, tab_stops }
import ./scene { differ_only_in_marks }
import ./soundness { has_sound_pages, names_only_what_exists }

// The wires while one page is showing, or while none is. `stops` has the panel's Tab stops in
// reading order, and then each popup's.
pub data PageWiring { page: Id?, stops: List<Stop>, guesses: List<Wires>, wires: List<Wires> }

// The first of `pages` is for no page, and the rest are in their tabs' reading order. `order` has
// every control, hidden or not, with each page's after its tab. To judge a mode, use `shown_stops`.
pub data Wiring { pages: List<PageWiring>, order: List<Size> }

pub fn Wiring.of(design: Design) -> Wiring {
  // The reading order leaves out no control.
  claim if names_only_what_exists(design) and has_sound_pages(design) {
    every at in 0..design.controls.size { result.order.has(at) }
  }

  claim every each in result.pages { each.obeys_hand_wires(design) }
  claim every each in result.pages {
    if PageWiring.of(design, each.page) returns own { each == own }
  }

  claim if has_sound_pages(design) { result.suits(design) }

  shared = PageWiring.of(design, none)
  var pages: List<PageWiring> = [shared], order = List<Size>()
  shared_order = shared.reading_order()
  for done, at in shared_order {
    invariant every earlier in shared_order[..done] { order.has(earlier) }
    invariant if names_only_what_exists(design) {
      every tab in shared_order[..done] {
        every own, control in design.controls {
          if tab < design.controls.size
              and design.is_in_strip(design.controls[tab])
              and control.page == design.controls[tab].id {
            order.has(own)
          }
        }
      }
    }

    order.push(at)
    if not design.is_in_strip(design.controls[at]) { continue }
    page = PageWiring.of(design, design.controls[at].id)
    order.extend(page.reading_order().filter(own => design.controls[own].page is not none))
    pages.push(page)
  }

  Wiring { pages, order }
}

// The design's pages are sound, and no page is wired that it doesn't have.
pub spec fn Wiring.suits(self, design: Design) -> Bool {
  has_sound_pages(design) and every each in @pages {
    if each.page is some(tab) { design.has_page(tab) }
  }
}

pub fn Wiring.on(self, page: Id?) -> read PageWiring {
  @find(page) else panic("every page is wired")
}

pub fn Wiring.find(self, page: Id?) -> read PageWiring? {
  @pages.first_where(each => each.page == page)
}

// The pages of the tabs, or else just the one for no page.
pub fn Wiring.usual_pages(self) -> List<Id?> {
  if @pages.size == 1 { [none] } else { @pages[1..].map(each => each.page) }
}

pub fn PageWiring.of(design: Design, page: Id?) -> PageWiring {
  claim result.page == page and result.obeys_hand_wires(design)
  claim if Layout.of(design, page).guesses() returns guessed { result.guesses == guessed }
  claim if names_only_what_exists(design) {
    every at, control in design.controls {
      if control.is_on(page) { is_among(result.stops, at) }
    }
  }

  layout = Layout.of(design, page)
  guesses = layout.guesses()
  wires = hand_wires.over_guesses(design, page, guesses)
  PageWiring { page, stops: layout.stops(), guesses, wires }
}

pub spec fn PageWiring.obeys_hand_wires(self, design: Design) -> Bool {
  hand_wires.win_over_guesses(design, @page, @guesses, @wires)
}

// On any page, what's chosen changes no arrow, and no wire that was set by hand.
pub proof fn marks_change_only_guessed_tabs(a: Design, b: Design, page: Id?, at: Size, key: Key) {
  require differ_only_in_marks(a, b) and a.is_wired_up() and at < a.controls.size
  require key is not :tab | :shift_tab
    or hand_wires.target_on(a, page, a.controls[at].id, key) is not none
  claim if PageWiring.of(a, page) returns of_a and PageWiring.of(b, page) returns of_b {
    of_a.wires[at][Int(key)] == of_b.wires[at][Int(key)]
  }

  marks_move_no_arrow(a, b, page)
  spec from = a.controls[at].id
  prove hand_wires.target_on(a, page, from, key) == hand_wires.target_on(b, page, from, key)
}

pub fn PageWiring.reading_order(self) -> List<Size> { flatten(@stops) }

// The Tab stops of a page as someone in this mode sees them. A disabled control is seen, so it's
// among them.
pub fn Wiring.shown_stops(self, design: Design, mode: Mode, page: Id?) -> List<Stop> {
  if not mode.hidden.is_empty() {
    return tab_stops(design, mode.popup, page: page, without: mode.hidden)
  }

  // With nothing hidden, the layout needn't be read again.
  @on(page).stops.filter(stop => design.controls[stop[0]].popup == mode.popup)
}
