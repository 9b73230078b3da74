// Telling a click from a drag, at any scale, and whatever the press does to the page's layout.
import test_tabs { BrowserTab, css }
import ../page_steps { middle_of, open_design, piece, point_in_window, selected, stored }
import ../rules/bounds { Bounds }
import ../rules/design { Control, Design, Id }
import ../rules/page_samples { cancel, dialog, ok }

with test_tabs

// The dialog's two buttons and its first four fields, with no pages.
fn short_form(width: Int, height: Int) -> Design {
  controls = dialog().controls[3..9].map(control => Control { ..control, page: none })
  Design { controls, width, height }
}

fn press_and_slip(tab: BrowserTab, target: Str, across: Int, down: Int) {
  (x, y) = middle_of(tab, target)
  point_in_window(tab, x, y)
  tab.pointer_down()
  point_in_window(tab, x + F64(across), y + F64(down))
  tab.pointer_up()
}

fn place_of(tab: BrowserTab, id: Id) -> Bounds {
  stored(tab)?.control(id)?.bounds else panic("it's in the design")
}

// Cancel's details make the page long, and those of two controls, or of none, are shorter.
fn open_scrolled_down() -> BrowserTab {
  tab = open_design(short_form(720, 480))
  tab.resize(960, 1000)
  tab.click(piece(cancel))
  tab.scroll_by(piece(cancel), 0.0, 600.0)
  expect tab.bounding_box(css("body")).y < -400.0
  tab
}

test "a Shift-click that slips moves nothing, though it makes a scrolled page shorter" {
  tab = open_scrolled_down()
  tab.key_down("shift")
  press_and_slip(tab, piece(ok), 1, 0)
  expect selected(tab) == ["Cancel", "OK"]
  expect stored(tab) == short_form(720, 480) and tab.is_disabled("Undo")
}

test "a real drag goes as far as the hand did, though it makes a scrolled page shorter" {
  tab = open_scrolled_down()
  tab.key_down("shift")
  press_and_slip(tab, piece(ok), -40, 0)
  expect place_of(tab, cancel) == Bounds { x: 448, y: 424, width: 96, height: 32 }
  expect place_of(tab, ok) == Bounds { x: 568, y: 424, width: 96, height: 32 }
}

test "on a large panel, a slip of three screen pixels is a click, and forty are a drag" {
  tab = open_design(short_form(1200, 960))
  tab.resize(1280, 720)
  press_and_slip(tab, piece(ok), 3, 0)
  expect selected(tab) == ["OK"] and stored(tab) == short_form(1200, 960)
  press_and_slip(tab, piece(ok), 40, 0)
  expect place_of(tab, ok) == Bounds { x: 680, y: 424, width: 96, height: 32 }
}
