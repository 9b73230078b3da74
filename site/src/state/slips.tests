// Telling a click from a drag, at any scale, and whatever the press does to the layout.
import test_tabs { BrowserTab, css }
import ../browser_steps {
  middle_of, open_design, piece, point_at, point_in_window, select, selected, stored,
}
import ../rules/bounds { Bounds }
import ../rules/design { Control, Design, Group, Id, Wire }
import ../rules/page_samples { cancel, dialog, email, first_name, ok }

with test_tabs

// The dialog's two buttons and its first four fields, with no pages.
fn short_form(width: Int, height: Int) -> Design {
  controls = dialog().controls[3..9].map(control => Control { ..control, page: none })
  Design { controls, width, height }
}

fn press_and_slip(tab: BrowserTab, target: Str, across: Int, down: Int) {
  (x, y) = middle_of(tab, target)
  point_in_window(tab, x, y)
  tab.pointer_down()
  point_in_window(tab, x + F64(across), y + F64(down))
  tab.pointer_up()
}

fn saved_bounds(tab: BrowserTab, id: Id) -> Bounds {
  stored(tab)?.control(id)?.bounds else panic("it's in the design")
}

// Cancel's details make the web page long, and those of two controls, or of none, are shorter.
fn open_scrolled_down() -> BrowserTab {
  tab = open_design(short_form(720, 480))
  tab.resize(960, 1000)
  tab.click(piece(cancel))
  tab.scroll_by(piece(cancel), 0.0, 600.0)
  expect tab.bounding_box(css("body")).y < -400.0
  tab
}

test "a Shift-click that slips moves nothing, though it makes a scrolled page shorter" {
  tab = open_scrolled_down()
  tab.key_down("shift")
  press_and_slip(tab, piece(ok), 1, 0)
  expect selected(tab) == ["Cancel", "OK"]
  expect stored(tab) == short_form(720, 480) and tab.is_disabled("Undo")
}

test "a real drag goes as far as the hand did, though it makes a scrolled page shorter" {
  tab = open_scrolled_down()
  tab.key_down("shift")
  press_and_slip(tab, piece(ok), -40, 0)
  expect saved_bounds(tab, cancel) == Bounds { x: 448, y: 424, width: 96, height: 32 }
  expect saved_bounds(tab, ok) == Bounds { x: 568, y: 424, width: 96, height: 32 }
}

test "on a large panel, a slip of three screen pixels is a click, and forty are a drag" {
  tab = open_design(short_form(1200, 960))
  tab.resize(1280, 720)
  press_and_slip(tab, piece(ok), 3, 0)
  expect selected(tab) == ["OK"] and stored(tab) == short_form(1200, 960)
  press_and_slip(tab, piece(ok), 40, 0)
  expect saved_bounds(tab, ok) == Bounds { x: 688, y: 424, width: 96, height: 32 }
}

type Grip = control | selected_control | group_name | corner | handle | background

// Selects Cancel, scrolls as far down as it can with the buttons in view, and points at something
// near them. The background's point is just below OK.
fn aim_at(tab: BrowserTab, grip: Grip) -> (F64, F64) {
  select(tab, cancel)
  tab.scroll_by(piece(cancel), 0.0, tab.bounding_box(css(".group text")).y - 80.0)
  (x, y) = match grip {
    :control => middle_of(tab, piece(ok))
    :selected_control => middle_of(tab, piece(cancel))
    :group_name => middle_of(tab, css(".group text"))
    :corner => middle_of(tab, css(".corner"))
    :handle => middle_of(tab, css(".handle[data-key=right]"))
    :background => {
      box = tab.bounding_box(css("#control-{ok} .outline"))
      ((box.x + box.width / 2.0).round(), (box.y + box.height + 2.0).round())
    }
  }

  point_in_window(tab, x, y)
  (x, y)
}

fn grouped(take design: Design) -> Design {
  design.groups = [Group { id: 10, name: "Buttons" }]
  for at in 0..2 { design.controls[at].group = 10 }
  design
}

test "whatever is pressed, in any window, three pixels' slip does just what a still click does" {
  set_time_limit(3m)
  (width, height) = each((960, 1000), (1280, 720), (390, 800))
  design = grouped(if width == 1280 { short_form(1200, 960) } else { short_form(720, 480) })
  tab = open_design(design)
  tab.resize(width, height)
  for grip in Grip.all {
    var selections = Set<List<Text>>()
    for slip in [0.0, 3.0, -3.0] {
      (x, y) = aim_at(tab, grip)
      tab.pointer_down()
      point_in_window(tab, x + slip, y + slip)
      tab.pointer_up()
      expect stored(tab) == design
      selections.add(selected(tab))
    }

    expect selections.size == 1
  }
}

test "whatever is dragged, the mockup stays where it is in the window until it's let go" {
  set_time_limit(3m)
  var design = grouped(short_form(720, 480))

  // These stop being jumps as the buttons go left, which makes the web page shorter too.
  design.wires = [
    Wire { from: first_name, key: :left, to: ok },
    Wire { from: email, key: :left, to: cancel },
  ]
  tab = open_design(design)
  tab.resize(each(960, 600), 1000)
  for grip in Grip.all {
    (_, y) = aim_at(tab, grip)
    place = tab.bounding_box(css(".board"))
    tab.pointer_down()
    expect tab.bounding_box(css(".board")) == place
    point_in_window(tab, 20.0, y)
    expect tab.bounding_box(css(".board")) == place
    tab.press("escape")
    tab.pointer_up()
  }
}

test "on a mockup that's drawn large, a slip of under half a step is still a click" {
  tab = open_design(short_form(720, 480))
  tab.resize(2560, 1440)
  press_and_slip(tab, piece(ok), 6, -6)
  expect selected(tab) == ["OK"] and stored(tab) == short_form(720, 480)
}

test "turning the wheel during a drag carries the control along" {
  tab = open_scrolled_down()
  point_at(tab, 650, 440)
  tab.pointer_down()
  (x, y) = middle_of(tab, piece(ok))
  point_in_window(tab, x, y + 10.0)
  tab.scroll_by(piece(ok), 0.0, -200.0)
  point_at(tab, 650, 360)
  tab.pointer_up()
  expect saved_bounds(tab, ok).y == 344
}
