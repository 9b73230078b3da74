// These check where things are really drawn, and so run in Chromium.
import test_tabs { BrowserTab, css, open_tab, wait }
import ../browser_steps { piece, show_mode }

with test_tabs

// Whether two things in the window touch, give or take a few pixels.
fn are_touching(tab: BrowserTab, first: Str, second: Str) -> Bool {
  var near = tab.bounding_box(first)
  (near.x, near.y, near.width, near.height) =
    (near.x - 3.0, near.y - 3.0, near.width + 6.0, near.height + 6.0)
  near.overlaps(tab.bounding_box(second))
}

test "a wire's arrowhead is at the badge of the control that it leads to" {
  tab = open_tab("/")
  for (from, to) in [(3, 7), (11, 10), (15, 1)] {
    wire = "[data-wire='{from} tab {to}']"
    expect are_touching(tab, css("{wire} .head"), css("#count-{to}"))
    expect are_touching(tab, css("{wire} .line"), css("#count-{from}"))
    expect are_touching(tab, css("#count-{to}"), piece(to))
  }
}

test "badges mark the start, the trapped and the unreachable" {
  tab = open_tab("/")
  expect tab.texts(css(".count.start")) == ["0"] and tab.texts(css(".count.trapped")) == ["5", "4"]
  show_mode(tab, "Offline")
  expect tab.texts(css(".count.trapped")) == [] and tab.texts(css(".count.cut-off")) == ["∞", "∞"]
}

test "the focus ring goes round the control that has the focus" {
  tab = open_tab("/")
  tab.set_reduced_motion(true)
  tab.click("Try the keys")
  tab.press("shift+tab")
  wait(1s)
  (ring, save) = (tab.bounding_box(css(".focus-ring")), tab.bounding_box(piece(15)))
  expect 0.0 < save.x - ring.x < 8.0 and 0.0 < save.y - ring.y < 8.0
  expect 0.0 < ring.width - save.width < 16.0 and 0.0 < ring.height - save.height < 16.0
}
