// Keeps a double click from doing a second thing that nobody meant.
//
// Stet drops the second click by itself if the first has put another button in that place. It still
// counts two clicks on one button, which suits the tiles, New mode and Undo. A button that needs
// more has one of two guards, depending on where its second click can land.
//
// - On the same button, which now stands for something else. "Delete this mode" would delete the
//   next mode, "Dismiss" would discard the next text, and "Replace" would answer a repeated
//   question. These test `is_first`, and anything else hears the click as usual.
// - Anywhere. "Fix it" and "It's intended" shorten the list of problems and move the focus to it,
//   so the window may scroll and bring even the mockup under the pointer. That acts on a press,
//   which Stet doesn't drop. These call `drop_the_rest`, and then nothing hears the second click.
import browser

// A pointerdown has no click count, so it's judged by how soon and how near it comes. People may
// set a double click to be nearly this slow.
const soon_ms = 1000.0
const near_pixels = 24.0

var latest_click: MouseEvent? = none
var is_dropping = false

// A click that's made by a key has a count of 0.
pub fn is_first(click: PointerEvent) -> Bool { click.click_count <= 1 }

// Call it from a click's handler. It lasts until a separate click begins.
pub fn drop_the_rest() { @is_dropping = true }

// These hear each event before any view does.
pub fn listen() {
  window.on_pointerdown(event => drop_close_press(event), capture: true)
  window.on_mousedown(event => {
    if event.detail <= 1 { @is_dropping = false }
    drop_repeat(event)
  }, capture: true)

  window.on_click(event => {
    @latest_click = event
    drop_repeat(event)
  }, capture: true)

  window.on_dblclick(event => drop_repeat(event), capture: true)
}

fn drop_close_press(press: MouseEvent) {
  click = @latest_click else return
  away = max((press.client_x - click.client_x).abs(), (press.client_y - click.client_y).abs())
  if @is_dropping and press.time_stamp - click.time_stamp <= soon_ms and away <= near_pixels {
    press.stop_propagation()
  }
}

fn drop_repeat(event: MouseEvent) {
  if not @is_dropping or event.detail <= 1 { return }
  event.prevent_default()
  event.stop_propagation()
}
