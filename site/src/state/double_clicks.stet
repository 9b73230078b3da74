// Keeps the rest of a double click from whatever its first half has brought under the pointer. The
// page does that by itself only for a click on another control, and not for a press.
import browser

// A pointerdown has no click count, so it's judged by how soon and how near it comes. People may
// set a double click to be nearly this slow.
const soon_ms = 1000.0
const near_pixels = 24.0

var latest_click: MouseEvent? = none
var is_dropping = false

// Call it from a click's handler. It lasts until a separate click begins.
pub fn drop_the_rest() { @is_dropping = true }

// These hear each event before any part of the page does.
pub fn listen() {
  window.on_pointerdown(event => drop_close_press(event), capture: true)
  window.on_mousedown(event => {
    if event.detail <= 1 { @is_dropping = false }
    drop_repeat(event)
  }, capture: true)

  window.on_click(event => {
    @latest_click = event
    drop_repeat(event)
  }, capture: true)

  window.on_dblclick(event => drop_repeat(event), capture: true)
}

fn drop_close_press(press: MouseEvent) {
  click = @latest_click else return
  away = max((press.client_x - click.client_x).abs(), (press.client_y - click.client_y).abs())
  if @is_dropping and press.time_stamp - click.time_stamp <= soon_ms and away <= near_pixels {
    press.stop_propagation()
  }
}

fn drop_repeat(event: MouseEvent) {
  if not @is_dropping or event.detail <= 1 { return }
  event.prevent_default()
  event.stop_propagation()
}
