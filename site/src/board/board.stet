// The drawing in the middle of the web page.
import ../rules/bounds { Point, whole_pixels }
import ../rules/frames
import ../rules/keys { Key }
import ../state/pointer
import ../state/selection
import ../state/trial
import ../state/workspace
import ./counts { Counts }
import ./focus_ring { FocusRing }
import ./handles { Handles }
import ./mockup { Mockup }
import ./wires { Wires }

live area = frames.panel_frame(workspace.design).padded(4)

pub view Board() {
  <div
    class="board"
    id="board"
    tabindex="-1"
    style.--shape={F64(@area.width) / F64(@area.height)}
    on.keydown={hear_arrow(event)}
  >
    <svg
      id="drawing"
      viewBox="{@area.x} {@area.y} {@area.width} {@area.height}"
      role="group"
      aria-label="Mockup"
      on.pointerdown={pointer.press(event, point_of(event))}
      on.pointermove={pointer.move(event, point_of(event))}
      on.pointerup={pointer.release(event)}
      on.pointercancel={pointer.cancel()}
    >
      <Mockup/>
      <FocusRing/>
      <Wires/>
      <Counts/>
      if not trial.is_on { <Handles/> }
    </svg>
  </div>
}

// Where an event is in the mockup's own pixels.
fn point_of(event: PointerEvent) -> Point {
  scale = F64(@area.width) / max(event.width, 1.0)
  Point { x: @area.x + whole_pixels(event.x * scale), y: @area.y + whole_pixels(event.y * scale) }
}

fn hear_arrow(event: KeyEvent) {
  key = Key.from_browser(event.key, event.shift) else return
  if trial.is_on or pointer.drag is not none or selection.ids.is_empty() { return }
  if not key.is_arrow() or event.alt or event.ctrl or event.meta { return }
  event.prevent_default()
  selection.nudge(key, stretches: event.shift)
}
