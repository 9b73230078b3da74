// The drawing in the middle of the page.
import ../rules/frames
import ../state/workspace
import ./counts { Counts }
import ./focus_ring { FocusRing }
import ./mockup { Mockup }
import ./wires { Wires }

pub view Board() {
  live area = frames.panel_frame(workspace.design).padded(4)

  <div class="board" id="board" tabindex="-1" style.--shape={F64(@area.width) / F64(@area.height)}>
    <svg
      id="drawing"
      viewBox="{@area.x} {@area.y} {@area.width} {@area.height}"
      role="group"
      aria-label="Mockup"
    >
      <Mockup/>
      <FocusRing/>
      <Wires/>
      <Counts/>
    </svg>
  </div>
}
