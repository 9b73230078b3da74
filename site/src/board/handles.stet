// What's drawn over the mockup for the pointer: the handles of the selected control, and the lasso.
import ../rules/design { Control }
import ../state/pointer
import ../state/selection

pub view Handles() {
  if pointer.drag is some(held) and held.hold is :lasso(_) {
    area = held.area()
    <rect class="lasso" x={area.x} y={area.y} width={area.width} height={area.height}/>
  } else if selection.controls is [control] {
    <Corner control={control}/>
  }
}

view Corner(control: Control) {
  <rect
    class="corner"
    x={control.bounds.right() - 5}
    y={control.bounds.bottom() - 5}
    width="11"
    height="11"
    rx="2"
    on.pointerdown={pointer.aim_at(:corner(control.id))}
  />
}
