// What the pointer is doing on the board.
import widgets/toasts
import ../rules/bounds { Point, whole_pixels }
import ../rules/design { Id }
import ../rules/gesture { Gesture, Hold }
import ../rules/keys { Key }
import ../rules/strokes { Overlay }
import ./document
import ./selection
import ./steady_height
import ./trial
import ./workspace

pub type Target = background | control(Id) | group(Id) | corner(Id) | handle(Id, Key)

// A part of the drawing hears a press first, and says what it is before the board hears it.
var target = Target.background

// A press on one of several selected controls may be the start of a drag of them all. If it turns
// out to be a click, it selects just that one.
var clicked: Id? = none

pub var drag: Gesture? = none

// Where the press was in the window.
var pressed_at = (0.0, 0.0)

pub fn aim_at(part: Target) { @target = part }

pub fn press(event: PointerEvent, at: Point) {
  pressed = replace(edit @target, :background)
  if event.button != 0 or trial.is_on { return }
  if @drag is some(held) and held.pointer != event.id { return }
  @clicked = if pressed is :control(id) and not event.shift { id } else { none }
  @pressed_at = (event.client_x, event.client_y)
  steady_height.measure()
  @drag = Gesture { pointer: event.id, hold: take_hold(pressed, event.shift), from: at, to: at }
}

fn take_hold(pressed: Target, adds: Bool) -> Hold {
  kept: List<Id> = if adds { selection.ids } else { [] }
  match pressed {
    :background => {
      selection.select(kept)
      return :lasso(kept)
    }
    :corner(id) => return :stretch(id)
    :handle(id, key) => {
      workspace.show_overlay(Overlay.of(key))
      return :wire(id, key)
    }
    :group(id) => selection.select(kept + workspace.on_show.members_of(id))
    :control(id) if adds => selection.toggle(id)
    :control(id) => if not selection.ids.has(id) { selection.select([id]) }
  }

  :move(selection.ids)
}

pub fn move(event: PointerEvent, at: Point) {
  held = @drag else return
  if held.pointer != event.id { return }
  away = max((event.client_x - @pressed_at.0).abs(), (event.client_y - @pressed_at.1).abs())
  moved = Gesture { ..held, to: at, slip: max(held.slip, whole_pixels(away)) }
  @drag = moved
  if moved.has_traveled() { @clicked = none }
  if moved.hold is :lasso(kept) { selection.sweep(kept + moved.touched(workspace.on_show)) }
}

pub fn release(event: PointerEvent) {
  if @drag?.pointer != event.id { return }
  ended = @drag.take() else return
  if ended.hold is :lasso(_) { workspace.follow_selection() }
  if @clicked is some(id) { return selection.select([id]) }
  :wire(from, key) = ended.hold else return document.change(design => ended.apply(edit design))
  if ended.wire_target(workspace.on_show, workspace.mode) is some(to) {
    page = workspace.page_for_keys(workspace.design.control(from) else return)
    workspace.set_wire_on(page, from, key, to.id)
  } else {
    toasts.show("To wire a key, drag it onto another control.")
  }
}

// What a lasso had swept stays selected.
pub fn cancel() {
  if @drag.take()?.hold is some(:lasso(_)) { workspace.follow_selection() }
}
