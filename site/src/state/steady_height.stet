// A press on the mockup may close some details, and so make the web page shorter. It would then
// scroll, and move the mockup under the pointer. So it keeps its height until the press ends.
import page
import ./pointer

// How tall the web page was just before the latest press.
pub var pixels = 0.0

pub live is_held = pointer.drag is not none

pub fn measure() {
  @pixels = page.rect(".app")?.height else panic("the board is on the page")
}
