// Trying the panel with the keys. Only the keys are kept, and the focus is worked out from them, so
// a change to the design or the mode can't leave it on a control that mayn't have it.
import ../rules/keys { Key }
import ./workspace

const playback_pace = 650ms

pub var is_on = false
pub var keys: List<Key> = []

// These are states, so each has its page.
pub live trail: List<Size> = if @is_on and workspace.report.start is some(start) {
  workspace.report.map.trail(start, @keys)
} else {
  []
}

pub live focus: Size? = @trail.last()

pub fn begin() {
  play.stop()
  reset()
}

pub fn end() {
  play.stop()
  (@is_on, @keys) = (false, [])
}

// A key from the person takes over from any that are being played.
pub fn press(key: Key) {
  play.stop()
  if @focus is not none { @keys.push(key) }
}

// Keys that were pressed in one mode mean nothing in another.
pub fn forget_keys() {
  if @is_on { begin() }
}

pub action play(route: List<Key>) {
  restart if running

  reset()
  for key in route {
    await sleep(playback_pace)
    @keys.push(key)
  }
}

fn reset() {
  (@is_on, @keys) = (true, [])
  Window.focus("board")
}
