// What the page does with a key that's pressed anywhere on it.
import ../rules/keys { Key }
import ./trial

pub fn hear(event: KeyEvent) {
  if trial.is_on { hear_in_trial(event) }
}

fn hear_in_trial(event: KeyEvent) {
  if event.key == "Escape" { return trial.end() }
  if event.ctrl or event.alt or event.meta { return }
  trial.press(Key.from_browser(event.key, event.shift) else return)
  event.prevent_default()
}
