// A select for changing the design. While it's closed, the browser reports each entry that the
// arrows or the typing pass as a change. So an entry that's reached by a key waits here, until
// Enter or until the list is left.
import browser

// Give it a `key` that names what it changes, so that a waiting entry can't pass to something else.
pub view PickList(current: Text, children: view(), on.pick: Text, ...select) {
  var waiting: Text? = none
  var is_key_down = false

  fn settle() {
    if @waiting.take() is some(entry) and entry != current { on.pick(entry) }
  }

  fn hear_key(event: KeyEvent) {
    @is_key_down = true

    // Enter would open the list too.
    if event.key == "Enter" and @waiting is not none { event.prevent_default() }
    if event.key is "Enter" | "Escape" | "Tab" or is_shortcut(event) { settle() }
  }

  fn listen(list: HTMLElement) {
    // A key that opens the list sends no keyup, but a pick from the open list sends a click.
    list.on_click(_ => if replace(edit @is_key_down, false) { settle() })

    // A press on the mockup would change the selection before the list had lost the focus.
    window.on_pointerdown(event => {
      @is_key_down = false
      if not list.contains(event.target_element) { settle() }
    }, capture: true)

    window.on_pagehide(_ => settle())
  }

  <select
    value={@waiting else current}
    on.mount={listen(element)}
    on.keydown={hear_key(event)}
    on.keyup={@is_key_down = false}
    on.change={
      @waiting = value
      if not @is_key_down { settle() }
    }
    on.blur={
      @is_key_down = false
      settle()
    }
    ...
  >
    children()
  </select>
}

// Ctrl with Alt is how some keyboards type a letter.
fn is_shortcut(event: KeyEvent) -> Bool {
  (event.ctrl or event.meta) and not event.alt and event.key.char_count() == 1
}
