// Saves that couldn't be read. Such a text stays under the design's key until the next save, when
// the slot moves it to "design.unread", or to "design.unread.2" and so on.
import storage
import ../rules/saved

// One that's still under the design's key comes first.
pub var texts = find()

live other_tabs = storage.watch("design", on.outside_change: look_again())

pub fn look_again() { @texts = find() }

pub fn discard(text: Str) {
  claim before Storage.set(_, _, value) { value is none }

  for key in Storage.keys(:local) {
    if text_under(key) == text { _ = Storage.set(:local, key, none) }
  }

  look_again()
}

fn find() -> List<Text> {
  var found = List<Text>()
  for key in Storage.keys(:local) {
    if text_under(key) is some(text) and not found.has(text) { found.push(text) }
  }

  found
}

fn text_under(key: Str) -> Text? {
  if key != "design" and not key.starts_with("design.unread") { return none }
  text = try Storage.get(:local, key)
  if key == "design" and saved.read(text) is not none { none } else { text }
}
