// Steps and questions that the tests in a browser share.
import test_tabs { BrowserTab, css, open_blank_tab }
import ./rules/design { Design, Id }
import ./rules/saved

// Opens the web page with this text saved as its design.
pub fn open_saved(text: Str) -> BrowserTab {
  tab = open_blank_tab()
  tab.store(:local, "design", text)
  tab.visit("/")
  tab
}

pub fn open_design(design: Design) -> BrowserTab { open_saved(saved.write(design)) }

// A tab that's frozen, or that's kept for the Back button, doesn't hear of another tab's save.
pub fn save_in_another_tab(tab: BrowserTab, design: Design, is_heard: Bool = true) {
  tab.store(:local, "design", saved.write(design), is_heard: is_heard)
}

pub fn stored(tab: BrowserTab) -> Design? { saved.read(try tab.stored(:local, "design")) }

pub fn show_mode(tab: BrowserTab, name: Str) { tab.click(css(".modes button", showing: name)) }

pub fn pick_from_file_menu(tab: BrowserTab, item: Str) {
  tab.click("File")
  tab.click(item)
}

pub fn open_finding(tab: BrowserTab, words: Str) {
  tab.click(css(".finding > button", showing: words))
}

// The badges on the board, in the order that the controls were made.
pub fn badges(tab: BrowserTab) -> Text { tab.texts(css(".count")).join(" ") }

// What the list of modes says about one of them, as a screen reader would hear it.
pub fn summary(tab: BrowserTab, mode: Str) -> Text {
  tab.name_of(css(".modes button", showing: mode))
}

// How a wire is drawn, if it is. It's given by its controls' ids, as in "1 tab 2".
pub fn wire_tone(tab: BrowserTab, wire: Str) -> Text? {
  target = css("[data-wire='{wire}']")
  if tab.count(target) == 0 { none } else { tab.attribute(target, "data-tone") }
}

pub fn piece(id: Int) -> Text { css("#control-{id}") }

pub fn select(tab: BrowserTab, id: Int) { tab.press_in(piece(id), "enter") }

pub fn select_on(tab: BrowserTab, page: Int, id: Int) {
  select(tab, page)
  select(tab, id)
}

pub fn selected(tab: BrowserTab) -> List<Text> { tab.texts(css(".piece[aria-pressed=true]")) }

// The control that has the focus ring during a trial.
pub fn ringed(tab: BrowserTab) -> Id? {
  (try tab.attribute(css(".focus-ring"), "data-on")).to_int()
}

// These take points in the mockup's own pixels.
pub fn point_at(tab: BrowserTab, x: Int, y: Int) { tab.point_at(css("#drawing"), F64(x), F64(y)) }

pub fn hold_and_move(tab: BrowserTab, from: (Int, Int), to: (Int, Int)) {
  point_at(tab, from.0, from.1)
  tab.pointer_down()
  point_at(tab, to.0, to.1)
}

pub fn drag(tab: BrowserTab, from: (Int, Int), to: (Int, Int)) {
  hold_and_move(tab, from, to)
  tab.pointer_up()
}

// The tab that's marked as having its page on show, if there is one.
pub fn showing(tab: BrowserTab) -> List<Text> { tab.texts(css(".piece[aria-current=page]")) }

// This takes a point in the window, which stays where it is when the window scrolls.
pub fn point_in_window(tab: BrowserTab, x: F64, y: F64) {
  body = tab.bounding_box(css("body"))
  tab.point_at(css("body"), x - body.x, y - body.y)
}

pub fn middle_of(tab: BrowserTab, target: Str) -> (F64, F64) {
  box = tab.bounding_box(target)
  ((box.x + box.width / 2.0).round(), (box.y + box.height / 2.0).round())
}
