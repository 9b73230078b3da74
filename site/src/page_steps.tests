// Steps and questions that the page tests share.
import test_tabs { BrowserTab, css }

pub fn show_mode(tab: BrowserTab, name: Str) { tab.click(css(".modes button", showing: name)) }

// The badges on the board, in the order that the controls were made.
pub fn badges(tab: BrowserTab) -> Text { tab.texts(css(".count")).join(" ") }

// What the list of modes says about one of them, as a screen reader would hear it.
pub fn summary(tab: BrowserTab, mode: Str) -> Text {
  tab.name_of(css(".modes button", showing: mode))
}
