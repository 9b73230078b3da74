import test_tabs { BrowserTab, css, open_tab }
import ../page_steps { piece }

with test_tabs

// A tab that's frozen, or that's kept for the Back button, doesn't hear of another tab's save.
fn save_unheard(tab: BrowserTab, design: Design) {
  tab.store(:local, "design", saved.write(design), is_heard: false)
}

fn titled(title: Str) -> Design { Design { ..examples.backup_settings(), title } }

test "a tab that missed another's save adds to that work, and doesn't erase it" {
  tab = open_tab("/")
  save_unheard(tab, titled("An hour's work"))
  tab.click("Add a button")
  tab.reload()
  expect tab.texts(css(".pane")) == ["An hour's work"] and tab.texts(piece(19)) == ["Button 1"]
}
