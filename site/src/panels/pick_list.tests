// Picking from the lists by the keyboard.
import test_tabs { BrowserTab }
import ../page_steps { open_design, select_on, stored }
import ../rules/page_samples { cancel, dialog, host, network, no_proxy, ok, port, proxies, strip }

with test_tabs

fn pick_by_keys(tab: BrowserTab, list: Str, keys: [Str]) {
  tab.focus(list)
  for key in keys { tab.press(key) }
  tab.press("tab")
}

test "arrowing to a wire into one page leaves the other pages alone, and is one step to undo" {
  tab = open_design(dialog())
  select_on(tab, network, cancel)
  pick_by_keys(tab, "Shift+Tab goes to", ["down"; 8])
  expect stored(tab) == dialog(wires: [(cancel, :shift_tab, host)])
  tab.click("Undo")
  expect stored(tab) == dialog() and tab.is_disabled("Undo")
}

test "typing a wire's target keeps the wire that holds on the other pages" {
  tab = open_design(dialog(wires: [(cancel, :up, ok)]))
  select_on(tab, network, cancel)
  pick_by_keys(tab, "Up arrow goes to", ["n", "o", "space", "p"])
  expect stored(tab) == dialog(wires: [(cancel, :up, ok), (cancel, :up, no_proxy)])
}

test "arrowing past another page drops no wire" {
  var design = dialog(wires: [(cancel, :shift_tab, host), (port, :down, cancel)])
  tab = open_design(design)
  select_on(tab, network, cancel)
  pick_by_keys(tab, "On page", ["down", "down"])
  design.controls[cancel - 100].page = network
  expect stored(tab) == design
}

test "a plain tab that's arrowed past the strip doesn't join it" {
  tab = open_design(dialog())
  select_on(tab, network, host)
  tab.click("Add a page tab")
  pick_by_keys(tab, "Part of", ["down", "down"])
  added = stored(tab)?.controls.last()
  expect added?.group == proxies and added?.page == network
  expect stored(tab)?.members_of(strip).size == 3
}
