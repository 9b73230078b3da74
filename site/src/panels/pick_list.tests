// Picking from the lists by the keyboard.
import test_tabs { BrowserTab, css }
import ../browser_steps { drag, open_design, piece, select, select_on, show_mode, stored }
import ../rules/design { Design }
import ../rules/examples { backup_settings }
import ../rules/keys { Key }
import ../rules/page_samples {
  accounts, cancel, dialog, email, first_name, host, last_name, network, no_proxy, ok, phone, port,
  proxies, strip,
}
import ../rules/sample_ids { position_for }

with test_tabs

fn pick_by_keys(tab: BrowserTab, list: Str, keys: [Str]) {
  tab.focus(list)
  for key in keys { tab.press(key) }
  tab.press("tab")
}

test "arrowing to a wire into one page leaves the other pages alone, and is one step to undo" {
  tab = open_design(dialog())
  select_on(tab, network, cancel)
  pick_by_keys(tab, "Shift+Tab goes to", ["down"; 8])
  expect stored(tab) == dialog(wires: [(cancel, :shift_tab, host)])
  tab.click("Undo")
  expect stored(tab) == dialog() and tab.is_disabled("Undo")
}

test "typing a wire's target keeps the wire that holds on the other pages" {
  tab = open_design(dialog(wires: [(cancel, :up, ok)]))
  select_on(tab, network, cancel)
  pick_by_keys(tab, "Up arrow goes to", ["n", "o", "space", "p"])
  expect stored(tab) == dialog(wires: [(cancel, :up, ok), (cancel, :up, no_proxy)])
}

test "arrowing past another page drops no wire" {
  var design = dialog(wires: [(cancel, :shift_tab, host), (port, :down, cancel)])
  tab = open_design(design)
  select_on(tab, network, cancel)
  pick_by_keys(tab, "On page", ["down", "down"])
  design.controls[position_for(cancel)].page = network
  expect stored(tab) == design
}

test "a plain tab that's arrowed past the strip doesn't join it" {
  tab = open_design(dialog())
  select_on(tab, network, host)
  tab.click("Add a page tab")
  pick_by_keys(tab, "Part of", ["down", "down"])
  added = stored(tab)?.controls.last()
  expect added?.group == proxies and added?.page == network
  expect stored(tab)?.members_of(strip).size == 3
}

type Exit = enter | escape | tab_away | blur | other_control | other_page | background | reload

test "an entry that's waiting takes effect on its own control and page, however the list is left" {
  set_time_limit(2m)
  tab = open_design(dialog())
  select_on(tab, network, cancel)
  tab.press_in("Up arrow goes to", "h")
  match each(Exit.all) {
    :enter => tab.press("enter")
    :escape => tab.press("escape")
    :tab_away => tab.press("shift+tab")
    :blur => tab.focus("Label")
    :other_control => tab.click(piece(ok))
    :other_page => tab.click(piece(accounts))
    :background => drag(tab, (300, 380), (300, 380))
    :reload => tab.reload()
  }

  expect stored(tab) == dialog(wires: [(cancel, :up, host)])
}

test "Tab goes on to a field that the waiting entry brings" {
  tab = open_design(dialog())
  select_on(tab, network, host)
  pick_by_keys(tab, "Part of", ["down"])
  expect tab.is_focused("Group name") and tab.value("Group name") == "Proxy"
}

test "Undo takes back an entry that's waiting, and not the change before it" {
  tab = open_design(dialog())
  select_on(tab, network, cancel)
  tab.type("Down arrow goes to", "Port")
  tab.press_in("Up arrow goes to", "h")
  tab.press("ctrl+z")
  expect stored(tab) == dialog(wires: [(cancel, :down, port)])
  expect tab.value("Up arrow goes to") == "none"
}

test "two picks from one list are two changes, and a direct one replaces one that's waiting" {
  tab = open_design(dialog())
  select_on(tab, network, cancel)
  tab.press_in("Up arrow goes to", "o")
  if each(false, true) {
    tab.press("enter")
    tab.type("Up arrow goes to", "Host")
    expect stored(tab) == dialog(wires: [(cancel, :up, ok), (cancel, :up, host)])
  } else {
    tab.type("Up arrow goes to", "Host")
    expect stored(tab) == dialog(wires: [(cancel, :up, host)])
  }
}

test "a click that leaves a list doesn't accept a problem that the pick has only just made" {
  tab = open_design(dialog(wires: [(phone, :down, first_name)]))
  select(tab, email)
  tab.press_in("Down arrow goes to", "l")
  tab.hover("It's intended")
  tab.pointer_down()
  tab.pointer_up()
  expect stored(tab) == dialog(wires: [(phone, :down, first_name), (email, :down, last_name)])
}

// Takes back the one step that was made, if there was one, and returns what it had made.
fn undo_pick(tab: BrowserTab, original: Design) -> Design? {
  picked = stored(tab)
  if picked != original { tab.click("Undo") }
  expect stored(tab) == original and tab.is_disabled("Undo")
  picked
}

// Each entry is reached from the top, by way of all those above it.
fn expect_arrows_pick_directly(tab: BrowserTab, list: Str) {
  original = stored(tab) else panic("it was opened from storage")
  var reached = List<Text>()
  loop {
    tab.press_in(list, "home")
    for _ in reached { tab.press("down") }
    entry = tab.value(list)
    tab.press("tab")
    by_arrows = undo_pick(tab, original)
    if reached.has(entry) { break }
    if entry != tab.value(list) { tab.type(list, entry) }
    expect undo_pick(tab, original) == by_arrows
    reached.push(entry)
  }

  expect reached.size >= 2
}

// The counts are there so that a list can't be added without being tried.
test "in each of a control's lists, arrowing to an entry is just like picking it directly" {
  set_time_limit(3m)
  var design = dialog(wires: [(cancel, :up, ok), (cancel, :up, host), (port, :down, cancel)])
  design.controls[position_for(cancel)].kind = :tab
  tab = open_design(design)
  select_on(tab, network, cancel)
  expect tab.count(css(".details select")) == 3 + Key.all.size
  for list in ["Kind", "On page", "Part of", "Up arrow goes to"] {
    expect_arrows_pick_directly(tab, list)
  }
}

test "so it is for several controls that differ" {
  set_time_limit(3m)
  tab = open_design(dialog(wires: [(cancel, :up, ok), (no_proxy, :up, host)]))
  select_on(tab, network, cancel)
  tab.press_in(piece(no_proxy), "shift+enter")
  expect tab.count(css(".details select")) == 2
  for list in ["On page", "Part of"] { expect_arrows_pick_directly(tab, list) }
}

test "so it is in each of a mode's lists" {
  set_time_limit(3m)
  tab = open_design(backup_settings())
  show_mode(tab, "Confirming")
  expect tab.count(css(".details select")) == 2
  for list in ["Starts on", "Open popup"] { expect_arrows_pick_directly(tab, list) }
}
