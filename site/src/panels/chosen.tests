// Choosing a member of a one-stop group.
import test_tabs { BrowserTab, css }
import ../browser_steps {
  badges, open_design, piece, ringed, select, select_on, summary, wire_tone,
}
import ../rules/design { Id, Kind }
import ../rules/page_samples {
  accounts, apply, ask, dialog, dialog_with_split_group, host, large, manual_proxy, medium, network,
  never_ask, no_proxy, port, sizes, system_proxy,
}

with test_tabs

const chosen = "Chosen in its group"

fn toggle_mark(tab: BrowserTab, id: Id) {
  select(tab, id)
  tab.click(chosen)
}

fn dotted(tab: BrowserTab) -> List<Text> { tab.texts(css(".piece:has(.dot)")) }

// The counts of No proxy, System proxy, Manual proxy, Host and Port.
fn network_counts(tab: BrowserTab) -> Text {
  ids = [no_proxy, system_proxy, manual_proxy, host, port]
  ids.flat_map(id => tab.texts(css("#count-{id}"))).join(" ")
}

fn open_network_page() -> BrowserTab {
  tab = open_design(dialog())
  select(tab, network)
  tab
}

test "Tab and Shift+Tab land on the chosen radio, even after a reload" {
  tab = open_network_page()
  toggle_mark(tab, manual_proxy)
  if each(false, true) {
    tab.reload()
    select(tab, network)
  }

  expect dotted(tab) == ["Manual proxy"] and network_counts(tab) == "3 3 2 3 3"
  expect tab.name_of(piece(manual_proxy)) == "Manual proxy, enabled radio, chosen"
  expect summary(tab, "Everyday") == "Everyday clear"
  expect wire_tone(tab, "{network} tab {manual_proxy}") == "guess"
  tab.click("Shift+Tab")
  expect wire_tone(tab, "{host} shift_tab {manual_proxy}") == "guess"
  tab.click("Arrows")
  expect wire_tone(tab, "{manual_proxy} down {no_proxy}") == "guess"
}

test "choosing another moves the mark in one step, and it can be taken off" {
  tab = open_network_page()
  toggle_mark(tab, manual_proxy)
  toggle_mark(tab, system_proxy)
  expect dotted(tab) == ["System proxy"] and network_counts(tab) == "3 2 3 3 3"
  expect tab.is_checked(chosen)
  tab.click("Undo")
  expect dotted(tab) == ["Manual proxy"] and network_counts(tab) == "3 3 2 3 3"
  expect not tab.is_checked(chosen)
  toggle_mark(tab, manual_proxy)
  expect dotted(tab) == [] and network_counts(tab) == "2 3 3 3 3"
  expect wire_tone(tab, "{network} tab {no_proxy}") == "guess"
}

test "a wire that was set by hand stays as it is" {
  tab = open_network_page()
  tab.type("Tab goes to", "No proxy")
  toggle_mark(tab, manual_proxy)
  expect wire_tone(tab, "{network} tab {no_proxy}") == "by_hand"
  expect network_counts(tab) == "2 3 3 3 3" and summary(tab, "Everyday") == "Everyday clear"
  tab.click("Shift+Tab")
  expect wire_tone(tab, "{host} shift_tab {manual_proxy}") == "guess"
}

test "a copy isn't chosen, and the mark goes with its control or its one Tab stop" {
  tab = open_network_page()
  toggle_mark(tab, manual_proxy)
  tab.click("Duplicate")
  expect dotted(tab) == ["Manual proxy"] and not tab.is_checked(chosen)
  expect wire_tone(tab, "{network} tab {manual_proxy}") == "guess"
  tab.click("Undo")

  select(tab, manual_proxy)
  tab.click("Delete")
  expect dotted(tab) == [] and wire_tone(tab, "{network} tab {no_proxy}") == "guess"
  tab.click("Undo")
  expect dotted(tab) == ["Manual proxy"]

  select(tab, manual_proxy)
  for _ in 0..2 { tab.click("One Tab stop, with arrows inside") }
  expect dotted(tab) == [] and not tab.is_checked(chosen)
}

test "a tab of the strip, a control with no group and several at once can't be chosen" {
  tab = open_network_page()
  expect not tab.is_visible(chosen)
  select(tab, host)
  expect not tab.is_visible(chosen)
  select(tab, no_proxy)
  expect tab.is_visible(chosen)
  tab.press_in(piece(system_proxy), "shift+enter")
  expect not tab.is_visible(chosen)
}

test "a mode starts on the chosen radio unless it names another, and keys don't move the mark" {
  hint = "That's “Large”, which is chosen in its group."
  tab = open_design(sizes())
  expect badges(tab) == "0 1 2 1 1"
  toggle_mark(tab, large)
  tab.click("Deselect")
  expect badges(tab) == "2 1 0 1 1" and summary(tab, "Everyday") == "Everyday clear"
  expect tab.is_visible(hint)

  tab.type("Starts on", "Small")
  expect badges(tab) == "0 1 2 1 1" and not tab.is_visible(hint)
  tab.click("Try the keys")
  for (key, id) in [("down", medium), ("tab", apply), ("tab", large)] {
    tab.press(key)
    expect ringed(tab) == id and dotted(tab) == ["Large"]
  }
}

test "a chosen control of any kind has a dot, in every mode" {
  tab = open_design(sizes(chosen: large))
  tab.click("New mode")
  select(tab, large)
  tab.click("Disabled")
  for kind in Kind.all {
    tab.type("Kind", kind.label)
    expect dotted(tab) == ["Large"]
  }
}

test "a page's control can't take the mark from another page, or from a shared member" {
  set_time_limit(2m)
  tab = open_design(dialog_with_split_group())
  select(tab, network)
  toggle_mark(tab, manual_proxy)
  select_on(tab, accounts, never_ask)
  expect tab.is_disabled(chosen)
  expect tab.is_visible(
    "“Manual proxy” on the “Network” page has the mark. Take it off there first."
  )
  select(tab, network)
  expect wire_tone(tab, "{network} tab {manual_proxy}") == "guess"
  toggle_mark(tab, system_proxy)
  expect dotted(tab) == ["System proxy"]

  tab.click(chosen)
  select(tab, accounts)
  toggle_mark(tab, never_ask)
  expect tab.texts(css("#count-{never_ask}")) == ["4"] and tab.texts(css("#count-{ask}")) == ["5"]

  tab.type("On page", "Shared by all")
  expect dotted(tab) == ["Never"]
  for (page, id) in [(accounts, ask), (network, manual_proxy)] {
    select_on(tab, page, id)
    expect tab.is_disabled(chosen)
    expect tab.is_visible("“Never” has the mark. Take it off there first.")
  }
}
