// Whole jobs, done as a designer would do them, in a window of 1440 × 900.
import test_tabs { BrowserTab, css, open_tab, wait }
import ./browser_steps {
  drag, open_design, pick_from_file_menu, piece, ringed, select, select_on, show_mode, showing,
  stored, summary,
}
import ./rules/design { Wire }
import ./rules/page_samples {
  accounts, add, cancel, dialog, general, host, labels_on, manual_proxy, network, no_proxy, ok,
  port, system_proxy,
}

with test_tabs

fn open_dialog() -> BrowserTab {
  tab = open_design(dialog())
  tab.resize(1440, 900)
  tab
}

// The words that a closed list shows.
fn entry(tab: BrowserTab, list: Str) -> Text { tab.texts(list)[0] }

test "README.md's example goes from a trap to five ticks and the notes, as it says" {
  set_time_limit(2m)
  tab = open_tab("/")
  tab.resize(1440, 900)
  expect tab.texts(css(".finding strong"))[0] == "Trap at “Add…”"
  tab.click("Play the keys")
  wait(3s)
  expect tab.has_text(css("#whereabouts"), "after 4 keystrokes. Trapped: no key leads back.")
  expect tab.is_visible("Put Tab from “Add…” back to its guess, “Remove”.")
  tab.click("Fix it")
  expect tab.is_visible("Rewired. Problems across all modes: 16 → 5.")
  expect tab.texts(css(".finding strong")) == ["Shift+Tab jumps backward"]
  tab.click("Fix it")
  show_mode(tab, "Offline")
  expect tab.is_visible("No keys lead to “Network drive” and “External disk”.")
  tab.click("Fix it")
  expect tab.count(css(".modes [data-kind=clear]")) == 5

  pick_from_file_menu(tab, "Download notes for developers")
  notes = tab.downloads()[0]
  expect notes.name == "Backup settings.focus.md"
  expect notes.text()
    .contains("\n| Show passphrase | Network drive | Passphrase | – | – | Passphrase | – |\n")
}

test "dragging a key to a shared control takes over the showing page, and leaves another's wire" {
  set_time_limit(2m)
  (tab, up) = (open_dialog(), "Up arrow goes to")
  for (page, to) in [(network, "Host"), (accounts, "Add")] {
    select_on(tab, page, cancel)
    tab.type(up, to)
  }

  select_on(tab, network, cancel)
  tab.drag(css(".handle[data-key=up]"), piece(ok))
  for (page, to) in [(general, "OK"), (network, "OK"), (accounts, "Add")] {
    select_on(tab, page, cancel)
    expect entry(tab, up) == to
  }

  expect tab.texts(css("[aria-label='{up}'] option"))[0] == "As on the remaining pages: OK"
  tab.click("Undo")
  expect stored(tab) == dialog(wires: [(cancel, :up, host), (cancel, :up, add)])
}

test "a trial follows a wire that was typed into a closed list, with no Enter" {
  tab = open_dialog()
  select_on(tab, network, cancel)
  tab.press_in("Up arrow goes to", "h")
  tab.click("Try the keys")
  for (key, id) in [("right", network), ("shift+tab", ok), ("shift+tab", cancel), ("up", host)] {
    tab.press(key)
    expect ringed(tab) == id
  }
}

test "a double click on a tile, on New mode or on Undo counts twice" {
  tab = open_dialog()
  with_buttons = labels_on(dialog(), general) + ["Button 1", "Button 2"]
  tab.double_click("Add a button")
  expect stored(tab).map(design => labels_on(design, general)) == with_buttons
  tab.double_click("New mode")
  expect tab.texts(css(".modes .name")) == ["Everyday", "Mode 1", "Mode 2"]
  tab.double_click("Undo")
  expect tab.texts(css(".modes .name")) == ["Everyday"]
  expect stored(tab).map(design => labels_on(design, general)) == with_buttons
}

test "controls that differ can all be shared, and all be taken out of their groups" {
  tab = open_dialog()
  select_on(tab, network, no_proxy)
  tab.press_in(piece(cancel), "shift+enter")
  expect entry(tab, "On page") == "Some are shared" and entry(tab, "Part of") == "Several groups"
  tab.type("On page", "Shared by all")
  tab.type("Part of", "No group")
  expect entry(tab, "On page") == "Shared by all" and entry(tab, "Part of") == "No group"
  expect tab.count(css(".details option[disabled]")) == 0
}

test "a mode's start gives way while its page's tab is disabled, and then comes back" {
  set_time_limit(2m)
  tab = open_dialog()
  tab.type("Starts on", "Host")
  for (setting, words, start) in [
    ("Disabled", "Host (can't, so the first control)", general),
    ("Enabled", "Host", host),
  ] {
    select(tab, network)
    tab.click(setting)
    tab.click("Deselect")
    expect entry(tab, "Starts on") == words
    tab.click("Try the keys")
    expect ringed(tab) == start
    tab.press("escape")
  }
}

test "a plain tab that joins the strip loses just its wire into the page that it was on" {
  set_time_limit(2m)
  tab = open_dialog()
  select(tab, network)
  tab.click("Add a page tab")
  added = stored(tab)?.controls.last() else panic("it was saved")
  drag(tab, (added.bounds.x + 48, added.bounds.y + 16), (480 + 48, 304 + 16))
  expect tab.attribute(piece(added.id), "transform") == "translate(480 304)"
  tab.type("Up arrow goes to", "Port")
  tab.type("Down arrow goes to", "OK")
  select(tab, port)
  tab.type("Down arrow goes to", "Page tab 1")

  select(tab, added.id)
  tab.type("Part of", "Pages")
  expect showing(tab) == ["Page tab 1"] and entry(tab, "Up arrow goes to").starts_with("Guess: ")
  expect stored(tab)?.wires
    == [Wire { from: added.id, key: :down, to: ok }, Wire { from: port, key: :down, to: added.id }]
}

test "a radio that's been shared can take the mark, and a page's radio can't take it back" {
  set_time_limit(2m)
  (tab, chosen) = (open_dialog(), "Chosen in its group")
  select_on(tab, network, manual_proxy)
  tab.click(chosen)
  select(tab, system_proxy)
  tab.type("On page", "Shared by all")
  tab.click(chosen)
  expect [no_proxy, system_proxy, manual_proxy].flat_map(id => tab.texts(css("#count-{id}")))
    == ["3", "2", "3"]
  select(tab, manual_proxy)
  expect tab.is_disabled(chosen)
  expect tab.is_visible("“System proxy” has the mark. Take it off there first.")
}

test "a move forgets that a tab's wire was intended, and Undo brings back both" {
  set_time_limit(2m)
  (tab, line) = (open_dialog(), "1 surprise is marked as intended.")
  select(tab, network)
  tab.type("Left arrow goes to", "Port")
  tab.click("It's intended")
  expect tab.has_text(css("#findings"), line)
  select(tab, port)
  tab.type("On page", "Accounts")
  expect not tab.has_text(css("#findings"), line) and stored(tab)?.wires.size == 0
  tab.click("Undo")
  expect stored(tab)?.wires == [Wire { from: network, key: :left, to: port }]
  expect tab.has_text(css("#findings"), line) and summary(tab, "Everyday") == "Everyday clear"
}
