// Making pages, and moving controls between them.
import test_tabs { css, open_tab }
import ../browser_steps {
  badges, open_design, pick_from_file_menu, piece, select, selected, show_mode, showing, stored,
  summary,
}
import ../rules/page_samples { accounts, cancel, dialog, flat_dialog, general, host, network, port }
import ../rules/sample_ids { position_for }

with test_tabs

test "Add a page makes the strip, and new controls go on the page that's showing" {
  tab = open_tab("/")
  pick_from_file_menu(tab, "New empty panel")
  tab.click("Add a button")
  tab.click("Add a page")
  tab.click("Add a checkbox")
  expect tab.value("On page") != "none"
  tab.click("Add a page")
  expect showing(tab) == ["Page 2"] and selected(tab) == ["Page 2"]
  tab.click("Add a slider")
  expect tab.texts(css(".piece")) == ["Button 1", "Page 1", "Page 2", "Slider 1"]
  expect summary(tab, "Everyday") == "Everyday clear"
  tab.type("On page", "Shared by all")
  expect tab.texts(css(".sheet tbody tr", showing: "Slider 1"))[0].contains("(shared)")
}

test "a tab of the strip can't be moved to a page, regrouped or made another kind" {
  tab = open_design(dialog())
  select(tab, cancel)
  expect tab.is_visible("On page") and not tab.is_disabled("Kind")
  expect not tab.has_text(css(".details"), "Pages")
  select(tab, network)
  expect not tab.is_visible("On page")
  for label in ["Kind", "Part of", "New group", "One Tab stop, with arrows inside"] {
    expect tab.is_disabled(label)
  }

  tab.click("Add a page tab")
  expect showing(tab) == ["Network"]
  tab.type("Part of", "Pages")
  expect showing(tab) == ["Page tab 1"]
}

test "a panel that was saved without pages is given them, and Undo brings back a deleted one" {
  set_time_limit(2m)
  tab = open_design(flat_dialog())
  select(tab, general)
  tab.click("Make this the strip of pages")
  for page in [general, network, accounts] {
    ids = dialog().controls.filter(control => control.page == page).map(control => control.id)
    select(tab, ids[0])
    for id in ids[1..] { tab.press_in(piece(id), "shift+enter") }
    tab.type("On page", dialog().controls[position_for(page)].label)
    expect selected(tab).size == ids.size
  }

  expect stored(tab) == dialog() and summary(tab, "Everyday") == "Everyday clear"
  expect badges(tab) == "0 1 1 2 1 2 3 3"

  select(tab, network)
  select(tab, host)
  tab.type("Tab goes to", "Port")
  wired = dialog(wires: [(host, :tab, port)])
  expect stored(tab) == wired
  select(tab, port)
  tab.type("On page", "Accounts")
  expect showing(tab) == ["Accounts"] and selected(tab) == ["Port"] and stored(tab)?.wires.size == 0
  tab.click("Undo")
  expect showing(tab) == ["Network"] and selected(tab) == ["Port"]
  tab.click("Redo")

  select(tab, accounts)
  tab.click("Delete")
  expect stored(tab)?.controls.size == 14 and showing(tab) == ["General"]
  expect not tab.has_text(css(".sheet"), "Port")
  for _ in 0..2 { tab.click("Undo") }
  expect stored(tab) == wired
}

test "another tab's save can take away the page that's showing, even during a trial" {
  tab = open_design(dialog())
  select(tab, accounts)
  other = open_tab("/")
  if each(false, true) {
    tab.click("Try the keys")
    tab.press("left")
  }

  select(other, accounts)
  other.click("Delete")
  expect showing(tab).size == 1 and not tab.has_text(css("#drawing"), "Accounts")
}

test "a selected control keeps its page on show in another mode" {
  tab = open_design(dialog())
  tab.click("New mode")
  select(tab, network)
  select(tab, host)
  show_mode(tab, "Everyday")
  expect showing(tab) == ["Network"] and selected(tab) == ["Host"]
}

test "random use never breaks a panel with pages" {
  set_time_limit(3m)
  open_design(dialog(wires: [(port, :tab, general), (cancel, :shift_tab, cancel)]))
    .run_random_steps(120)
}
