import test_tabs { css, open_tab }
import ../browser_steps {
  badges, drag, open_design, piece, ringed, select, select_on, show_mode, summary, wire_tone,
}
import ../rules/page_samples { accounts, add, cancel, dialog, general, host, network, ok }

with test_tabs

test "a wire that's set by hand shortens the counts, and can go back to its guess" {
  tab = open_tab("/")
  select(tab, 1)
  tab.type("Right arrow goes to", "Cloud storage")
  expect badges(tab) == "0 1 2 1 2 2 3 3 2 2 3 3 2 1" and wire_tone(tab, "1 right 4") == "by_hand"
  tab.type("Right arrow goes to", "Guess: nowhere")
  expect badges(tab) == "0 1 2 6 7 7 3 4 5 5 4 3 2 1"
}

test "the way back is offered until it's wired" {
  tab = open_tab("/")
  select(tab, 1)
  tab.type("Right arrow goes to", "Encrypt backups")
  tab.click("Wire Left arrow back to here")
  expect wire_tone(tab, "7 left 1") == "by_hand"
    and not tab.is_visible("Wire Left arrow back to here")
}

test "a wire to a disabled control says where the focus goes instead" {
  tab = open_tab("/")
  show_mode(tab, "Offline")
  select(tab, 9)
  expect tab.texts(css(".detour"))
    == ["That's disabled, so the focus goes on to “Skipped folders”."]
}

test "a wire out of an open popup is never followed" {
  tab = open_tab("/")
  show_mode(tab, "Confirming")
  select(tab, 17)
  tab.type("Down arrow goes to", "Save")
  expect tab.texts(css(".detour")) == ["That's behind the popup, so the focus stays put."]
  tab.click("Try the keys")
  tab.press("down")
  expect ringed(tab) == 17
}

test "dragging a key onto a control wires it, and frees the trap" {
  tab = open_tab("/")
  tab.click(css("#control-11"))
  tab.drag(css(".handle[data-key=tab]"), css("#control-14"))
  expect wire_tone(tab, "11 tab 14") == "by_hand" and tab.value("Tab goes to") == "14"
  expect summary(tab, "First run") == "First run 1 skipped 1 jump"
}

test "a key that's dropped on nothing changes nothing" {
  tab = open_tab("/")
  tab.click(css("#control-11"))
  drag(tab, (674, 249), (300, 440))
  expect tab.is_visible("To wire a key, drag it onto another control.") and tab.is_disabled("Undo")
}

test "controls that share a label are told apart in words, but not on the mockup" {
  tab = open_tab("/")
  tab.click("Add a popup")
  expect tab.texts(css("[data-status=enabled]")) == ["Cancel", "OK"]
  expect tab.name_of(css("#control-20")) == "Cancel (Popup 1), enabled button"
  expect tab.texts(css(".sheet tbody tr", showing: "Cancel"))
    == ["Cancel 2 2 2 2 – – 2", "Cancel (Popup 1) – – – – – 0 0"]
  select(tab, 21)
  tab.type("Down arrow goes to", "Cancel (Popup 1)")
  expect wire_tone(tab, "21 down 20") == "by_hand"
  tab.click("Try the keys")
  expect tab.texts(css(".log li")) == ["Start Cancel (Popup 1)"]
  expect tab.has_text(css("#whereabouts"), "starts on “Cancel (Popup 1)”.")
}

test "a click on a key that lies over the next control doesn't wire it there" {
  tab = open_tab("/")
  tab.click(css("#control-4"))

  // This is the next radio's button, with the Shift+Tab key over its edge.
  drag(tab, (76, 311), (76, 311))
  expect tab.value("Shift+Tab goes to") == "none" and tab.is_disabled("Undo")
  drag(tab, (76, 311), (120, 316))
  expect tab.value("Shift+Tab goes to") == "5"
}

test "a shared control's key is wired into each page, and that lasts through a reload" {
  set_time_limit(2m)
  tab = open_design(dialog())
  select(tab, cancel)
  tab.type("Shift+Tab goes to", "OK")
  expect tab.texts(css(".finding > button span"))
    == ["It goes from “Cancel” to “OK” on the “General”, “Network” and “Accounts” pages."]
  select_on(tab, network, cancel)
  expect not tab.has_text(css(".details"), "Phone") and tab.has_text(css(".details"), "Port")
  tab.type("Shift+Tab goes to", "Host")
  select_on(tab, accounts, cancel)
  tab.drag(css(".handle[data-key=shift_tab]"), piece(add))

  tab.reload()
  tab.click("Shift+Tab")
  expect tab.texts(css(".finding > button span"))
    == ["It goes from “Cancel” to “OK” on the “General” page."]
  for (page, to, tone) in [
    (general, ok, "jump"),
    (accounts, add, "by_hand"),
    (network, host, "by_hand"),
  ] {
    select_on(tab, page, cancel)
    expect tab.value("Shift+Tab goes to") == "{to}"
      and wire_tone(tab, "{cancel} shift_tab {to}") == tone
  }

  tab.type("Shift+Tab goes to", "As on the remaining pages: OK")
  expect tab.value("Shift+Tab goes to") == "{ok}"
  tab.type("Shift+Tab goes to", "Guess: Port")
  expect summary(tab, "Everyday") == "Everyday clear"
}

test "no way back is offered from another page's tab to a control on this one" {
  tab = open_design(dialog())
  select_on(tab, network, host)
  tab.type("Up arrow goes to", "General")
  expect not tab.is_visible("Wire Down arrow back to here")
  tab.type("Up arrow goes to", "Network")
  tab.click("Wire Down arrow back to here")
  expect wire_tone(tab, "{network} down {host}") == "by_hand"
}
