import test_tabs { BrowserTab, css, open_tab, wait }
import ../browser_steps { ringed, show_mode, wire_tone }

with test_tabs

fn whereabouts(tab: BrowserTab) -> Text { tab.texts(css("#whereabouts"))[0] }

test "real keys move the focus in the mockup, and are counted against the fewest" {
  tab = open_tab("/")
  tab.click("Try the keys")
  for key in ["tab", "tab", "right", "shift+tab"] { tab.press(key) }
  expect whereabouts(tab) == "On “Every evening” after 4 keystrokes. The fewest is 1."
  expect ringed(tab) == 2 and wire_tone(tab, "3 shift_tab 2") == "trail"
  expect tab.texts(css(".log li")) == [
    "Start Back up automatically",
    "Tab Every evening",
    "Tab Keep 90 days",
    "→ stays put",
    "⇧Tab Every evening",
  ]
  tab.click("Start again")
  expect ringed(tab) == 1
}

test "Escape gives the keys back to the page" {
  tab = open_tab("/")
  tab.click("Try the keys")
  expect tab.count(css(".focus-ring")) == 1
  tab.press("escape")
  tab.press("tab")
  expect tab.count(css(".focus-ring")) == 0 and not tab.is_focused(css("#board"))
}

test "playing a trap's keys ends in the trap, and no key gets out" {
  tab = open_tab("/")
  tab.click("Play the keys")
  wait(3s)
  expect whereabouts(tab) == "On “Add…” after 4 keystrokes. Trapped: no key leads back."
  for key in ["down", "tab", "shift+tab", "left", "up", "right", "right"] {
    tab.press(key)
    expect ringed(tab) == 10 or ringed(tab) == 11
  }
}

test "a key, or a change of mode, stops the playback" {
  tab = open_tab("/")
  tab.click("Play the keys")
  wait(1s)
  tab.click("Press Left arrow")
  wait(5s)
  expect whereabouts(tab) == "On “Cancel” after 2 keystrokes."
  tab.click("Play the keys")
  wait(1s)
  show_mode(tab, "Offline")
  wait(5s)
  expect ringed(tab) == 1 and tab.count(css(".log li")) == 1
}

test "the focus goes round inside an open popup" {
  tab = open_tab("/")
  show_mode(tab, "Confirming")
  tab.click("Try the keys")
  for expected in [18, 16, 17, 18] {
    tab.press("tab")
    expect ringed(tab) == expected
  }
}
