import test_tabs { BrowserTab, css, wait }
import ../browser_steps {
  badges, drag, open_design, open_finding, piece, ringed, select, selected, show_mode, showing,
  summary, wire_tone,
}
import ../rules/design { Mode }
import ../rules/page_samples { accounts, add, cancel, dialog, general, host, network, ok, port }

with test_tabs

const shared: List<Text> = ["General", "Network", "Accounts", "Cancel", "OK"]
const on_network: List<Text> = ["No proxy", "System proxy", "Manual proxy", "Host", "Port"]

fn last_logged(tab: BrowserTab) -> Text { tab.texts(css(".log li span:last-child")).last() else "" }

test "the mockup shows one page and the shared controls, and selecting a tab turns it" {
  tab = open_design(dialog())
  expect summary(tab, "Everyday") == "Everyday clear" and showing(tab) == ["General"]
  expect badges(tab) == "0 1 1 2 1 1 2 2 3 3 2" and tab.count(css(".group")) == 1
  expect tab.count(css(".wire")) == 9 and wire_tone(tab, "104 tab 100") == "guess"
  tab.click(piece(network))
  expect showing(tab) == ["Network"] and tab.texts(css(".piece")) == shared + on_network
  expect badges(tab) == "0 1 1 2 1 2 3 3 3 3" and tab.count(css(".group")) == 2
  expect tab.count(css(".wire")) == 8 and wire_tone(tab, "104 tab 101") == "guess"
  select(tab, cancel)
  expect showing(tab) == ["Network"] and tab.texts(css("#distance")) == ["2 keystrokes: ⇧Tab ×2"]
}

test "nothing on another page can be selected" {
  tab = open_design(dialog())
  select(tab, network)
  tab.press("ctrl+a")
  expect selected(tab) == shared + on_network and showing(tab) == ["Network"]
  drag(tab, (700, 300), (700, 300))
  drag(tab, (700, 90), (400, 280))
  expect selected(tab) == ["Port"]

  // A lasso round one tab turns the page when it's let go.
  drag(tab, (400, 60), (300, 40))
  expect selected(tab) == ["Accounts"] and showing(tab) == ["Accounts"]
}

test "trying the keys turns the page, and the page that was being edited comes back" {
  tab = open_design(dialog())
  select(tab, accounts)
  tab.click("Try the keys")
  expect showing(tab) == ["General"]
  tab.press("right")
  expect last_logged(tab) == "Network" and tab.texts(css(".piece")) == shared + on_network
  tab.press("tab")
  expect last_logged(tab) == "No proxy"
  for label in ["Network", "OK", "Cancel", "Port"] {
    tab.press("shift+tab")
    expect last_logged(tab) == label and showing(tab) == ["Network"]
  }

  expect ringed(tab) == port
  for key in ["tab", "tab", "tab", "right"] { tab.press(key) }
  expect tab.count(css(".wire")) == 2 and wire_tone(tab, "101 right 102") == "trail"
  tab.press("escape")
  expect showing(tab) == ["Accounts"] and selected(tab) == ["Accounts"]
}

test "a mode opens on its starting page, and a page that can't show can still be edited" {
  var design = dialog()
  design.modes.push(Mode { id: 2, name: "Locked", disabled: [general, network, accounts] })
  tab = open_design(design)
  tab.type("Starts on", "Host")
  expect showing(tab) == ["Network"] and tab.texts(css("#count-{host}.start")) == ["0"]
  select(tab, network)
  tab.click("Disabled")
  expect tab.texts(css("[data-status=hidden]")) == on_network and tab.count(css(".wire")) == 0
  select(tab, host)
  tab.type("Label", "Server")
  expect selected(tab) == ["Server"] and summary(tab, "Everyday") == "Everyday clear"
  tab.click("Try the keys")
  expect showing(tab) == ["General"]
  tab.press("right")
  expect showing(tab) == ["Accounts"]
  tab.press("escape")
  tab.click("Deselect")
  show_mode(tab, "Locked")
  expect showing(tab) == [] and tab.texts(css(".piece")) == shared and badges(tab) == "0 1"
  expect summary(tab, "Locked") == "Locked clear"
}

test "a shared control has the trap mark on every page, but a trial is only trapped on that one" {
  tab = open_design(dialog(wires: [(accounts, :left, accounts), (accounts, :right, accounts)]))
  expect tab.texts(css(".count.trapped")) == ["1", "2", "1"] and tab.count(css(".halo")) == 1
  tab.click("Try the keys")
  tab.press("shift+tab")
  expect tab.texts(css("#whereabouts")) == ["On “OK” after 1 keystroke."]
  tab.click("Play the keys")
  wait(1s)
  tab.press("shift+tab")
  expect tab.texts(css("#whereabouts"))
    == ["On “OK” after 2 keystrokes. Trapped: no key leads back."]
  expect showing(tab) == ["Accounts"] and tab.count(css(".halo")) == 6
}

test "opening a problem shows its page, and Fix it earns the tick" {
  tab = open_design(dialog(wires: [(port, :tab, ok)]))
  select(tab, accounts)
  expect tab.count(css(".halo")) == 0
  open_finding(tab, "on the “Network” page")
  expect showing(tab) == ["Network"]
    and selected(tab) == []
    and tab.count(css("#control-{cancel} .halo")) == 1
  tab.click("Fix it")
  expect summary(tab, "Everyday") == "Everyday clear" and showing(tab) == ["Network"]
}

test "opening a problem on another page ends a trial, so the focus is never out of sight" {
  tab = open_design(dialog(wires: [(add, :tab, ok)]))
  tab.click("Try the keys")
  open_finding(tab, "Tab skips")
  expect showing(tab) == ["Accounts"] and tab.count(css(".focus-ring")) == 0
}
