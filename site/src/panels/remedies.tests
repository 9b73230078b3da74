import test_tabs { BrowserTab, css, open_tab }
import ../browser_steps {
  open_design, open_finding, select, selected, show_mode, stored, summary, wire_tone,
}
import ../rules/design { Design, Wire }
import ../rules/design_samples { form_over_hidden_list }
import ../rules/keys { Key }
import ../rules/page_samples { cancel, dialog, email, first_name, last_name, phone }
import ../rules/saved

with test_tabs

test "three fixes clear the example, and each does what it says" {
  tab = open_tab("/")
  expect tab.texts(css(".suggestion")) == ["Put Tab from “Add…” back to its guess, “Remove”."]
  tab.click("Fix it")
  expect tab.is_visible("Rewired. Problems across all modes: 16 → 5.")
  expect wire_tone(tab, "11 tab 13") == "guess"
    and tab.count(css(".modes [data-kind=skipped]")) == 0
  tab.click("Fix it")
  show_mode(tab, "Offline")
  expect tab.texts(css(".suggestion")) == ["Wire Tab from “Show passphrase” to “Network drive”."]
  tab.click("Fix it")
  expect wire_tone(tab, "9 tab 5") == "by_hand" and tab.count(css(".modes [data-kind=clear]")) == 5
}

test "a double click makes one fix, and not the next as well" {
  tab = open_tab("/")
  show_mode(tab, "Everyday")
  tab.double_click("Fix it")
  expect summary(tab, "Everyday") == "Everyday 1 jump"
}

test "a double click on the example's trap changes one wire" {
  tab = open_tab("/")
  tab.resize(1440, 900)
  tab.double_click("Fix it")
  expect stored(tab)?.wires == [Wire { from: 10, key: :shift_tab, to: 11 }]
}

test "a double click accepts one jump, and a separate click accepts the next" {
  design = dialog(wires: [(email, :down, last_name), (phone, :down, first_name)])
  tab = open_design(design)
  tab.resize(1440, 900)
  tab.double_click("It's intended")
  expect stored(tab)?.intended == design.wires[..1]
    and summary(tab, "Everyday") == "Everyday 1 jump"
  tab.click("It's intended")
  expect stored(tab)?.intended == design.wires
}

fn scroll_to_top(tab: BrowserTab, button: Str) {
  tab.hover(button)
  tab.scroll_by(button, 0.0, tab.bounding_box(button).y - 4.0)
}

test "a double click doesn't press the mockup, when the page scrolls that under the pointer" {
  tab = open_design(dialog(wires: [(email, :down, last_name)]))
  tab.resize(390, 800)
  select(tab, cancel)
  scroll_to_top(tab, "Fix it")
  tab.double_click("Fix it")
  expect stored(tab) == dialog() and selected(tab) == ["Cancel"]
}

// All that's saved and shown, what's selected, and whether the real focus is with the problems.
fn outcome(tab: BrowserTab) -> (Design?, Text, List<Text>, Bool) {
  (stored(tab), tab.screen(), selected(tab), tab.is_focused(css("#findings")))
}

test "in any window, a double click leaves the whole page just as one click does" {
  set_time_limit(3m)
  (button, (width, height)) =
    (each("Fix it", "It's intended"), each((1440, 900), (960, 1000), (390, 800)))
  jumps = [(email, Key.down, last_name), (phone, :down, first_name)]
  design = dialog(wires: jumps[..each(1, 2)])
  tab = open_design(design)
  tab.resize(width, height)
  var outcomes = List<(Design?, Text, List<Text>, Bool)>()
  for is_double in [false, true] {
    tab.store(:local, "design", saved.write(design))
    tab.reload()
    select(tab, cancel)
    scroll_to_top(tab, button)
    if is_double { tab.double_click(button) } else { tab.click(button) }
    outcomes.push(outcome(tab))
  }

  expect outcomes[1] == outcomes[0] and stored(tab) != design
}

test "a jump can be accepted in every mode, but that doesn't hide the trap or the skips" {
  tab = open_tab("/")
  show_mode(tab, "Everyday")
  for jump in ["to “Add…”", "from “Add…”"] {
    open_finding(tab, jump)
    tab.click("It's intended")
  }

  expect summary(tab, "Everyday") == "Everyday 4 skipped"
  expect summary(tab, "First run") == "First run 1 trap 3 skipped"
  tab.click("Report again")
  expect summary(tab, "Everyday") == "Everyday 4 skipped 2 jumps"
}

test "the fixes for guesses that jump backward follow what the mode shows" {
  tab = open_design(form_over_hidden_list([]))
  expect tab.texts(css(".suggestion")) == ["Wire Shift+Tab from “Last name” to “First name”."]
  tab.click("Fix it")

  // Tab from Email to Phone would mend the other jump, but would then skip Last name.
  expect summary(tab, "General") == "General 1 jump"
  expect tab.is_visible("No simple fix was found. Select a control to change its wires.")
  tab.click("It's intended")
  expect summary(tab, "General") == "General clear"
}
