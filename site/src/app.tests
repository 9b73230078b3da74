import test_tabs { css, open_tab }
import ./browser_steps { badges, open_design, select, show_mode, summary, wire_tone }
import ./rules/bounds { Bounds }
import ./rules/design { Control, Design, Group, Mode, Wire }
import ./rules/sample_ids { id_at }

with test_tabs

test "each mode shows its own keystroke counts" {
  tab = open_tab("/")
  expect badges(tab) == "0 1 2 6 7 7 3 4 5 5 4 3 2 1"
  show_mode(tab, "Offline")
  expect badges(tab) == "0 1 2 ∞ ∞ 3 4 5 5 5 4 3 2 1"
  show_mode(tab, "Confirming")
  expect badges(tab) == "1 0 1"
}

test "the list of modes sums up what's wrong in each" {
  tab = open_tab("/")
  expect summary(tab, "First run") == "First run 1 trap 3 skipped 2 jumps"
  expect summary(tab, "Offline") == "Offline 2 unreachable 4 skipped 2 jumps"
  expect summary(tab, "Managed by IT") == "Managed by IT 2 skipped 4 dead ends"
  expect summary(tab, "Confirming") == "Confirming clear"
}

test "the mockup shows what's disabled, hidden or open in the mode" {
  tab = open_tab("/")
  show_mode(tab, "Managed by IT")
  expect tab.texts(css("[data-status=disabled]")) == ["Encrypt backups", "Restore defaults…"]
  expect tab.texts(css("[data-status=hidden]")) == ["Skipped folders", "Add…", "Remove"]
  expect tab.texts(css(".pane")) == ["Backup settings"]
  show_mode(tab, "Confirming")
  expect tab.texts(css(".pane")) == ["Backup settings", "Restore the defaults?"]
  expect tab.texts(css("[data-status=enabled]"))
    == ["Keep my skipped folders", "Not now", "Restore"]
}

test "a wire is drawn to where the focus lands in this mode" {
  tab = open_tab("/")
  expect tab.count(css(".wire")) == 14
  expect wire_tone(tab, "9 tab 4") == "guess" and wire_tone(tab, "11 tab 10") == "jump"
  show_mode(tab, "Offline")
  expect wire_tone(tab, "9 tab 4") is none
  expect tab.attribute(css(".wire.passing"), "data-wire") == "9 tab 10"
}

test "each key's wires can be shown in turn" {
  tab = open_tab("/")
  tab.click("Shift+Tab")
  expect wire_tone(tab, "1 shift_tab 15") == "guess" and wire_tone(tab, "1 tab 2") is none
  tab.click("Arrows")
  expect wire_tone(tab, "6 down 4") == "guess" and wire_tone(tab, "14 right 15") == "guess"
  tab.click("None")
  expect tab.count(css(".wire")) == 0
}

test "the shortcuts reach the help, a control's details and the trial" {
  tab = open_tab("/")
  tab.press("?")
  expect tab.is_visible("Passing over")
  tab.click("Close")
  select(tab, 1)
  tab.press("e")
  expect tab.is_focused("Label") and tab.value("Label") == "Back up automatically"
  tab.press("escape")
  expect tab.is_focused(css("#control-1"))
  tab.press("t")
  expect tab.is_visible("Your keys")
}

test "the page fits a phone, and the table fits a laptop" {
  tab = open_tab("/")
  expect not tab.overflows_horizontally(css(".desk, .sheet, .sheet div"))
  tab.resize(1280, 720)
  expect tab.bounding_box("Add a popup").y == tab.bounding_box("Add a button").y
  tab.resize(390, 800)
  select(tab, 15)
  expect not tab.overflows_horizontally(css("html"))
}

test "random use never breaks the page" {
  set_time_limit(3m)
  open_tab("/").run_random_steps(120)
}

// A grid of fields, in several modes, with a dead end to look for a fix for.
fn large_design(count: Size) -> Design {
  controls = List.filled_by(count, at => Control {
    id: id_at(at),
    kind: :field,
    label: "Field {at}",
    bounds: Bounds { x: 16 + at % 10 * 112, y: 16 + at / 10 * 40, width: 96, height: 32 },
  })

  modes =
    List.filled_by(8, at => Mode { id: 1 + at, name: "Mode {at}", disabled: [id_at(10 + at)] })
  Design {
    width: 1200,
    height: 960,
    controls,
    modes,
    wires: [Wire { from: 105, key: :tab, to: 105 }],
  }
}

// The first row becomes the strip, and all but the last row are dealt out to its pages.
fn with_pages(take design: Design) -> Design {
  design.groups = [Group { id: 50, name: "Pages", is_one_stop: true }]
  design.strip = 50
  for at in 0..10 {
    (design.controls[at].kind, design.controls[at].group) = (:tab, 50)
  }

  for at in 10..190 { design.controls[at].page = id_at(at % 10) }
  design
}

test "a panel of 200 controls in eight modes can be edited" {
  set_time_limit(2m)
  tab = open_design(each(large_design(200), with_pages(large_design(200))))
  select(tab, 299)
  expect tab.texts(css("#distance")) == ["1 keystroke: ⇧Tab"]
  tab.type("Label", "The last field")
  tab.click("Fix it")
  expect summary(tab, "Mode 7") == "Mode 7 clear"
}
