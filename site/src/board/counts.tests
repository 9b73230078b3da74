import test_tabs { BrowserTab, css }
import ../browser_steps { badges, open_design, ringed, show_mode }
import ../rules/keys { Key }
import ../rules/sample_ids { id_at }
import ../rules/walk_samples {
  expected_cell, expected_worst, landing, maze_from, start_of, takes_focus, two_traps,
}

with test_tabs

fn marked(tab: BrowserTab, mark: Str) -> List<Int> {
  List.filled_by(7, at => id_at(at)).filter(id => tab.count(css("#count-{id}.{mark}")) == 1)
}

test "the badges mark the start, the traps and what's cut off" {
  tab = open_design(two_traps.design())
  expect badges(tab) == "0 1 2 1 ∞" and marked(tab, "start") == [100]
  expect marked(tab, "trapped") == [102, 103] and marked(tab, "cut-off") == [104]
  show_mode(tab, "M1")
  expect badges(tab) == "1 2 3 0" and marked(tab, "start") == [104]
  expect marked(tab, "trapped") == [100, 101, 102] and marked(tab, "cut-off") == []
}

// Each run needs Chromium, so this takes a few seeds where the rules' tests take hundreds of mazes.
test "the badges, the table and a trial agree with a slow model" {
  set_time_limit(5m)
  seed = each(0..24)
  design = maze_from(seed).design()
  tab = open_design(design)
  ids = design.controls.map(control => control.id)
  expect tab.texts(css(".sheet tbody tr")) == design.controls.map(control => {
    cells = design.modes.map(mode => expected_cell(design, mode, control.id))
    "{control.label} {cells.join(" ")} {expected_worst(design, control.id)}"
  })

  mode = design.modes[1]
  show_mode(tab, mode.name)
  cells = ids.filter(id => takes_focus(design, mode, id)).map(id => expected_cell(design, mode, id))
  trapped = ids.filter(id => expected_cell(design, mode, id).ends_with("trap"))
  expect badges(tab) == cells.join(" ").replace(", trap", "") and marked(tab, "trapped") == trapped

  var focus = start_of(design, mode) else return
  tab.click("Try the keys")
  for key in [Key.tab, :up, :shift_tab, :up, :tab] {
    tab.press(key.name.replace("_", "+"))
    focus = landing(design, mode, focus, key)
    expect ringed(tab) == focus
    expect tab.count(css(".focus-ring.trapped")) == trapped.count(id => id == focus)
  }
}
