import test_tabs { BrowserTab, css, open_tab }
import ../browser_steps { drag, hold_and_move, piece, select, selected, wire_tone }

with test_tabs

const on_save = (650, 440)

fn drawn_at(tab: BrowserTab, id: Int) -> Text? { tab.attribute(piece(id), "transform") }

test "the guesses follow a control as it's dragged, and the drag is one step to undo" {
  tab = open_tab("/")
  hold_and_move(tab, on_save, (348, 442))
  expect wire_tone(tab, "13 tab 15") == "guess" and tab.is_disabled("Undo")
  tab.pointer_up()
  expect drawn_at(tab, 15) == "translate(296 424)" and wire_tone(tab, "15 tab 14") == "guess"
  tab.click("Undo")
  expect drawn_at(tab, 15) == "translate(600 424)" and tab.is_disabled("Undo")
}

test "Escape drops a drag, and Delete does nothing during one" {
  tab = open_tab("/")
  hold_and_move(tab, on_save, (350, 440))
  tab.press("delete")
  tab.press("escape")
  tab.pointer_up()
  expect drawn_at(tab, 15) == "translate(600 424)" and tab.is_disabled("Undo")
}

test "a touch that's interrupted changes nothing" {
  tab = open_tab("/")
  tab.finger_down(css("#drawing"), 650.0, 440.0)
  tab.finger_move(css("#drawing"), 350.0, 440.0)
  expect drawn_at(tab, 15) != "translate(600 424)"
  tab.cancel_touch()
  expect drawn_at(tab, 15) == "translate(600 424)" and tab.is_disabled("Undo")
}

test "a lasso selects what it touches, and they move together as far as the edge" {
  tab = open_tab("/")
  drag(tab, (440, 410), (620, 440))
  expect selected(tab) == ["Cancel", "Save"]
  drag(tab, on_save, (719, 440))
  expect drawn_at(tab, 14) == "translate(504 424)" and drawn_at(tab, 15) == "translate(624 424)"
  expect selected(tab) == ["Cancel", "Save"]
  tab.click(piece(14))
  expect selected(tab) == ["Cancel"]
  drag(tab, (300, 440), (300, 440))
  expect selected(tab) == []
}

test "Shift adds to the selection, and a group's name selects the whole group" {
  tab = open_tab("/")
  drag(tab, (80, 232), (80, 232))
  tab.key_down("shift")
  tab.click(piece(15))
  tab.click(piece(5))
  tab.key_up("shift")
  expect selected(tab) == ["Cloud storage", "External disk", "Save"]
}

test "a control is resized by its corner, and moved or resized by the arrows" {
  tab = open_tab("/")
  select(tab, 13)
  drag(tab, (192, 456), (232, 464))
  for key in ["right", "right", "up", "shift+left"] { tab.press_in(piece(13), key) }
  expect drawn_at(tab, 13) == "translate(56 416)"
  expect tab.attribute(css("#control-13 .outline"), "width") == "184"
  expect tab.attribute(css("#control-13 .outline"), "height") == "40"
}

test "nothing can be dragged during a trial" {
  tab = open_tab("/")
  tab.click("Try the keys")
  drag(tab, on_save, (350, 440))
  expect drawn_at(tab, 15) == "translate(600 424)"
}
