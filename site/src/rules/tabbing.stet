// Where the focus gets to for someone who only presses Tab.
import ./focus_map { FocusMap }
import ./keys { Key }
import ./routes { Presses }

pub spec fn are_all_tabs(keys: [Key]) -> Bool {
  every key in keys { key == :tab }
}

// That may take no presses at all, so Tab always gets from a state to itself.
pub spec fn can_tab_to(map: FocusMap, from: Size, to: Size) -> Bool {
  require from < map.size()

  any presses: Presses {
    are_all_tabs(presses.keys) and map.after(from, presses.keys) == to
  }
}

// For each state, whether pressing Tab over and over from the start lands on it.
pub fn tab_landings(map: FocusMap, start: Size) -> List<Bool> {
  require start < map.size()
  claim result.size == map.size()
  claim every at in 0..map.size() { result[at] == can_tab_to(map, start, at) }

  var landed = List.filled(map.size(), false), focus = start
  while not landed[focus] {
    invariant every at in 0..map.size() {
      if landed[at] {
        can_tab_to(map, start, at) and (landed[map.press(at, :tab)] or map.press(at, :tab) == focus)
      }
    }

    proof one_more_tab(map, start, focus)
    landed[focus] = true
    focus = map.press(focus, :tab)
  }

  prove every presses: Presses {
    if are_all_tabs(presses.keys) { landed[map.after(start, presses.keys)] }
  } by {
    if are_all_tabs(presses.keys) { goes_round(map, landed, start, presses.keys) }
  }

  landed
}

proof fn one_more_tab(map: FocusMap, from: Size, to: Size) {
  require from < map.size() and can_tab_to(map, from, to)
  claim to < map.size() and can_tab_to(map, from, map.press(to, :tab))

  prove every presses: Presses {
    if are_all_tabs(presses.keys) and map.after(from, presses.keys) == to {
      can_tab_to(map, from, map.press(to, :tab))
    }
  } by {
    if are_all_tabs(presses.keys) and map.after(from, presses.keys) == to {
      spec longer = Presses { keys: presses.keys + [Key.tab] }
      prove are_all_tabs(longer.keys) and map.after(from, longer.keys) == map.press(to, :tab)
    }
  }
}

// Once Tab has come to a state for the second time, it finds no new ones.
proof fn goes_round(map: FocusMap, landed: [Bool], start: Size, keys: [Key]) {
  require start < map.size() == landed.size and landed[start] and are_all_tabs(keys)
  require every at in 0..map.size() {
    if landed[at] { landed[map.press(at, :tab)] }
  }

  claim landed[map.after(start, keys)]

  if keys.size > 0 { goes_round(map, landed, start, keys[..keys.size - 1]) }
}
