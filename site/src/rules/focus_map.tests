// A map in which only Tab is wired.
fn tab_map(targets: [Size], can_focus: List<Bool>) -> FocusMap {
  wires: List<Wires> = List.filled_by(targets.size, at => [targets[at], at, at, at, at, at])
  FocusMap { wires, can_focus }
}

test "a key follows its wire, and one that isn't wired leaves the focus alone" {
  map = tab_map([2, 0, 1], [true, true, true])
  expect map.press(0, :tab) == 2
  expect map.press(0, :down) == 0
}

test "the focus passes over controls that can't take it" {
  expect tab_map([1, 2, 3, 0], [true, false, false, true]).press(0, :tab) == 3
}

test "the focus stays if the wires end, or circle, among controls that can't take it" {
  expect tab_map([1, 1, 0], [true, false, true]).press(0, :tab) == 0
  expect tab_map([1, 2, 1, 0], [true, false, false, true]).press(0, :tab) == 0
}

test "a trail has the control before the first key, and the one after each" {
  map = tab_map([1, 2, 0], [true, false, true])
  expect map.trail(0, [:tab, :left, :tab]) == [0, 2, 2, 0]
  expect map.trail(2, []) == [2]
}
