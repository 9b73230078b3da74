import ./examples { backup_settings }

test "only neighboring presses of a key are counted together" {
  expect runs([:tab, :tab, :down, :tab]).map(run => (run.key, run.times))
    == [(:tab, 2), (:down, 1), (:tab, 1)]
  expect runs([]) == []
}

test "a long list of controls is cut short" {
  named = NamedDesign.of(backup_settings())
  expect listed(named, [14]) == "“Save”"
  expect listed(named, [10, 11, 13, 14]) == "“Add…”, “Remove”, “Cancel” and “Save”"
  expect listed(named, [10, 11, 13, 14, 0]) == "“Add…”, “Remove”, “Cancel” and 2 others"
}
