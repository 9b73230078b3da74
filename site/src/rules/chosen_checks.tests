// The checks of a panel with a chosen member, with pages and without.
import ./design { Design }
import ./page_samples {
  dialog, general, large, manual_proxy, medium, network, no_proxy, sizes, small, system_proxy,
}
import ./sample_checks { cells, problems, started_on, trail }
import ./sample_ids { position_for }

// The counts of No proxy, System proxy, Manual proxy, Host and Port.
fn network_counts(design: Design) -> Text {
  cells(design).split(' ').list()[position_for(no_proxy)..][..5].join(" ")
}

test "the counts follow Tab into a group at its chosen member" {
  design = dialog(chosen: manual_proxy)
  expect trail(design, [:right, :tab, :tab, :shift_tab, :down]).join(", ")
    == "General, Network, Manual proxy, Host, Manual proxy, No proxy"
  expect network_counts(design) == "3 3 2 3 3" and problems(design) == []
  expect network_counts(dialog(chosen: system_proxy)) == "3 2 3 3 3"
}

test "a wire that was set by hand still leads to another member" {
  design = dialog(wires: [(network, :tab, no_proxy)], chosen: manual_proxy)
  expect trail(design, [:right, :tab, :tab, :shift_tab]).join(", ")
    == "General, Network, No proxy, Host, Manual proxy"
  expect network_counts(design) == "2 3 3 3 3" and problems(design) == []
}

test "a mode that would start in a group starts on its chosen member, unless it names another" {
  expect cells(sizes()) == "0 1 2 1 1"
  expect cells(sizes(chosen: large)) == "2 1 0 1 1" and problems(sizes(chosen: large)) == []
  design = started_on(sizes(chosen: large), small)
  expect cells(design) == "0 1 2 1 1" and problems(design) == []
  expect trail(design, [:down, :tab, :tab]) == ["Small", "Medium", "Apply", "Large"]
}

test "a start that can't have the focus gives way to the chosen member" {
  var design = started_on(sizes(chosen: large), each(small, medium))
  design.modes[0].disabled = [small, medium]
  expect trail(design, []) == ["Large"]
}

test "the focus never rests on a chosen member that's disabled or hidden" {
  var design = sizes(chosen: large), paged = dialog(chosen: manual_proxy)
  if each(false, true) {
    (design.modes[0].hidden, paged.modes[0].hidden) = ([large], [manual_proxy])
  } else {
    (design.modes[0].disabled, paged.modes[0].disabled) = ([large], [manual_proxy])
  }

  expect trail(design, [:tab, :tab]) == ["Small", "Apply", "Apply"]
  expect trail(paged, [:right, :tab]) == ["General", "Network", "Host"]
  expect problems(paged)
    == ["2 unreachable controls. No keys lead to “No proxy” and “System proxy”."]
}

test "a page without the chosen member starts in its group as if nothing were chosen" {
  var design = dialog(chosen: manual_proxy)
  for at in 0..3 { design.controls[at].bounds.y = 424 }
  for id in [no_proxy, system_proxy] {
    design.controls[position_for(id)].page = general
    design.controls[position_for(id)].bounds.y -= 96
  }

  expect trail(design, [:tab, :shift_tab]) == ["No proxy", "First name", "No proxy"]
}
