// A dialog of three pages, for the tests. The ids are those that sample_ids.tests gives.
import ./design { Control, Design, Group, Id, Wire }
import ./design_samples { placed }
import ./keys { Key }
import ./sample_ids { with_ids }

pub const strip = 10
pub const proxies = 11

pub const general = 100
pub const network = 101
pub const accounts = 102
pub const cancel = 103
pub const ok = 104
pub const first_name = 105
pub const last_name = 106
pub const email = 107
pub const phone = 108
pub const no_proxy = 111
pub const system_proxy = 112
pub const manual_proxy = 113
pub const host = 114
pub const port = 115
pub const add = 117

pub fn dialog(wires: [(Id, Key, Id)] = [], chosen: Id? = none) -> Design {
  tabs = [
    placed(:tab, "General", 32, 32, 96, 32),
    placed(:tab, "Network", 136, 32, 96, 32),
    placed(:tab, "Accounts", 240, 32, 96, 32),
  ]
  buttons = [placed(:button, "Cancel", 480, 424, 96, 32), placed(:button, "OK", 600, 424, 96, 32)]
  on_general = [
    placed(:field, "First name", 32, 104, 296, 32),
    placed(:field, "Last name", 376, 104, 296, 32),
    placed(:field, "Email", 32, 160, 296, 32),
    placed(:field, "Phone", 376, 160, 296, 32),
    placed(:dropdown, "Language", 32, 216, 296, 32),
    placed(:dropdown, "Time zone", 376, 216, 296, 32),
  ]
  radios = [
    placed(:radio, "No proxy", 48, 112, 176, 24),
    placed(:radio, "System proxy", 48, 144, 176, 24),
    placed(:radio, "Manual proxy", 48, 176, 176, 24),
  ]
  on_network = [placed(:field, "Host", 32, 240, 296, 32), placed(:field, "Port", 376, 240, 96, 32)]
  on_accounts = [
    placed(:list, "Accounts list", 32, 104, 296, 200),
    placed(:button, "Add", 376, 104, 96, 32),
    placed(:button, "Remove", 376, 160, 96, 32),
  ]

  controls = tabs.map(control => Control { ..control, group: strip })
    + buttons
    + on_general.map(control => Control { ..control, page: general })
    + radios.map(control => Control { ..control, page: network, group: proxies })
    + on_network.map(control => Control { ..control, page: network })
    + on_accounts.map(control => Control { ..control, page: accounts })
  Design {
    controls: with_ids(controls),
    groups: [
      Group { id: strip, name: "Pages", is_one_stop: true },
      Group { id: proxies, name: "Proxy", is_one_stop: true, chosen },
    ],
    strip,
    wires: wires.map(((from, key, to)) => Wire { from, key, to }),
  }
}

pub const ask = 119
pub const never_ask = 120

// The same, with two more of the proxy group's radios on Accounts.
pub fn dialog_with_split_group(chosen: Id? = none) -> Design {
  var design = dialog(chosen: chosen)
  for (id, label, y) in [(ask, "Ask", 208), (never_ask, "Never", 240)] {
    radio = placed(:radio, label, 480, y, 96, 24)
    design.controls.push(Control { ..radio, id, group: proxies, page: accounts })
  }

  design
}

// The dialog as it would have been drawn before there were pages.
pub fn flat_dialog() -> Design {
  design = dialog()
  Design {
    ..design,
    strip: none,
    controls: design.controls.map(control => Control { ..control, page: none }),
  }
}

pub const small = 100
pub const medium = 101
pub const large = 102
pub const apply = 104

// A panel with no strip, which begins with a set of radios.
pub fn sizes(chosen: Id? = none) -> Design {
  var controls = List<Control>()
  for row, label in ["Small", "Medium", "Large", "Huge"] {
    controls.push(Control { ..placed(:radio, label, 48, 48 + 32 * row, 176, 24), group: 11 })
  }

  controls.push(placed(:button, "Apply", 48, 240, 96, 32))
  Design {
    controls: with_ids(controls),
    groups: [Group { id: 11, name: "Size", is_one_stop: true, chosen }],
  }
}

pub fn labels_on(design: Design, page: Id?) -> List<Text> {
  design.controls.filter(control => control.page == page).map(control => control.label)
}
