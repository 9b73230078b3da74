import ./examples { backup_settings }
import ./page_samples { accounts, add, cancel, dialog, general, host, network, ok, phone, port }
import ./wiring { Wiring }

test "a key has one wire, which can go back to being guessed" {
  var design = backup_settings()
  slot = Slot { from: 11, key: :tab }
  set(edit design, 11, :tab, 14)
  expect slot.target(design) == 14 and design.wires.size == 2
  remove(edit design, slot)
  expect slot.target(design) is none and design.wires.size == 1
}

test "a wire needs a control at each end" {
  var design = backup_settings()
  set(edit design, 99, :tab, 1)
  set(edit design, 1, :tab, 99)
  expect design == backup_settings()
}

fn on_each_page(design: Design) -> List<Id?> {
  [general, network, accounts].map(page => target_on(design, page, cancel, :shift_tab))
}

test "a shared control's key has a wire into each page, and one for the remaining pages" {
  var design = dialog()
  set_on(edit design, general, cancel, :shift_tab, ok)
  set_on(edit design, network, cancel, :shift_tab, host)
  set_on(edit design, accounts, cancel, :shift_tab, add)
  expect on_each_page(design) == [ok, host, add]
  set_on(edit design, network, cancel, :shift_tab, port)
  expect on_each_page(design) == [ok, port, add] and design.wires.size == 3
  remove_on(edit design, network, cancel, :shift_tab)
  expect on_each_page(design) == [ok, ok, add]
  set_on(edit design, accounts, cancel, :shift_tab, cancel)
  expect on_each_page(design) == [cancel, cancel, cancel]
  remove_on(edit design, accounts, cancel, :shift_tab)
  expect design == dialog()
}

test "a page's control has one wire for a key, which can't lead to another page" {
  var design = dialog()
  set(edit design, host, :tab, phone)
  expect design == dialog()
  for to in [port, ok, port] {
    set_on(edit design, network, host, :tab, to)
    expect design.wires == [Wire { from: host, key: :tab, to }]
  }
}

test "a tab can't be wired into another tab's page" {
  var design = dialog()
  set_on(edit design, each(general, network), network, :tab, phone)
  expect design == dialog()
}

test "beneath a wire into a page is the one for the remaining pages, and beneath that the guess" {
  design = dialog(wires: [(cancel, :up, host), (cancel, :up, ok), (cancel, :tab, host)])
  guesses = copy Wiring.of(design).on(network).guesses
  for (slot, to, is_wire) in [
    (Slot { from: cancel, key: :up, into: network }, ok, true),
    (Slot { from: cancel, key: :up }, port, false),
    (Slot { from: cancel, key: :tab, into: network }, ok, false),
  ] {
    expect slot.fallback(design, guesses) == Fallback { to: design.position(to), is_wire }
  }
}

test "a wire holds on just the pages that have its control, and no wire that wins over it" {
  design = dialog(wires: [(cancel, :up, host), (cancel, :up, ok), (port, :up, ok)])
  pages: List<Id?> = [none, general, network, accounts]
  expect design.wires.map(
    wire => pages.filter(page => Slot.of(design, wire).holds_on(design, page))
  ) == [[network], [none, general, accounts], [network]]
}
