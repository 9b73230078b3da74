import ./book_samples { Book, Model, Stand, book_from }
import ./examples { backup_settings }
import ./page_samples { accounts, cancel, dialog, general, network, no_proxy, ok, port }
import ./sample_ids { position_for }

fn stand(design: Design, focus: Focus) -> Stand { (focus.page, design.controls[focus.at].id) }

// Where the focus is after each key, from the General tab.
fn walk(design: Design, keys: [Key]) -> List<Stand> {
  states = States.of(design)
  start = states.find(general, 0) else panic("a tab is on its page")
  trail = states.map(design, Wiring.of(design), design.modes[0]).trail(start, keys)
  trail[1..].map(state => stand(design, states.all[state]))
}

test "with no strip, a control's one state is its position" {
  design = backup_settings()
  expect States.of(design).all == List.filled_by(18, at => Focus { page: none, at })
}

test "landing on a tab shows its page, which stays while the focus is on shared controls" {
  expect walk(dialog(), [:right, :tab, :shift_tab, :shift_tab, :shift_tab, :shift_tab])
    == [network, no_proxy, network, ok, cancel, port].map(id => (some(network), id))
}

test "passing over a tab doesn't show its page" {
  var design = dialog(wires: [(general, :down, network), (network, :down, ok)])
  design.modes[0].disabled = [network]
  expect walk(design, [:right]) == [(accounts, accounts)]
  expect walk(design, [:down]) == [(general, ok)]
}

fn check_every_key(book: Book) {
  design = book.design()
  states = States.of(design)
  for mode in design.modes {
    map = states.map(design, Wiring.of(design), mode)
    for (page, id), landings in Model.of(design, mode).moves {
      from = states.find(page, position_for(id)) else panic("it's on that page")
      expect map.can_focus[from]
      expect Key.all.map(key => stand(design, states.all[map.press(from, key)])) == landings
    }
  }
}

test "every key lands where a slow model says" (book: Book, seed: u16) {
  check_every_key(book)
  check_every_key(book_from(seed))
}
