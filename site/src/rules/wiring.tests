import ./book_samples { Book, book_from }
import ./design { Control, Group, Wire }
import ./design_samples { cell, design_of, question, radios, section }
import ./edit_samples { steps_for, take_step }
import ./hiding_samples { Piece }
import ./page_samples { accounts, add, cancel, dialog, general, host, network, ok }
import ./sample_ids { id_at, position_for }

// Where one key's wire leads from each control.
fn targets(design: Design, key: Key) -> List<Size> {
  Wiring.of(design).on(none).wires.map(wires => wires[Int(key)])
}

test "Tab follows the reading order and wraps round, and Shift+Tab goes the other way" {
  design = design_of([cell(0, 1), cell(0, 0), cell(1, 0)])
  expect targets(design, :tab) == [1, 2, 0]
  expect targets(design, :shift_tab) == [2, 0, 1]
}

test "an arrow goes to the nearest control that way, and nowhere at an edge" {
  design = design_of([cell(0, 0), cell(1, 0), cell(2, 0), cell(0, 1)])
  expect targets(design, :right) == [1, 2, 2, 1]
  expect targets(design, :left) == [0, 0, 1, 3]
  expect targets(design, :down) == [3, 3, 2, 3]
  expect targets(design, :up) == [0, 1, 2, 0]
}

test "an arrow prefers a control that's in line to a nearer one that isn't" {
  expect targets(design_of([cell(0, 0), cell(1, 1), cell(0, 4)]), :down)[0] == 2
}

test "an arrow doesn't leave its group" {
  design = design_of([cell(0, 0, group: section), cell(0, 1), cell(0, 2, group: section)])
  expect targets(design, :down) == [2, 1, 2]
}

test "Tab enters a one-stop group at its first control, and the arrows go round it" {
  design = design_of([
    cell(0, 0),
    cell(0, 1, group: radios),
    cell(0, 2, group: radios),
    cell(0, 3, group: radios),
    cell(0, 4),
  ])
  expect targets(design, :tab) == [1, 4, 4, 4, 0]
  expect targets(design, :shift_tab) == [4, 0, 0, 0, 1]
  expect targets(design, :down)[1..4] == [2, 3, 1]
  expect targets(design, :up)[1..4] == [3, 1, 2]
}

test "Tab and Shift+Tab enter at the chosen member, whatever its kind, and in a popup too" {
  popup: Id? = each(none, some(question))
  var design = design_of(
    List.filled_by(
      5,
      row => cell(0, row, group: if 1 <= row <= 3 { radios } else { none }, popup: popup),
    )
  )
  design.groups[1].chosen = 102
  design.controls[2].kind = each(:radio, :field, :tab)
  expect targets(design, :tab) == [2, 4, 4, 4, 0]
  expect targets(design, :shift_tab) == [4, 0, 0, 0, 2]
}

test "choosing a member changes no arrow, and no wire that was set by hand" (book: Book) {
  (was, now) = (Book { ..book, chosen: none }.design(), book.design())
  for before in Wiring.of(was).pages {
    after = copy Wiring.of(now).on(before.page)
    for at, control in was.controls {
      for key in Key.all {
        if key.is_arrow() or hand_wires.target_on(was, before.page, control.id, key) is not none {
          expect after.wires[at][Int(key)] == before.wires[at][Int(key)]
        }
      }
    }
  }
}

test "a text field keeps left and right for its caret" {
  design = design_of([cell(0, 0, kind: :field), cell(1, 0), cell(0, 1)])
  expect targets(design, :right)[0] == 0 and targets(design, :down)[0] == 2
}

test "no guess crosses between the panel and a popup" {
  design = design_of([cell(0, 0), cell(1, 0, popup: question), cell(2, 0, popup: question)])
  expect targets(design, :tab) == [0, 2, 1] and targets(design, :left) == [0, 1, 1]
}

test "a wire that's set by hand replaces just its own guess" {
  var design = design_of([cell(0, 0), cell(1, 0), cell(2, 0)])
  design.wires = [Wire { from: 100, key: :tab, to: 102 }, Wire { from: 101, key: :tab, to: 101 }]
  expect targets(design, :tab) == [2, 1, 0] and targets(design, :shift_tab) == [2, 0, 1]
  expect Wiring.of(design).on(none).guesses[0][Int(Key.tab)] == 1
}

fn target(design: Design, page: Id?, from: Id, key: Key) -> Id {
  id_at(Wiring.of(design).on(page).wires[position_for(from)][Int(key)])
}

test "Tab and Shift+Tab enter the strip at the showing page's tab" {
  page = each(general, network, accounts)
  first = target(dialog(), page, page, :tab)
  expect dialog().page_of(first) == page
  expect target(dialog(), page, ok, :tab) == page
    and target(dialog(), page, first, :shift_tab) == page
  expect target(dialog(), none, ok, :tab) == general
    and target(dialog(), none, page, :tab) == cancel
}

test "a wire into a page wins there, whichever was set first" {
  design = dialog(wires: [(cancel, :up, host), (cancel, :up, ok), (cancel, :up, add)])
  pages: List<Id?> = [general, network, accounts, none]
  expect pages.map(page => target(design, page, cancel, :up)) == [ok, host, add, ok]
}

test "the pages are in their tabs' order, and each one's controls are listed after its tab" {
  var design = dialog()
  design.controls[0].bounds.x = 344
  wiring = Wiring.of(design)
  expect wiring.pages.map(each => each.page) == [none, network, accounts, general]
  expect wiring.order == [1, 11, 12, 13, 14, 15, 2, 16, 17, 18, 0, 5, 6, 7, 8, 9, 10, 3, 4]
}

type Home = Int where 0 <= it <= 3

test "each page is guessed as a plain panel would be, with the other pages deleted" (
  pieces: [(Piece, Home); 9],
) {
  var design = design_of(
    dialog().controls[..3] + pieces.map(((piece, home)) => Control {
      ..piece.control(none),
      page: if home == 3 { none } else { id_at(home) },
    })
  )
  design.groups.push(Group { id: 12, name: "Pages", is_one_stop: true })
  design.strip = 12
  for at in 0..3 { design.controls[at].group = 12 }

  for page in [general, network, accounts] {
    shown = design.controls.filter(control => control.page is none or control.page == page)
    plain = Design {
      ..design,
      strip: none,
      controls: shown.map(control => Control { ..control, page: none }),
    }

    for from, guesses in Wiring.of(plain).on(none).guesses {
      for key in Key.all {
        to = shown[guesses[Int(key)]].id
        expect target(design, page, shown[from].id, key)
          == if to == general and not key.is_arrow() { page } else { to }
      }
    }
  }
}

// The guesses on a page, by ids, since an edit may change the controls' positions in the list.
fn guesses_on(design: Design, page: Id?) -> List<(Id, List<Id>)> {
  wiring = PageWiring.of(design, page)
  wiring.reading_order()
    .map(at => (design.controls[at].id, wiring.guesses[at].map(to => design.controls[to].id)))
}

test "no edit of a page's control changes a guess on another page" (seed: u16) {
  set_time_limit(2m)
  was = book_from(seed).design()
  pages: List<Id?> = [none, id_at(0), id_at(1), id_at(2)]
  for at, control in was.controls {
    for step in steps_for(was, at, radios) {
      var now = copy was
      take_step(edit now, 0, step)
      for page in pages.filter(page => not control.is_on(page)) {
        expect guesses_on(now, page) == guesses_on(was, page)
      }
    }
  }
}
