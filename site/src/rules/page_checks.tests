// The checks of a panel with pages, from the counts to the words of each problem.
import ./book_samples { Book, Model, Stand, book_from, is_tab }
import ./count_sheet
import ./design { Id, Mode, Wire }
import ./findings { Checkup }
import ./keys { Key }
import ./page_samples {
  accounts, add, cancel, dialog, flat_dialog, general, host, network, ok, phone, port,
}
import ./reading_order { tab_stops }
import ./sample_checks { cells, checkups_of, first_checkup, problems, started_on, trail }
import ./sample_ids { id_at, position_for }

fn stand(checkup: Checkup, state: Size) -> Stand {
  (checkup.report.page_at(state), id_at(checkup.report.control_at(state)))
}

test "the dialog has a tick, and its counts are the fewest across its pages" {
  expect problems(dialog()) == []
  expect trail(dialog(), [:tab; 9]).join(", ")
    == "General, First name, Last name, Email, Phone, Language, Time zone, Cancel, OK, General"
  expect cells(dialog()) == "0 1 1 2 1 1 2 2 3 3 2 2 3 3 3 3 2 3 3"
}

test "a mode starts on the page of the control that it names, unless that page can't show" {
  var design = started_on(dialog(), host)
  checkup = first_checkup(design)
  expect checkup.report.first_focus()?.page == network
  expect [network, general, phone].map(id => checkup.report.keystrokes(position_for(id)))
    == [2, 3, 6]

  design.modes[0].disabled = [network]
  expect trail(design, [:right]) == ["General", "Accounts"] and problems(design) == []
  expect cells(design) == "0 disabled 1 2 1 1 2 2 3 3 2 {"hidden ".repeat(5)}2 3 3"

  design.modes[0].disabled = [general, network, accounts]
  expect cells(design) == "disabled disabled disabled 0 1{" hidden".repeat(14)}"
  expect problems(design) == []
}

test "a page with no way off it is a trap, which holds the shared controls too" {
  design = dialog(wires: [(accounts, :left, accounts), (accounts, :right, accounts)])
  keys: List<Key> = [:tab, :left]
  for (start, spared) in [(general, 1), (ok, 0)] {
    started = started_on(design, start)
    expect problems(started) == [
      "Trap at “Accounts”. No key takes the focus out of “Accounts”, “Cancel”, “OK”, “Accounts list”, “Add” and “Remove”.",
    ]
    checkup = first_checkup(started)
    expect checkup.findings[0].keys(checkup.report) == keys[spared..]
  }

  expect cells(design).replace(", trap", "") == cells(dialog())
  expect cells(design).starts_with("0 1 1, trap 2, trap 1, trap 1 ")
}

test "a trap that's entered away from a tab names its page" {
  design = dialog(wires: Key.all.map(key => (host, key, host)))
  expect problems(design)[0].starts_with("Trap at “Host” on the “Network” page. ")
}

test "a page that no keys show is unreachable, and isn't judged further" {
  design =
    dialog(wires: [(general, :right, accounts), (accounts, :left, general), (port, :tab, port)])
  expect problems(design) == [
    "6 unreachable controls. No keys lead to “Network”, “No proxy”, “System proxy”, “Manual proxy”, “Host” and “Port”.",
  ]
}

test "each page's skips are one problem, and a control is tallied once" {
  expect problems(dialog(wires: [(port, :tab, ok)]))
    == ["Tab skips 1 control. Tab alone never gets to “Cancel” on the “Network” page."]
  design = dialog(wires: [(port, :tab, ok), (add, :tab, ok)])
  expect problems(design)[1]
    == "Tab skips 2 controls. Tab alone never gets to “Cancel” and “Remove” on the “Accounts” page."
  expect first_checkup(design).tally().skipped == 2
}

test "a shared control that no keys reach on one page costs the tick" {
  design = dialog(wires: [
    (port, :tab, ok),
    (port, :down, port),
    (host, :down, host),
    (ok, :shift_tab, port),
    (ok, :left, port),
  ])
  expect problems(design)
    == ["Tab skips 1 control. Tab alone never gets to “Cancel” on the “Network” page."]
  report = copy first_checkup(design).report
  expect report.states.find(network, position_for(cancel)) is some(state)
    and report.routes[state] is none
}

test "what Tab lands on after it leaves a page doesn't count for that page" {
  expect problems(dialog(wires: [(port, :tab, general)]))
    .has("Tab skips 2 controls. Tab alone never gets to “Cancel” and “OK” on the “Network” page.")
}

test "a jump on several pages is listed once, and names them" {
  jump = "Shift+Tab jumps backward. It goes from “Cancel” to “OK” on the"
  var design = dialog(wires: [(cancel, :shift_tab, ok)])
  expect problems(design) == ["{jump} “General”, “Network” and “Accounts” pages."]
  design = dialog(wires: [ok, host, add].map(to => (cancel, Key.shift_tab, to)))
  expect problems(design) == ["{jump} “General” page."]
  design.intended = [design.wires[0]]
  expect problems(design) == []
}

test "the keys that show a jump lead to its page first" {
  checkup = first_checkup(dialog(wires: [(ok, :tab, port)]))
  expect checkup.findings.map(finding => finding.keys(checkup.report))
    == [some([:right, :shift_tab, :tab])]
}

test "without its strip, the dialog is checked as one page" {
  expect trail(flat_dialog(), [:tab, :tab]) == ["General", "First name", "Accounts list"]
  expect cells(flat_dialog()) == "0 1 1 2 1 1 3 2 4 3 2 3 4 4 4 3 2 4 3"
    and problems(flat_dialog()) == []
}

// The Tab and Shift+Tab keys that go backward or nowhere on a page, by README.md.
fn tab_jumps(model: Model, page: Id?) -> List<Wire> {
  reached = model.reached().keys()
  var plain = model.plain(page)
  plain.controls.retain(control => not model.mode.hidden.has(control.id))
  stops = tab_stops(plain, model.mode.popup)
    .map(stop => stop.map(at => plain.controls[at].id))
    .map(stop => stop.filter(id => reached.has((if is_tab(id) { id } else { page }, id))))
    .filter(stop => not stop.is_empty())
  order = stops.flat_map(stop => stop)

  var jumps = List<Wire>()
  for from in order.filter(id => reached.has((page, id))) {
    for key in [Key.tab, :shift_tab] {
      to = model.after((page, from), key).1
      (earlier, later) = if key == :tab { (from, to) } else { (to, from) }
      wraps = stops[stops.size - 1].has(earlier) and stops[0].has(later)
      goes_back = (order.find(later) else 0) < (order.find(earlier) else 0) and not wraps
      if goes_back or (to == from and stops.size > 1) { jumps.push(Wire { from, key, to }) }
    }
  }

  jumps
}

fn compare_with_model(book: Book) {
  design = book.design()
  for checkup in checkups_of(design) {
    (model, report) = (Model.of(design, checkup.mode), copy checkup.report)
    expect report.start.map(state => stand(checkup, state)) == model.start
    expect report.shown_pages() == model.shown_pages()
    for at, control in design.controls {
      expect count_sheet.cell(design, checkup, at).text() == model.cell(control.id)
    }

    for trap in report.traps {
      var at = model.start else panic("there's a trap")
      for key in trap.keys {
        expect not model.is_stuck(at)
        at = model.after(at, key)
      }

      expect model.is_stuck(at) and at == stand(checkup, trap.entry)
      expect Set.of(trap.members.map(state => stand(checkup, state)))
        == Set.of(model.distances(at).keys())
    }

    for page in model.shown_pages() {
      var skipped = List<Id>(), jumps = Set<Wire>()
      for finding in checkup.findings {
        if finding is :skipped(controls, own) and own == page {
          skipped = controls.map(at => id_at(at))
        }

        if finding is :jump(jump) and jump.pages.has(page) and not jump.key.is_arrow() {
          jumps.add(jump.as_wire(design))
        }
      }

      expect skipped == model.skipped(page) and jumps == Set.of(tab_jumps(model, page))
    }
  }
}

test "the start, the counts, the traps, the skips and the jumps agree with a slow model" (
  book: Book,
  seed: u16,
) {
  set_time_limit(2m)
  compare_with_model(book)
  compare_with_model(book_from(seed))
}

test "an arrow is judged by what its own page shows" {
  expect problems(dialog(wires: [(ok, :right, port), (network, :right, general)])) == [
    "Right arrow jumps backward. It goes from “Network” to “General” on the “Network” page.",
    "Right arrow jumps backward. It goes from “OK” to “Port” on the “Network” page.",
  ]
}

// As on a plain panel, the arrows may miss a member of a scattered one-stop group, which is then
// unreachable.
test "the guesses alone make no trap, skip or jump, wherever the strip is and whatever is on each page" (
  book: Book,
) {
  var design = Book { ..book, wires: [] }.design()
  design.modes = [Mode { id: 1, name: "", start: design.modes[0].start }]
  expect first_checkup(design).findings.filter(finding => finding is not :unreachable(_)) == []
}
