// The design as it's shown right now, and what the checks say about it.
import ../rules/design { Control, Design, Id }
import ../rules/findings { Finding, check_every_mode }
import ../rules/hand_wires
import ../rules/keys { Key }
import ../rules/mode_edits
import ../rules/names { NamedDesign }
import ../rules/start { first_page }
import ../rules/strokes { Overlay }
import ../rules/wiring { Wiring }
import ./document
import ./pointer
import ./selection
import ./trial

// What was last asked for. Each is on show for as long as it can be.
var wanted_mode: Id? = none
var wanted_page: Id? = none
var wanted_finding: Finding? = none
pub var overlay = Overlay.tab

pub live design = with_drag(document.design)
pub live named = NamedDesign.of(@design)
pub live control_names = @named.names
pub live wiring = Wiring.of(@design)
pub live checkups = check_every_mode(@design, @wiring)

// The first mode stands in for one that has gone.
pub live checkup = @checkups[@checkups.find_where(each => each.mode.id == @wanted_mode) else 0]
pub live mode = @checkup.mode
pub live report = @checkup.report

// The page on show. A trial has its own, and the starting page stands in for one that has gone, or
// that would be behind a popup.
pub live page: Id? = if trial.focus is some(state) {
  @report.page_at(state)
} else if @wanted_page is some(tab)
    and @design.has_page(tab)
    and @mode.popup is none
    and not trial.is_on {
  tab
} else {
  first_page(@design, @wiring, @mode)
}

pub live on_show = @design.on_page(@page)

// When the wanted finding has been mended, the worst of the rest opens.
pub live open_finding: Finding? = if @wanted_finding is some(wanted)
    and @checkup.findings.has(wanted) {
  wanted
} else {
  @checkup.findings.first()
}

pub live lit: List<Size> = if @open_finding is some(finding) {
  finding.controls_on(@report, @page)
} else {
  []
}

pub fn show_finding(finding: Finding) {
  @wanted_finding = finding
  pages = finding.pages(@design, @report)
  if pages.has(@page) {
    turn_to(@page)
  } else {
    trial.end()
    turn_to(pages.first() else panic("every problem is on a page, or on none"))
  }

  if finding is :jump(jump) { @overlay = Overlay.of(jump.key) }
  if finding is :skipped(_, _) { @overlay = :tab }
}

// What's selected on another page is let go.
fn turn_to(take shown: Id?) {
  if selection.page is not none and selection.page != shown { selection.select([]) }
  @wanted_page = shown
}

// The page on show keeps up with the selection.
pub fn follow_selection() {
  if selection.page is some(tab) { @wanted_page = tab }
}

pub fn show_mode(id: Id) {
  (@wanted_mode, @wanted_finding, @wanted_page) = (id, none, selection.page)
  trial.forget_keys()
}

pub fn show_overlay(shown: Overlay) { @overlay = shown }

pub fn add_mode() {
  show_mode(document.change(changed => mode_edits.add_mode(edit changed, @mode.id)))
}

pub fn add_popup() {
  show_mode(document.change(changed => mode_edits.add_popup(edit changed, @mode.id)))
}

pub fn remove_mode() {
  document.change(changed => mode_edits.remove_mode(edit changed, @mode.id))
}

// The page that a control is wired on: its own, or else the one on show.
pub fn page_for_keys(control: Control) -> Id? {
  if @design.home_of(control) is some(own) { own } else { @page }
}

pub fn set_wire_on(take page: Id?, from: Id, key: Key, to: Id) {
  document.change(changed => hand_wires.set_on(edit changed, page, from, key, to))
  @overlay = Overlay.of(key)
}

pub fn remove_wire_on(take page: Id?, from: Id, key: Key) {
  document.change(changed => hand_wires.remove_on(edit changed, page, from, key))
  @overlay = Overlay.of(key)
}

pub fn rename_mode(name: Str) {
  document.change(
    changed => if edit changed.mode(@mode.id) is some(shown) { shown.name = name },
    part: "mode {@mode.id}",
  )
}

pub fn set_start(start: Id?) {
  document.change(changed => mode_edits.set_start(edit changed, @mode.id, start))
  @wanted_page = selection.page
}

pub fn open_popup(popup: Id?) {
  document.change(changed => mode_edits.open_popup(edit changed, @mode.id, popup))
}

// The wires and the checks follow a drag before it's saved.
fn with_drag(take shown: Design) -> Design {
  if pointer.drag is some(held) { held.apply(edit shown) }
  shown
}
