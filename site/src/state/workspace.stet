// The design as it's shown right now, and what the checks say about it.
import ../rules/design { Design, Id }
import ../rules/edits
import ../rules/findings { Finding, check_every_mode }
import ../rules/keys { Key }
import ../rules/mode_edits
import ../rules/names
import ../rules/strokes { Overlay }
import ../rules/wiring { Wiring }
import ./document
import ./pointer
import ./trial

var chosen_mode: Id? = none
var chosen_finding: Finding? = none
pub var overlay = Overlay.tab

pub live design = with_drag(document.design)
pub live control_names = names.of_controls(@design)
pub live wiring = Wiring.of(@design)
pub live checkups = check_every_mode(@design, @wiring)

// The first mode stands in for one that has gone.
pub live checkup = @checkups[@checkups.find_where(each => each.mode.id == @chosen_mode) else 0]
pub live mode = @checkup.mode
pub live report = @checkup.report

// When the chosen finding has been mended, the worst of the rest opens.
pub live open_finding: Finding? = if @chosen_finding is some(chosen)
    and @checkup.findings.has(chosen) {
  chosen
} else {
  @checkup.findings.first()
}

pub fn show_finding(finding: Finding) {
  @chosen_finding = finding
  if finding is :jump(jump) { @overlay = Overlay.of(jump.key) }
  if finding is :skipped(_, _) { @overlay = :tab }
}

pub fn show_mode(id: Id) {
  (@chosen_mode, @chosen_finding) = (id, none)
  trial.forget_keys()
}

pub fn show_overlay(shown: Overlay) { @overlay = shown }

pub fn add_mode() {
  show_mode(document.change(changed => mode_edits.add_mode(edit changed, @mode.id)))
}

pub fn add_popup() {
  show_mode(document.change(changed => mode_edits.add_popup(edit changed, @mode.id)))
}

pub fn remove_mode() {
  document.change(changed => mode_edits.remove_mode(edit changed, @mode.id))
}

// With no `to`, the wire goes back to being guessed.
pub fn set_wire(from: Id, key: Key, to: Id?) {
  document.change(changed => edits.set_wire(edit changed, from, key, to))
  @overlay = Overlay.of(key)
}

pub fn rename_mode(name: Str) {
  document.change(
    changed => if edit changed.mode(@mode.id) is some(shown) { shown.name = name },
    part: "mode {@mode.id}",
  )
}

pub fn set_start(start: Id?) {
  document.change(changed => mode_edits.set_start(edit changed, @mode.id, start))
}

pub fn open_popup(popup: Id?) {
  document.change(changed => mode_edits.open_popup(edit changed, @mode.id, popup))
}

// The wires and the checks follow a drag before it's saved.
fn with_drag(take shown: Design) -> Design {
  if pointer.drag is some(held) { held.apply(edit shown) }
  shown
}
