// Where each key leads from the selected control.
import ../rules/design { Control, Id }
import ../rules/hand_wires { Fallback, Slot }
import ../rules/keys { Key }
import ../rules/names
import ../rules/wording
import ../state/workspace
import ./id_list { IdList }

pub view WireEditor(at: Size) {
  control = workspace.design.controls[at]

  <section>
    <h2>"Wires, in every mode"</h2>
    <SharedHint control={control}/>
    for key in Key.all { <WireRow at={at} wired={key} page={workspace.page}/> }
    <p class="muted hint">"Or drag one of the keys round the control onto another."</p>
    if control.popup is not none {
      for tab in workspace.report.pages.filter_map(each => each) {
        if tab != workspace.page { <WiresInto at={at} tab={tab}/> }
      }
    }
  </section>
}

// The page behind a popup can't be turned, so its controls' wires into the others are listed too.
view WiresInto(at: Size, tab: Id) {
  design = workspace.design
  from = design.controls[at].id
  keys = Key.all.filter(key => Slot { from, key, into: tab }.target(design) is not none)
  heading = "With “{workspace.named.page_name(tab)}” showing"

  if keys.is_empty() { return }

  <p class="muted hint">"{heading}:"</p>
  for key in keys {
    <WireRow at={at} wired={key} page={tab} prefix="{heading}, "/>
  }
}

view SharedHint(control: Control) {
  if workspace.page is none or workspace.design.home_of(control) is not none { return }

  page = workspace.named.page_name(workspace.page)

  <p class="muted hint">
    "With “{page}” showing. A wire into that page holds there alone, and any other wire holds on the remaining pages too."
  </p>
}

view WireRow(at: Size, wired: Key, page: Id?, prefix: Str = "") {
  design = workspace.design
  control = design.controls[at]
  slot = Slot.on(design, page, control.id, wired)
  by_hand = slot.target(design)
  fallback = slot.fallback(design, workspace.wiring.on(page).guesses)

  <div class="wire-row" class.by-hand={by_hand is not none}>
    <kbd aria-hidden="true">{wired.symbol}</kbd>
    <IdList
      aria-label="{prefix}{wired.label} goes to"
      key={(control.id, page)}
      current={by_hand}
      none_label={fallback_label(at, fallback)}
      on.pick={
        if value is some(to) {
          workspace.set_wire_on(page, control.id, wired, to)
        } else {
          workspace.remove_wire_on(page, control.id, wired)
        }
      }
    >
      <option value="{control.id}">"Nowhere"</option>
      <Targets from={control} page={page} popup={none} label={names.of_panel(design)}/>
      for popup in design.popups {
        <Targets from={control} page={page} popup={popup.id} label={names.of_popup(popup)}/>
      }
    </IdList>
    if wording.detour(workspace.named, workspace.checkup, page, at, wired) is some(detour) {
      <small class="detour">{detour}</small>
    }
    if by_hand is some(to) and to != control.id and page == workspace.page {
      <WayBack from={to} wired={wired.opposite()} to={at}/>
    }
  </div>
}

fn fallback_label(from: Size, fallback: Fallback) -> Text {
  target = if fallback.to == from { "nowhere" } else { workspace.control_names[fallback.to] }
  if fallback.is_wire { "As on the remaining pages: {target}" } else { "Guess: {target}" }
}

view Targets(from: Control, page: Id?, popup: Id?, label: Str) {
  <optgroup label={label}>
    for at in workspace.wiring.on(page).reading_order() {
      target = workspace.design.controls[at]
      if target.popup == popup and target.id != from.id {
        <option value="{target.id}">{workspace.control_names[at]}</option>
      }
    }
  </optgroup>
}

// Offers to make the opposite key return, unless it already does, or it's pressed on a page that
// doesn't have this control.
view WayBack(from: Id, wired: Key, to: Size) {
  at = workspace.design.position_of(from) else return
  page = workspace.page_for_keys(workspace.design.controls[at])

  if not workspace.design.controls[to].is_on(page) { return }
  if workspace.wiring.on(page).wires[at][Int(wired)] == to { return }

  <button
    class="link"
    on.click={workspace.set_wire_on(page, from, wired, workspace.design.controls[to].id)}
  >
    "Wire {wired.label} back to here"
  </button>
}
