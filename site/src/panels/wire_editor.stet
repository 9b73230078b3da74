// Where each key leads from the selected control.
import ../rules/design { Control, Id }
import ../rules/keys { Key }
import ../rules/names
import ../rules/wording
import ../state/workspace
import ./pick_list { PickList }

pub view WireEditor(at: Size) {
  <section>
    <h2>"Wires, in every mode"</h2>
    <SharedHint control={workspace.design.controls[at]}/>
    for key in Key.all { <WireRow at={at} wired={key}/> }
    <p class="muted hint">"Or drag one of the keys round the control onto another."</p>
  </section>
}

view SharedHint(control: Control) {
  if workspace.page is none or workspace.design.home_of(control) is not none { return }

  page = names.of_page(workspace.design, workspace.control_names, workspace.page)

  <p class="muted hint">
    "With “{page}” showing. A wire into that page holds there alone, and any other wire holds on the remaining pages too."
  </p>
}

view WireRow(at: Size, wired: Key) {
  design = workspace.design
  control = design.controls[at]
  page = workspace.page
  by_hand = design.hand_wire_on(page, control.id, wired)
  guess = workspace.wiring.on(page).guesses[at][Int(wired)]

  // Taking away a wire into this page brings back the one for the remaining pages, if there is one.
  elsewhere = design.hand_wire(control.id, wired)

  <div class="wire-row" class.by-hand={by_hand is not none}>
    <kbd aria-hidden="true">{wired.symbol}</kbd>
    <PickList
      aria-label="{wired.label} goes to"
      key={(control.id, page)}
      current={if by_hand is some(id) { "{id}" } else { "guess" }}
      on.pick={workspace.set_wire(control.id, wired, value.to_int())}
    >
      <option value="guess">
        if elsewhere is some(id) and id != by_hand and design.position_of(id) is some(other) {
          "As on the remaining pages: {target_name(at, other)}"
        } else {
          "Guess: {target_name(at, guess)}"
        }
      </option>
      <option value="{control.id}">"Nowhere"</option>
      <Targets from={control} popup={none} label={names.of_panel(design)}/>
      for popup in design.popups {
        <Targets from={control} popup={popup.id} label={names.of_popup(popup)}/>
      }
    </PickList>
    if wording.detour(design, workspace.control_names, workspace.checkup, workspace.page, at, wired)
        is some(detour) {
      <small class="detour">{detour}</small>
    }
    if by_hand is some(to) and to != control.id {
      <WayBack from={to} wired={wired.opposite()} to={at}/>
    }
  </div>
}

fn target_name(from: Size, to: Size) -> Text {
  if to == from { "nowhere" } else { workspace.control_names[to] }
}

view Targets(from: Control, popup: Id?, label: Str) {
  <optgroup label={label}>
    for at in workspace.wiring.on(workspace.page).reading_order() {
      target = workspace.design.controls[at]
      if target.popup == popup and target.id != from.id {
        <option value="{target.id}">{workspace.control_names[at]}</option>
      }
    }
  </optgroup>
}

// Offers to make the opposite key return, unless it already does, or it's pressed on a page that
// doesn't have this control.
view WayBack(from: Id, wired: Key, to: Size) {
  at = workspace.design.position_of(from) else return
  page = workspace.page_for_keys(workspace.design.controls[at])

  if not workspace.design.controls[to].is_on(page) { return }
  if workspace.wiring.on(page).wires[at][Int(wired)] == to { return }

  <button class="link" on.click={workspace.set_wire(from, wired, workspace.design.controls[to].id)}>
    "Wire {wired.label} back to here"
  </button>
}
