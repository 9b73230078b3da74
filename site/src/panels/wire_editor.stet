// Where each key leads from the selected control.
import ../rules/design { Control, Id }
import ../rules/keys { Key }
import ../rules/names
import ../rules/wording
import ../state/workspace

pub view WireEditor(at: Size) {
  <section>
    <h2>"Wires, in every mode"</h2>
    for key in Key.all { <WireRow at={at} wired={key}/> }
    <p class="muted hint">"Or drag one of the keys round the control onto another."</p>
  </section>
}

view WireRow(at: Size, wired: Key) {
  design = workspace.design
  control = design.controls[at]
  by_hand = design.hand_wire(control.id, wired)
  guess = workspace.wiring.on(none).guesses[at][Int(wired)]

  <div class="wire-row" class.by-hand={by_hand is not none}>
    <kbd aria-hidden="true">{wired.symbol}</kbd>
    <select
      aria-label="{wired.label} goes to"
      value={if by_hand is some(id) { "{id}" } else { "guess" }}
      on.change={workspace.set_wire(control.id, wired, value.to_int())}
    >
      <option value="guess">
        "Guess: {if guess == at { "nowhere" } else { workspace.control_names[guess] }}"
      </option>
      <option value="{control.id}">"Nowhere"</option>
      <Targets from={control} popup={none} label={names.of_panel(design)}/>
      for popup in design.popups {
        <Targets from={control} popup={popup.id} label={names.of_popup(popup)}/>
      }
    </select>
    if wording.detour(design, workspace.control_names, workspace.checkup, workspace.page, at, wired)
        is some(detour) {
      <small class="detour">{detour}</small>
    }
    if by_hand is some(to) and to != control.id {
      <WayBack from={to} wired={wired.opposite()} to={at}/>
    }
  </div>
}

view Targets(from: Control, popup: Id?, label: Str) {
  <optgroup label={label}>
    for at in workspace.wiring.order {
      target = workspace.design.controls[at]
      if target.popup == popup and target.id != from.id {
        <option value="{target.id}">{workspace.control_names[at]}</option>
      }
    }
  </optgroup>
}

// Offers to make the opposite key return, unless it already does.
view WayBack(from: Id, wired: Key, to: Size) {
  at = workspace.design.position_of(from) else return

  if workspace.report.map.wire(at, wired) == to { return }

  <button class="link" on.click={workspace.set_wire(from, wired, workspace.design.controls[to].id)}>
    "Wire {wired.label} back to here"
  </button>
}
