// The settings of the current mode.
import icons { Icon }
import ../rules/design { Popup }
import ../rules/names
import ../state/document
import ../state/double_clicks
import ../state/workspace
import ./id_list { IdList }

pub view ModeEditor() {
  mode = workspace.mode

  <section>
    <header>
      <h2>"This mode"</h2>
      <button
        class="ghost icon small"
        aria-label="Delete this mode"
        data-tip="Delete this mode"
        disabled={workspace.design.modes.size == 1}
        on.click={if double_clicks.is_first(event) { workspace.remove_mode() }}
      >
        <Icon name={icons.trash_2}/>
      </button>
    </header>
    <label class="beside">
      "Name"
      <input
        id="mode-name"
        aria-label="Mode name"
        key={mode.id}
        value={mode.name}
        on.input={workspace.rename_mode(value)}
      />
    </label>
    <StartChoice/>
    <PopupChoice/>
    if workspace.design.popup(mode.popup) is some(popup) {
      <PopupTitle popup={popup} key={popup.id}/>
    }
    for popup in workspace.design.unopened_popups() {
      <p class="alert warning">"No mode opens “{names.of_popup(popup)}”, so it isn't checked."</p>
    }
  </section>
}

view StartChoice() {
  <label class="beside">
    "Starts on"
    <IdList
      key={workspace.mode.id}
      current={workspace.mode.start}
      none_label="The first control"
      on.pick={workspace.set_start(value)}
    >
      for at in workspace.wiring.order {
        control = workspace.design.controls[at]
        if workspace.report.can_focus(at) {
          <option value="{control.id}">{workspace.control_names[at]}</option>
        } else if workspace.mode.start == control.id {
          <option value="{control.id}">
            "{workspace.control_names[at]} (can't, so the first control)"
          </option>
        }
      }
    </IdList>
  </label>
  if workspace.report.first_focus() is some(start)
      and workspace.design.is_chosen(workspace.design.controls[start.at])
      and workspace.design.controls[start.at].id != workspace.mode.start {
    <p class="muted">
      "That's “{workspace.control_names[start.at]}”, which is chosen in its group."
    </p>
  }
}

view PopupChoice() {
  <label class="beside">
    "Popup"
    <IdList
      aria-label="Open popup"
      key={workspace.mode.id}
      current={workspace.mode.popup}
      none_label="None is open"
      on.pick={workspace.open_popup(value)}
    >
      for popup in workspace.design.popups {
        <option value="{popup.id}">{names.of_popup(popup)}</option>
      }
    </IdList>
  </label>
}

view PopupTitle(popup: Popup) {
  fn rename(name: Str) {
    document.change(
      design => if edit design.popup(popup.id) is some(own) { own.name = name },
      part: "popup {popup.id}",
    )
  }

  <label class="beside">"Its title" <input value={popup.name} on.input={rename(value)}/></label>
}
