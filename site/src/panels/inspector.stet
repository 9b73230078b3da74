// The details of the selected controls.
import icons { Icon }
import ../rules/control_edits
import ../rules/design { Control, Kind }
import ../rules/mark_edits
import ../rules/mode_edits { Setting, setting_of }
import ../rules/names
import ../rules/page_edits
import ../rules/wording
import ../state/document
import ../state/selection
import ../state/workspace
import ./id_list { IdList }
import ./key_run { KeyRun }
import ./pick_list { PickList }

pub view Inspector() {
  <section>
    <header>
      <h2>
        if selection.ids.size == 1 { "Control" } else { "{selection.ids.size} controls" }
      </h2>
      <div class="tools">
        <button
          class="ghost icon small"
          aria-label="Duplicate"
          data-tip="Duplicate"
          on.click={selection.duplicate()}
        >
          <Icon name={icons.copy_icon}/>
        </button>
        <button
          class="ghost icon small"
          aria-label="Delete"
          data-tip="Delete"
          on.click={selection.remove()}
        >
          <Icon name={icons.trash_2}/>
        </button>
        <button
          class="ghost icon small"
          aria-label="Deselect"
          data-tip="Deselect"
          on.click={selection.clear()}
        >
          <Icon name={icons.x}/>
        </button>
      </div>
    </header>
    if selection.controls is [control] { <Identity control={control} key={control.id}/> }
    if workspace.design.strip is not none { <PageChoice/> }
    <SettingChoice/>
    if selection.only is some(at) { <Distance at={at}/> }
  </section>
}

view Identity(control: Control) {
  fn relabel(label: Str) {
    document.change(
      design => if edit design.control(control.id) is some(own) { own.label = label },
      part: "label {control.id}",
    )
  }

  fn set_kind(kind: Kind) {
    document.change(design => control_edits.set_kind(edit design, control.id, kind))
  }

  fn set_chosen(is_chosen: Bool) {
    document.change(design => if is_chosen {
      mark_edits.choose(edit design, control.id)
    } else {
      mark_edits.unchoose(edit design, [control.id])
    })
  }

  <label class="beside">
    "Label" <input id="label" value={control.label} on.input={relabel(value)}/>
  </label>
  <label class="beside">
    "Kind"
    <PickList
      disabled={workspace.design.is_in_strip(control)}
      current={control.kind.name}
      on.pick={set_kind(Kind.from_name(value) else panic("the list has only kinds"))}
    >
      for kind in Kind.all { <option value={kind.name}>{kind.label}</option> }
    </PickList>
  </label>
  if workspace.design.is_in_markable_group(control) {
    holder = workspace.design.mark_out_of_reach(control)
    <label>
      <input
        type="checkbox"
        disabled={holder is not none}
        checked={workspace.design.is_chosen(control)}
        on.change={set_chosen(checked)}
      />
      "Chosen in its group"
    </label>
    if holder is some(at) {
      <p class="muted">{wording.mark_holder(workspace.named, at)}</p>
    }
  }
}

view PageChoice() {
  live movable =
    selection.controls.filter(control => page_edits.can_move(workspace.design, control))
  live page = @movable.first()?.page
  live is_mixed = @movable.any(control => control.page != @page)

  if @movable.is_empty() { return }

  <label class="beside">
    "On page"
    <IdList
      key={selection.ids}
      current={@page}
      none_label="Shared by all"
      mixed_label={if @is_mixed { some("Some are shared") } else { none }}
      on.pick={selection.move_to_page(value)}
    >
      for id in workspace.report.pages.filter_map(each => each) {
        <option value="{id}">{workspace.named.page_name(id)}</option>
      }
    </IdList>
  </label>
}

view SettingChoice() {
  <div class="setting">
    <span id="setting-label">"In “{names.of_mode(workspace.mode)}”"</span>
    <div class="segmented" role="group" aria-labelledby="setting-label">
      for setting in Setting.all {
        <button
          class="small"
          aria-pressed={selection.ids.all(id => setting_of(workspace.mode, id) == setting)}
          on.click={selection.apply_setting(setting)}
        >
          {setting.label}
        </button>
      }
    </div>
  </div>
}

view Distance(at: Size) {
  <p id="distance">
    match workspace.report.route_to(at) {
      some([]) => "The focus starts here."
      some(route) => {
        "{route.size.with_noun("keystroke", "keystrokes")}: "
        <KeyRun keys={route}/>
      }
      none if workspace.report.can_focus(at) => <strong>"No keys lead here."</strong>
      none => <span class="muted">"The focus passes over it in this mode."</span>
    }
  </p>
}
