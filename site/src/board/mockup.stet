// The panel as it looks in the current mode, with one page showing and the open popup over it.
import ../rules/bounds { Bounds }
import ../rules/design { Control, Group, Id }
import ../rules/frames { title_height }
import ../rules/names { shortened }
import ../rules/status { is_hidden, status_of }
import ../state/pointer
import ../state/selection
import ../state/trial
import ../state/workspace
import ./sketch { Sketch }

pub view Mockup() {
  design = workspace.design
  panel = frames.panel_frame(design)

  <Pane frame={panel} title={names.of_panel(design)}/>
  <Layer popup={none}/>
  if design.controls.all(control => control.popup is not none) {
    <text class="invitation" x={design.width / 2} y={design.height / 2}>
      "Pick a control from the tiles below."
    </text>
  }
  if design.popup(workspace.mode.popup) is some(popup) {
    <rect class="scrim" y={panel.y} width={panel.width} height={panel.height} rx="10"/>
    if frames.popup_frame(design, popup.id) is some(frame) {
      <Pane frame={frame} title={names.of_popup(popup)}/>
    }
    <Layer popup={popup.id}/>
  }
}

view Pane(frame: Bounds, title: Str) {
  <g class="pane" transform="translate({frame.x} {frame.y})">
    <rect width={frame.width} height={frame.height} rx="10"/>
    <path d="M0 {title_height} h{frame.width}"/>
    <text x="16" y={title_height / 2}>{shortened(title, frame.width - 32)}</text>
  </g>
}

// Hidden controls are drawn first, as ghosts, so that they never get in the way of the others.
view Layer(popup: Id?) {
  live controls = workspace.on_show.controls.filter(control => control.popup == popup)

  for group in workspace.design.groups {
    if frames.group_frame(workspace.on_show, group.id, popup) is some(frame) {
      <GroupFrame group={group} frame={frame}/>
    }
  }
  for control in @controls {
    if is_hidden(control, workspace.mode) { <Piece control={control}/> }
  }
  for control in @controls {
    if not is_hidden(control, workspace.mode) { <Piece control={control}/> }
  }
}

view GroupFrame(group: Group, frame: Bounds) {
  live is_ghost = workspace.on_show.controls.all(control => {
    control.group != group.id or is_hidden(control, workspace.mode)
  })

  <g class="group" class.ghost={@is_ghost} transform="translate({frame.x} {frame.y})">
    <rect width={frame.width} height={frame.height} rx="8"/>
    <text x="12" on.pointerdown={pointer.aim_at(:group(group.id))}>
      {shortened(names.of_group(group), frame.width - 40)}
      if group.is_one_stop and frame.width >= 200 { <tspan>" · one Tab stop"</tspan> }
    </text>
  </g>
}

view Piece(control: Control) {
  live at = workspace.design.position_of(control.id)
  live name = if @at is some(at) { workspace.control_names[at] } else { "" }
  live status = status_of(control, workspace.mode)
  live is_chosen = workspace.design.is_chosen(control)
  live is_selected = selection.ids.has(control.id)
  live can_select = control.popup == workspace.mode.popup and not trial.is_on
  place = control.bounds

  fn pick(adds: Bool) {
    if not @can_select { return }
    if adds { selection.toggle(control.id) } else { selection.select([control.id]) }
  }

  <g
    class="piece"
    id="control-{control.id}"
    data-status={@status.name}
    transform="translate({place.x} {place.y})"
    role="button"
    tabindex={if @can_select { 0 } else { -1 }}
    aria-label="{@name}, {@status.name} {control.kind.label.lower_ascii()}{if @is_chosen { ", chosen" } else { "" }}"
    aria-pressed={@is_selected}
    aria-current={if workspace.page == control.id { some("page") } else { none }}
    on.pointerdown={if @can_select { pointer.aim_at(:control(control.id)) }}
    // A screen reader's click comes with no pointer events, and has a count of 0.
    on.click={if event.click_count == 0 { pick(event.shift) }}
    on.keydown={
      if event.key != "Enter" and event.key != " " { return }
      event.prevent_default()
      pick(event.shift)
    }
  >
    if workspace.open_finding is some(finding) and workspace.lit.any(other => other == @at) {
      <rect
        class="halo"
        data-kind={finding.kind()}
        x="-5"
        y="-5"
        width={place.width + 10}
        height={place.height + 10}
        rx="9"
      />
    }
    <rect class="outline" width={place.width} height={place.height} rx="6"/>
    <g class="sketch"><Sketch control={control} is_chosen={@is_chosen}/></g>
    if workspace.page == control.id {
      <rect class="showing" y={place.height - 4} width={place.width} height="4"/>
    }
  </g>
}
