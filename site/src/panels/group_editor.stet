// The group that the selected controls are in.
import ../rules/design { Group, Id }
import ../rules/edits
import ../rules/frames
import ../rules/names
import ../state/document
import ../state/selection
import ../state/workspace

pub view GroupEditor() {
  live shared = selection.controls.first()?.group
  live is_mixed = selection.controls.any(control => control.group != @shared)

  <section>
    <header>
      <h2>"Group"</h2>
      <button class="small" on.click={selection.make_group()}>"New group"</button>
    </header>
    <label class="beside">
      "Part of"
      <select
        value={if @is_mixed { "mixed" } else if @shared is some(id) { "{id}" } else { "none" }}
        on.change={selection.set_group(value.to_int())}
      >
        if @is_mixed { <option value="mixed" disabled>"Several groups"</option> }
        <option value="none">"No group"</option>
        for group in workspace.design.groups {
          if frames.group_frame(workspace.design, group.id, workspace.mode.popup) is not none {
            <option value="{group.id}">{names.of_group(group)}</option>
          }
        }
      </select>
    </label>
    if not @is_mixed and workspace.design.group(@shared) is some(group) {
      <GroupFields group={group} key={group.id}/>
    }
  </section>
}

view GroupFields(group: Group) {
  <label class="beside">
    "Name"
    <input aria-label="Group name" value={group.name} on.input={rename(group.id, value)}/>
  </label>
  <label>
    <input
      type="checkbox"
      checked={group.is_one_stop}
      on.change={document.change(design => edits.set_one_stop(edit design, group.id, checked))}
    />
    "One Tab stop, with arrows inside"
  </label>
}

fn rename(id: Id, name: Str) {
  document.change(
    design => if edit design.group(id) is some(group) { group.name = name },
    part: "group {id}",
  )
}
