// The group that the selected controls are in.
import ../rules/design { Group, Id }
import ../rules/frames
import ../rules/group_edits
import ../rules/names
import ../rules/page_edits
import ../state/document
import ../state/selection
import ../state/workspace
import ./id_list { IdList }

pub view GroupEditor() {
  live group_id = selection.controls.first()?.group
  live is_mixed = selection.controls.any(control => control.group != @group_id)
  live are_fixed = selection.controls.all(control => workspace.design.is_in_strip(control))

  <section>
    <header>
      <h2>"Group"</h2>
      <button class="small" disabled={@are_fixed} on.click={selection.make_group()}>
        "New group"
      </button>
    </header>
    <label class="beside">
      "Part of"
      <IdList
        key={selection.ids}
        disabled={@are_fixed}
        current={@group_id}
        none_label="No group"
        mixed_label={if @is_mixed { some("Several groups") } else { none }}
        on.pick={selection.set_group(value)}
      >
        for group in workspace.design.groups {
          if can_join(group) {
            <option value="{group.id}">{names.of_group(group)}</option>
          }
        }
      </IdList>
    </label>
    if not @is_mixed and workspace.design.group(@group_id) is some(group) {
      <GroupFields group={group} key={group.id}/>
    }
  </section>
}

fn can_join(group: Group) -> Bool {
  frames.group_frame(workspace.on_show, group.id, workspace.mode.popup) is not none
    and (group.id != workspace.design.strip or selection.controls.all(page_edits.suits_strip))
}

view GroupFields(group: Group) {
  is_strip = workspace.design.strip == group.id

  <label class="beside">
    "Name"
    <input aria-label="Group name" value={group.name} on.input={rename(group.id, value)}/>
  </label>
  <label>
    <input
      type="checkbox"
      disabled={is_strip}
      checked={group.is_one_stop}
      on.change={document.change(
        design => group_edits.set_one_stop(edit design, group.id, checked)
      )}
    />
    "One Tab stop, with arrows inside"
  </label>
  if is_strip {
    <p class="muted">"This is the strip. Each tab has a page, which goes if the tab is deleted."</p>
  } else if page_edits.can_be_strip(workspace.design, group) {
    <button class="small" on.click={make_strip(group.id)}>"Make this the strip of pages"</button>
  }
}

// The button goes once it's pressed, so the browser's focus needs somewhere else to be.
fn make_strip(id: Id) {
  document.change(design => page_edits.make_strip(edit design, id))
  workspace.follow_selection()
  Window.focus("board")
}

fn rename(id: Id, name: Str) {
  document.change(
    design => if edit design.group(id) is some(group) { group.name = name },
    part: "group {id}",
  )
}
