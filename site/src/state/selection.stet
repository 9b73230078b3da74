// The controls that are selected, and what can be done to them.
import ../rules/control_edits
import ../rules/design { Control, Design, Id, Kind }
import ../rules/group_edits
import ../rules/keys { Key }
import ../rules/mode_edits { Setting }
import ../rules/page_edits
import ../rules/placing { grid }
import ./document
import ./workspace

var picked: List<Id> = []

// The selected controls that Undo or Redo has removed. They're selected again if they come back.
var undone: List<Control> = []

// A control that has gone, that's on another page, or that isn't in front in this mode, drops out.
pub live controls = workspace.on_show.controls.filter(
  control => @picked.has(control.id) and control.popup == workspace.mode.popup
)

pub live ids = @controls.map(control => control.id)

// The position of the selected control, if there's just one.
pub live only: Size? = if @ids is [id] { workspace.design.position_of(id) } else { none }

// The page of the selected controls, or else of the one tab among them.
pub live page: Id? = page_for(document.design, @picked)

fn page_for(design: Design, wanted: [Id]) -> Id? {
  own = design.controls.filter(control => wanted.has(control.id))
  if own.first_where(control => control.page is not none) is some(control) { return control.page }
  if own.filter(control => design.is_in_strip(control)) is [tab] { tab.id } else { none }
}

pub fn select(wanted: [Id]) {
  sweep(wanted)
  workspace.follow_selection()
}

// Selects them without turning the page, which mustn't change under a lasso.
pub fn sweep(wanted: [Id]) {
  @picked = wanted
  @undone.clear()
}

// Follows an Undo or a Redo within one panel. Ids are reused, so a control that comes back may not
// be the one that was selected under its id.
pub fn follow_step(was: Design, now: Design) {
  selected = was.controls.filter(control => @picked.has(control.id))
  @picked = now.controls
    .filter(control => selected.any(other => other.id == control.id) or @undone.has(control))
    .map(control => control.id)
  @undone = (@undone + selected).filter(control => not @picked.has(control.id))
}

// Another tab may have opened another panel, and then only the labels tell its controls from these.
pub fn keep_namesakes(was: Design, now: Design) {
  select(@picked.filter(id => was.control(id)?.label == now.control(id)?.label))
}

// The browser's focus goes back to the mockup, since the details that had it are about to go.
pub fn clear() {
  if @ids.first() is some(id) { Window.focus("control-{id}") }
  select([])
}

pub fn toggle(id: Id) {
  select(if @ids.has(id) { @ids.filter(other => other != id) } else { @ids + [id] })
}

pub fn add(kind: Kind) {
  select([
    document.change(
      design => control_edits.add_control(
        edit design,
        kind,
        workspace.mode.popup,
        page: workspace.page,
      )
    ),
  ])
}

pub fn add_page() {
  select([document.change(design => page_edits.add_page(edit design))])
}

// With no `tab`, they're shared.
pub fn move_to_page(tab: Id?) {
  document.change(design => page_edits.move_to_page(edit design, @ids, tab))
  workspace.follow_selection()
}

pub fn duplicate() {
  select(document.change(design => control_edits.duplicate(edit design, @ids)))
}

pub fn remove() {
  document.change(design => control_edits.remove_controls(edit design, @ids))
  select([])
  Window.focus("board")
}

pub fn make_group() {
  document.change(design => group_edits.make_group(edit design, @ids))
}

pub fn set_group(group: Id?) {
  document.change(design => if group is not none and group == design.strip {
    page_edits.join_strip(edit design, @ids)
  } else {
    group_edits.set_group(edit design, @ids, group)
  })

  workspace.follow_selection()
}

pub fn apply_setting(setting: Setting) {
  document.change(design => mode_edits.set_controls(edit design, workspace.mode.id, @ids, setting))
}

// Moves the selection by one square of the grid, or else stretches it by that much.
pub fn nudge(arrow: Key, stretches: Bool = false) {
  (across, down) = match arrow {
    :left => (-grid, 0)
    :right => (grid, 0)
    :up => (0, -grid)
    else => (0, grid)
  }

  document.change(
    design => {
      if stretches {
        for id in @ids { placing.stretch(edit design, id, across, down) }
      } else {
        placing.move(edit design, @ids, across, down)
      }
    },
    part: "nudge {@ids.map(id => "{id}").join(" ")}",
  )
}
