// A list for picking a control, a group, a page or a popup by its id, or none of them.
import ../rules/design { Id }
import ./pick_list { PickList }

const no_id = "none"
const several_ids = "mixed"

// Each child option has an id as its value. They follow the entry for none, which says
// `none_label`. If the things that it changes differ, give it a `mixed_label`, which is shown but
// can't be picked.
pub view IdList(
  current: Id?,
  none_label: Str,
  mixed_label: Str? = none,
  children: view(),
  on.pick: Id?,
  ...select,
) {
  <PickList
    current={if mixed_label is none { entry_for(current) } else { several_ids }}
    on.pick={on.pick(id_of(value))}
    ...
  >
    if mixed_label is some(label) { <option value={several_ids} disabled>{label}</option> }
    <option value={no_id}>{none_label}</option>
    children()
  </PickList>
}

fn entry_for(id: Id?) -> Text {
  if id is some(number) { "{number}" } else { no_id }
}

fn id_of(entry: Str) -> Id? {
  if entry == no_id { return none }
  entry.to_int() else panic("every other entry that can be picked is an id")
}
