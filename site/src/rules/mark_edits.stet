// Changes to which member of a one-stop group is chosen, or has the mark.
import ./design { Design, Id }
import ./guesses { Layout, other_marks_have_no_say }
import ./scene { differ_only_in_marks }
import ./soundness { is_well_formed }

// Moves its group's mark to this control, if the group can have one and it's within reach.
pub fn choose(edit design: Design, id: Id) {
  claim differ_only_in_marks(old design, design)

  // A page's control only takes the mark from a member on that page.
  claim if is_well_formed(old design)
      and (old design).control(id) is some(control)
      and (old design).is_in_markable_group(control) {
    design.is_chosen(control)
      == (control.page is none or every other in (old design).controls {
        if other.group == control.group and (old design).is_chosen(other) {
          other.page == control.page
        }
      })
  }

  // It changes no guess on a page that doesn't have this control.
  claim every page: Id? {
    if is_well_formed(old design)
        and not (old design).controls.any(control => control.id == id and control.is_on(page))
        and Layout.of(old design, page).guesses() returns was
        and Layout.of(design, page).guesses() returns now {
      now == was
    }
  }

  claim if is_well_formed(old design) { is_well_formed(design) }

  control = copy design.control(id) else return
  if not design.is_in_markable_group(control) or design.mark_out_of_reach(control) is not none {
    return
  }

  if edit design.group(control.group) is some(group) { group.chosen = id }
  proof other_marks_have_no_say(old design, design)
}

// Takes the mark off any of these controls that has it.
pub fn unchoose(edit design: Design, ids: [Id]) {
  claim differ_only_in_marks(old design, design)
  claim every at, group in (old design).groups {
    design.groups[at].chosen
      == if group.chosen is some(id) and ids.has(id) { none } else { group.chosen }
  }

  // It changes no guess on a page that has none of them.
  claim every page: Id? {
    if is_well_formed(old design)
        and not (old design).controls.any(control => ids.has(control.id) and control.is_on(page))
        and Layout.of(old design, page).guesses() returns was
        and Layout.of(design, page).guesses() returns now {
      now == was
    }
  }

  claim if is_well_formed(old design) { is_well_formed(design) }

  for edit group in design.groups {
    if group.chosen is some(id) and ids.has(id) { group.chosen = none }
  }

  proof other_marks_have_no_say(old design, design)
}
