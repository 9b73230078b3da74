// What a mode makes of a control.
import ./design { Control, Id, Mode }

// A control is `covered` when it's on the panel and a popup is open. It's `closed` when it's in a
// popup that isn't open.
pub type Status = enabled | disabled | hidden | covered | closed

pub fn status_of(control: Control, mode: Mode) -> Status {
  if control.popup != mode.popup and control.popup is not none { return :closed }
  if is_hidden(control, mode) { return :hidden }
  if control.popup != mode.popup { return :covered }
  if mode.disabled.has(control.id) { :disabled } else { :enabled }
}

pub fn is_hidden(control: Control, mode: Mode) -> Bool {
  mode.hidden.has(control.id) or not can_show(control.page, mode)
}

pub fn can_show(page: Id?, mode: Mode) -> Bool {
  tab = page else return true
  not mode.disabled.has(tab) and not mode.hidden.has(tab)
}

// The rule that the proofs go by. It shares nothing with `status_of`, so that one slip can't change
// both.
pub spec fn may_have_focus(control: Control, mode: Mode) -> Bool {
  not mode.hidden.has(control.id)
    and not mode.disabled.has(control.id)
    and not is_switched_off(control.page, mode)
    and match mode.popup {
      some(open) => control.popup == open
      none => control.popup is none
    }
}

pub spec fn is_switched_off(page: Id?, mode: Mode) -> Bool {
  page is some(tab) and (mode.disabled.has(tab) or mode.hidden.has(tab))
}
