// What things are called on the page. A name may be left blank, so each has a stand-in.
import ./design { Control, Design, Group, Mode, Popup }

fn or_unnamed(name: Str, noun: Str) -> Text {
  if name.is_blank() { "Unnamed {noun}" } else { name.trim() }
}

pub fn of_control(control: Control) -> Text {
  or_unnamed(control.label, control.kind.label.lower_ascii())
}

pub fn of_group(group: Group) -> Text { or_unnamed(group.name, "group") }
pub fn of_popup(popup: Popup) -> Text { or_unnamed(popup.name, "popup") }
pub fn of_mode(mode: Mode) -> Text { or_unnamed(mode.name, "mode") }
pub fn of_panel(design: Design) -> Text { or_unnamed(design.title, "panel") }

// Cuts a label short so that it fits a width, going by a typical letter.
pub fn shortened(label: Str, width: Int) -> Text {
  room = max(width * 2 / 15, 2)
  if label.char_count() <= room { return label }

  var kept = ""
  for letter in label.chars {
    if kept.char_count() < room - 1 { kept.push_char(letter) }
  }

  "{kept}…"
}

expect shortened("Save", 80) == "Save" and shortened("Größe ändern", 45) == "Größe…"
