// What things are called. A name may be left blank, so each has a stand-in.
import ./design { Control, Design, Group, Id, Mode, Popup }

fn or_unnamed(name: Str, noun: Str) -> Text {
  if name.is_blank() { "Unnamed {noun}" } else { name.trim() }
}

// What's drawn on a control. Several may have the same, so refer to one by `NamedDesign`.
pub fn caption(control: Control) -> Text {
  or_unnamed(control.label, control.kind.label.lower_ascii())
}

// What the notes write where a key leads to no control.
pub const nowhere = "–"

// A design, with the name of each of its controls. Working those out takes a look at them all, so
// it's done once, and whatever writes about the design is given this.
pub type NamedDesign { pub readonly design: Design, pub readonly names: List<Text> }
  claim @names.size == @design.controls.size

pub fn NamedDesign.of(take design: Design) -> NamedDesign {
  names = of_controls(design)
  NamedDesign { design, names }
}

pub fn NamedDesign.quoted(self, at: Size) -> Text { "“{@names[at]}”" }

// A page has its tab's name.
pub fn NamedDesign.page_name(self, page: Id?) -> Text {
  @names[@design.position(page else return "(shared)")]
}

// Says which page a control is on.
pub fn NamedDesign.page_name_for(self, at: Size) -> Text {
  control = @design.controls[at]
  if control.popup is none { @page_name(control.page) } else { nowhere }
}

// A different name for each control. Those that share a caption are told apart by their popup,
// their page or their group, and failing that by a number that counts from the top down.
fn of_controls(design: Design) -> List<Text> {
  claim result.size == design.controls.size

  repeats = repeated(design.controls.map(caption))
  var named = design.controls.map(control => {
    if repeats.has(caption(control)) { with_frame(design, control) } else { caption(control) }
  })

  still_repeated = repeated(named)
  var taken = Set.of(named)
  for at in from_the_top(design).filter(at => still_repeated.has(named[at])) {
    var number = 1
    while taken.has("{named[at]} #{number}") { number += 1 }
    named[at] = "{named[at]} #{number}"
    taken.add(named[at])
  }

  named
}

// The names that could be taken for another, or for `nowhere`.
fn repeated(all: [Text]) -> Set<Text> {
  var seen = Set<Text>(), found = Set<Text>()
  for name in all {
    if seen.has(name) or name == nowhere { found.add(name) }
    seen.add(name)
  }

  found
}

fn with_frame(design: Design, control: Control) -> Text {
  if design.popup(control.popup) is some(popup) { return "{caption(control)} ({of_popup(popup)})" }
  if control.page is some(page)
      and design.control(page) is some(tab)
      and is_alone_on_page(design, control) {
    return "{caption(control)} ({caption(tab)})"
  }

  if design.group(control.group) is some(group) { return "{caption(control)} ({of_group(group)})" }
  caption(control)
}

fn is_alone_on_page(design: Design, control: Control) -> Bool {
  design.controls.count(other => other.page == control.page and caption(other) == caption(control))
    == 1
}

fn from_the_top(design: Design) -> List<Size> {
  design
    .positions_where(_ => true)
    .sorted_by(at => (design.controls[at].bounds.y, design.controls[at].bounds.x))
}

pub fn of_group(group: Group) -> Text { or_unnamed(group.name, "group") }
pub fn of_popup(popup: Popup) -> Text { or_unnamed(popup.name, "popup") }
pub fn of_mode(mode: Mode) -> Text { or_unnamed(mode.name, "mode") }
pub fn of_panel(design: Design) -> Text { or_unnamed(design.title, "panel") }

// Cuts a label short so that it fits a width, going by a typical letter.
pub fn shortened(label: Str, width: Int) -> Text {
  room = max(width * 2 / 15, 2)
  if label.char_count() <= room { return label }

  var kept = ""
  for letter in label.chars {
    if kept.char_count() < room - 1 { kept.push_char(letter) }
  }

  "{kept}…"
}

expect shortened("Save", 80) == "Save" and shortened("Größe ändern", 45) == "Größe…"
