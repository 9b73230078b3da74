// What has to be true of a design for it to be saved and read back. The reader tests this in its
// own way, by `saved.is_sound`, and every edit is proved to keep it.
import ./bounds { Bounds }
import ./design { Control, Design, Id, Mode }

pub spec fn is_well_formed(design: Design) -> Bool {
  has_unique_ids(design)
    and design.modes.size >= 1
    and 400 <= design.width <= 1200
    and 240 <= design.height <= 960
    and (every control in design.controls {
      is_on_panel(control.bounds, design.width, design.height)
    })
    and names_only_what_exists(design)
    and has_sound_pages(design)
    and has_sound_marks(design)
    and every wire in design.wires { not design.joins_two_pages(wire) }
}

// A tab's lists show only what's on its own page, so whatever it's wired to is there. Every edit
// leaves a design well formed, and so does opening one.
pub proof fn tabs_keep_to_their_pages(design: Design, tab: Control, target: Control) {
  require is_well_formed(design) and design.controls.has(tab) and design.controls.has(target)
  require design.is_in_strip(tab)
  claim every wire in design.wires {
    if wire.from == tab.id and wire.to == target.id { target.page is none or target.page == tab.id }
  }
}

// The strip is a one-stop group of shared page tabs, and each page is one of theirs.
pub spec fn has_sound_pages(design: Design) -> Bool {
  (if design.strip is some(id) {
    any group in design.groups { group.id == id and group.is_one_stop }
  })
    and (every control in design.controls {
      if design.is_in_strip(control) {
        control.kind == :tab and control.popup is none and control.page is none
      }
    })
    and every control in design.controls {
      if control.page is some(page) { control.popup is none and design.has_page(page) }
    }
}

// What's chosen is one of the group's own members, and that group is one Tab stop but not the
// strip.
pub spec fn has_sound_marks(design: Design) -> Bool {
  every group in design.groups {
    if group.chosen is some(id) {
      group.is_one_stop
        and design.strip != group.id
        and any control in design.controls { control.id == id and control.group == group.id }
    }
  }
}

pub spec fn is_on_panel(place: Bounds, width: Int, height: Int) -> Bool {
  place.width >= 24
    and place.x >= 0
    and place.x + place.width <= width
    and place.height >= 24
    and place.y >= 0
    and place.y + place.height <= height
}

pub spec fn has_unique_ids(design: Design) -> Bool {
  design.controls.all_distinct(control => control.id)
    and design.groups.all_distinct(group => group.id)
    and design.popups.all_distinct(popup => popup.id)
    and design.modes.all_distinct(mode => mode.id)
    and (every group in design.groups { not design.has_control(group.id) })
    and (every popup in design.popups {
      not design.has_control(popup.id) and not design.has_group(popup.id)
    })
    and every mode in design.modes {
      not design.has_control(mode.id)
        and not design.has_group(mode.id)
        and not design.has_popup(mode.id)
    }
}

pub spec fn names_only_what_exists(design: Design) -> Bool {
  (every wire in design.wires {
    design.has_control(wire.from) and design.has_control(wire.to)
  })
    and (every wire in design.intended {
      design.has_control(wire.from) and design.has_control(wire.to)
    })
    and (every control in design.controls {
      if control.group is some(id) { design.has_group(id) }
    })
    and (every control in design.controls {
      if control.popup is some(id) { design.has_popup(id) }
    })
    and every mode in design.modes { suits(mode, design) }
}

pub spec fn suits(mode: Mode, design: Design) -> Bool {
  (every id in mode.disabled { design.has_control(id) })
    and (every id in mode.hidden { design.has_control(id) })
    and (if mode.start is some(id) { design.has_control(id) })
    and if mode.popup is some(id) { design.has_popup(id) }
}
