// The six keys that move the focus.
import json { Json }

pub table Key | label: Str    | symbol: Str {
  tab         | "Tab"         | "Tab"
  shift_tab   | "Shift+Tab"   | "⇧Tab"
  left        | "Left arrow"  | "←"
  right       | "Right arrow" | "→"
  up          | "Up arrow"    | "↑"
  down        | "Down arrow"  | "↓"
}

pub Key is Json

pub fn Key.is_arrow(self) -> Bool { self is not :tab | :shift_tab }

pub fn Key.opposite(self) -> Key {
  match self {
    :tab => :shift_tab
    :shift_tab => :tab
    :left => :right
    :right => :left
    :up => :down
    :down => :up
  }
}

// `name` is the browser's name for a key.
pub fn Key.from_browser(name: Str, is_shifted: Bool) -> Key? {
  match name {
    "Tab" => if is_shifted { :shift_tab } else { :tab }
    "ArrowLeft" => :left
    "ArrowRight" => :right
    "ArrowUp" => :up
    "ArrowDown" => :down
    else => none
  }
}
