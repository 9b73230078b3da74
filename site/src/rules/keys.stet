// The six keys that move the focus.
import json { Json }

pub table Key | label: Str    | symbol: Str {
  tab         | "Tab"         | "Tab"
  shift_tab   | "Shift+Tab"   | "⇧Tab"
  left        | "Left arrow"  | "←"
  right       | "Right arrow" | "→"
  up          | "Up arrow"    | "↑"
  down        | "Down arrow"  | "↓"
}

pub Key is Json

pub fn Key.is_arrow(self) -> Bool { self is not :tab | :shift_tab }

pub fn Key.opposite(self) -> Key {
  match self {
    :tab => :shift_tab
    :shift_tab => :tab
    :left => :right
    :right => :left
    :up => :down
    :down => :up
  }
}
