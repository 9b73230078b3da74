// The six keys that move the focus.
import json { Json }

pub table Key | label: Str    | symbol: Str {
  tab         | "Tab"         | "Tab"
  shift_tab   | "Shift+Tab"   | "⇧Tab"
  left        | "Left arrow"  | "←"
  right       | "Right arrow" | "→"
  up          | "Up arrow"    | "↑"
  down        | "Down arrow"  | "↓"
}

pub Key is Json
