import test_tabs { css, open_tab }
import ../page_steps { select, show_mode }

test "the Shift+Tab key leaves the badge below it in view" with test_tabs {
  tab = open_tab("/")
  show_mode(tab, "Everyday")
  for (id, below) in [(4, 5), (1, 2), (11, 12)] {
    select(tab, id)
    handle = tab.bounding_box(css(".handle[data-key=shift_tab]"))
    expect not handle.overlaps(tab.bounding_box(css("#count-{below}")))
    expect not handle.overlaps(tab.bounding_box(css(".handle[data-key=down]")))
  }
}

type Offset = Int where -60 <= it <= 200

test "it covers no badge, wherever those are" (width: u8, offsets: [(Offset, Offset)]) {
  place = Bounds { x: 0, y: 0, width: 24 + Int(width), height: 24 }
  badges = offsets.map(((x, y)) => Point { x, y: 24 + y / 4 })
  center = handle_center(place, :shift_tab, badges)
  for badge in badges {
    expect (badge.x - center.x).abs() >= 21 + 12 or (badge.y - center.y).abs() >= 10 + 12
  }
}
