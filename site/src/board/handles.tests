import test_tabs { css, open_tab }
import ../page_steps { open_design, piece, select, show_mode, wire_tone }
import ../rules/page_samples { cancel, dialog, general, network, ok, phone }

test "the Shift+Tab key leaves the badge below it in view" with test_tabs {
  tab = open_tab("/")
  show_mode(tab, "Everyday")
  for (id, below) in [(4, 5), (1, 2), (11, 12)] {
    select(tab, id)
    handle = tab.bounding_box(css(".handle[data-key=shift_tab]"))
    expect not handle.overlaps(tab.bounding_box(css("#count-{below}")))
    expect not handle.overlaps(tab.bounding_box(css(".handle[data-key=down]")))
  }
}

type Offset = Int where -60 <= it <= 200

test "it covers no badge, wherever those are" (width: u8, offsets: [(Offset, Offset)]) {
  place = Bounds { x: 0, y: 0, width: 24 + Int(width), height: 24 }
  badges = offsets.map(((x, y)) => Point { x, y: 24 + y / 4 })
  center = handle_center(place, :shift_tab, badges)
  for badge in badges {
    expect (badge.x - center.x).abs() >= 21 + 12 or (badge.y - center.y).abs() >= 10 + 12
  }
}

test "the Tab and Right keys leave a close neighbor's badge in view, and can be dragged"
    with test_tabs {
  (id, neighbor, key) =
    each((cancel, ok, "right"), (general, network, "right"), (general, network, "tab"))
  tab = open_design(dialog())
  select(tab, id)
  handle = css(".handle[data-key={key}]")
  expect not tab.bounding_box(handle).overlaps(tab.bounding_box(css("#count-{neighbor}")))
  tab.drag(handle, piece(phone))
  expect wire_tone(tab, "{id} {key} {phone}") is "by_hand" | "jump"
}

const panel = Bounds { x: 0, y: -36, width: 400, height: 276 }

test "with no badge in the way, no key moves" (width: u8, height: Offset) {
  place = Bounds { x: 120, y: 0, width: 24 + Int(width), height: 84 + height }
  expect handle_centers(place, [place.corner()], panel)
    == Key.all.map(key => handle_center(place, key, [place.corner()]))
}

// On the smallest control, Shift+Tab leaves Right no room below the badge, so it goes past it.
test "beside a neighbor, they stay close to their usual places" {
  place = Bounds { x: 80, y: 80, width: each(24, 96), height: each(24, 32) }
  badges = [place.corner(), Point { x: place.right() + each(0, 8, 16, 24, 32), y: place.y }]
  reach = if (place.width, place.height) == (24, 24) { 37 } else { 24 }
  for key in [Key.tab, :right] {
    (usual, center) =
      (handle_center(place, key, badges), handle_centers(place, badges, panel)[Int(key)])
    expect (center.x - usual.x).abs() <= reach and (center.y - usual.y).abs() <= 24
  }
}

fn expect_clear(place: Bounds, badges: [Point]) {
  centers = handle_centers(place, badges, panel)
  handles = Key.all.map(key => around(centers[Int(key)], handle_width(key), 20))
  for key in [Key.tab, :right] {
    own = handles[Int(key)]
    expect not badges.any(badge => around(badge, 24, 24).overlaps(own))
    expect not own.overlaps(place) and not own.overlaps(corner_of(place))
    expect handles.count(other => other.overlaps(own)) == 1
  }
}

test "they cover no badge, no other handle and none of their control, wherever the badges are" (
  size: (u8, Offset),
  offsets: [(Offset, Offset)],
) {
  place = Bounds { x: 60, y: 60, width: 24 + Int(size.0) / 2, height: 24 + size.1.abs() / 4 }
  expect_clear(place, offsets.map(((x, y)) => Point { x: 60 + x, y: 30 + y / 2 }))
}

test "they find room on a panel that's full of badges" {
  badges = List.filled_by(16 * 10, at => Point { x: at % 16 * 24, y: at / 16 * 24 })
  expect_clear(Bounds { x: each(0, 192, 376), y: each(0, 120, 216), width: 24, height: 24 }, badges)
}
