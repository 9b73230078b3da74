type Offset = Int where -60 <= it <= 200

test "Shift+Tab covers no badge, wherever those are" (width: u8, offsets: [(Offset, Offset)]) {
  place = Bounds { x: 0, y: 0, width: 24 + Int(width), height: 24 }
  badges = offsets.map(((x, y)) => Point { x, y: 24 + y / 4 })
  center = slide_shift_tab(place, badges)
  for badge in badges {
    expect (badge.x - center.x).abs() >= 21 + 12 or (badge.y - center.y).abs() >= 10 + 12
  }
}

const panel = Bounds { x: 0, y: -36, width: 400, height: 276 }

test "with no badge in the way, no key moves" (width: u8, height: Offset) {
  place = Bounds { x: 120, y: 0, width: 24 + Int(width), height: 84 + height }
  badges = [place.corner()]

  // Shift+Tab gives way to Down as well.
  expect centers(place, badges, panel) == Key.all.map(key => if key == :shift_tab {
    slide_shift_tab(place, badges)
  } else {
    usual_center(place, key)
  })
}

// On the smallest control, Shift+Tab leaves Right no room below the badge, so it goes past it.
test "beside a neighbor, Tab and Right stay close to their usual places" {
  place = Bounds { x: 80, y: 80, width: each(24, 96), height: each(24, 32) }
  badges = [place.corner(), Point { x: place.right() + each(0, 8, 16, 24, 32), y: place.y }]
  reach = if (place.width, place.height) == (24, 24) { 37 } else { 24 }
  for key in [Key.tab, :right] {
    (usual, center) = (usual_center(place, key), centers(place, badges, panel)[Int(key)])
    expect (center.x - usual.x).abs() <= reach and (center.y - usual.y).abs() <= 24
  }
}

fn expect_clear(place: Bounds, badges: [Point]) {
  found = centers(place, badges, panel)
  handles = Key.all.map(key => Bounds.centered_on(found[Int(key)], width_of(key), 20))
  for key in [Key.tab, :right] {
    own = handles[Int(key)]
    expect not badges.any(badge => Bounds.centered_on(badge, 24, 24).overlaps(own))
    expect not own.overlaps(place) and not own.overlaps(corner_of(place))
    expect handles.count(other => other.overlaps(own)) == 1
  }
}

test "Tab and Right cover no badge, no other handle and none of their control" (
  size: (u8, Offset),
  offsets: [(Offset, Offset)],
) {
  place = Bounds { x: 60, y: 60, width: 24 + Int(size.0) / 2, height: 24 + size.1.abs() / 4 }
  expect_clear(place, offsets.map(((x, y)) => Point { x: 60 + x, y: 30 + y / 2 }))
}

test "Tab and Right find room on a panel that's full of badges" {
  badges = List.filled_by(16 * 10, at => Point { x: at % 16 * 24, y: at / 16 * 24 })
  expect_clear(Bounds { x: each(0, 192, 376), y: each(0, 120, 216), width: 24, height: 24 }, badges)
}
