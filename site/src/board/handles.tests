import test_tabs { css, open_tab }
import ../browser_steps { open_design, piece, select, show_mode, wire_tone }
import ../rules/page_samples { cancel, dialog, general, network, ok, phone }

test "the Shift+Tab key leaves the badge below it in view" with test_tabs {
  tab = open_tab("/")
  show_mode(tab, "Everyday")
  for (id, below) in [(4, 5), (1, 2), (11, 12)] {
    select(tab, id)
    handle = tab.bounding_box(css(".handle[data-key=shift_tab]"))
    expect not handle.overlaps(tab.bounding_box(css("#count-{below}")))
    expect not handle.overlaps(tab.bounding_box(css(".handle[data-key=down]")))
  }
}

test "the Tab and Right keys leave a close neighbor's badge in view, and can be dragged"
    with test_tabs {
  (id, neighbor, key) =
    each((cancel, ok, "right"), (general, network, "right"), (general, network, "tab"))
  tab = open_design(dialog())
  select(tab, id)
  handle = css(".handle[data-key={key}]")
  expect not tab.bounding_box(handle).overlaps(tab.bounding_box(css("#count-{neighbor}")))
  tab.drag(handle, piece(phone))
  expect wire_tone(tab, "{id} {key} {phone}") is "by_hand" | "jump"
}
