import ./design { Popup }
import ./edit_samples { Step, take_step }
import ./examples { backup_settings }
import ./keys { Key }
import ./page_samples { dialog, flat_dialog, general, host, manual_proxy, network, ok, phone }
import ./sample_checks { checkups_of }

test "a design reads back as it was written" {
  expect read(write(backup_settings())) == backup_settings()
}

test "other JSON isn't taken for an empty design" {
  expect read(each("", `{}`, "[]", `{"name":"parcel"}`)) is none
}

test "a design that makes no sense is refused" {
  text = write(backup_settings())
  for (good, bad) in [
    (`"id":2,`, `"id":1,`),
    (`"x":56`, `"x":9223372036854775807`),
    (`"width":256`, `"width":-1`),
    (`"height":480`, `"height":300`),
    (`"to":10`, `"to":99`),
    (`"group":31`, `"group":41`),
    (`"popup":41`, `"popup":31`),
    (`"start":17`, `"start":99`),
    (`"disabled":[12]`, `"disabled":[99]`),
    (`"hidden":[10,`, `"hidden":[99,`),
    (`"intended":[]`, `"intended":[{"from":99,"key":"tab","to":1}]`),
  ] {
    expect text.contains(good) and read(text.replace(good, bad)) is none
  }

  expect read(write(Design { controls: [], modes: [] })) is none
}

test "pages read back, and a panel with none is written as it always was" {
  expect read(write(dialog())) == dialog()
  text = write(flat_dialog())
  expect read(text) == flat_dialog() and not text.contains(`"page"`) and not text.contains("strip")
}

test "pages that make no sense are refused" {
  text = write(Design { ..dialog(), popups: [Popup { id: 20, name: "" }] })
  expect read(text) is not none
  for (good, bad) in [
    (`"strip":10`, `"strip":99`),
    (`,"strip":10`, ""),
    (`"is_one_stop":true`, `"is_one_stop":false`),
    (`"kind":"tab"`, `"kind":"button"`),
    (`"group":10`, `"group":10,"popup":20`),
    (`"group":10`, `"group":10,"page":100`),
    (`"page":102`, `"page":103`),
    (`"page":102`, `"page":102,"popup":20`),
  ] {
    expect text.contains(good) and read(text.replace(good, bad)) is none
  }

  expect read(write(dialog(wires: [(host, :tab, phone)]))) is none
}

test "a tab's wire into another tab's page is left out, and the tab's other wires are kept" {
  kept = [
    (network, Key.tab, host),
    (network, :tab, ok),
    (network, :up, general),
    (host, :up, general),
  ]
  expect read(write(dialog(wires: kept + [(network, :tab, phone)]))) == dialog(wires: kept)
}

test "a mark reads back, and a panel with none is written as it always was" {
  expect read(write(dialog(chosen: manual_proxy))) == dialog(chosen: manual_proxy)
  expect not write(dialog()).contains("chosen")
}

test "a mark that makes no sense is refused" {
  text = write(dialog(chosen: manual_proxy))
  for (good, bad) in [
    (`"chosen":113`, `"chosen":99`),
    (`"chosen":113`, `"chosen":114`),
    (`"is_one_stop":true,"chosen"`, `"is_one_stop":false,"chosen"`),
    (`"name":"Pages"`, `"name":"Pages","chosen":101`),
  ] {
    expect text.contains(good) and read(text.replace(good, bad)) is none
  }
}

test "whatever is done to a design, it can be saved, read back and checked" (
  steps: [(u8, Step)],
  has_pages: Bool,
) {
  set_time_limit(120s)
  var design = if has_pages { dialog() } else { backup_settings() }
  for (mode_number, step) in steps {
    take_step(edit design, mode_number, step)
    expect is_sound(design)
  }

  expect read(write(design)) == design
  expect checkups_of(design).size == design.modes.size
}
