// The order in which a person would read a panel, which is the order that Tab is expected to take.
import ./bounds { Bounds, Span }
import ./design { Design, Id }
import ./scene { GroupSight, Scene, groups_of, scene_of }

// Neighbors that overlap by no more than this still count as separate rows or columns.
const slack = 8

// The positions of the controls that Tab treats as one place, in reading order.
pub type Stop = List<Size>

// A control or a whole group, which is read to its end before anything else.
data Block { bounds: Bounds, stops: List<Stop> }

// The Tab stops of one popup, or else of the panel itself, as if `without` and the other pages'
// controls had been deleted.
pub fn tab_stops(design: Design, popup: Id?, page: Id? = none, without: [Id] = []) -> List<Stop> {
  claim every at: Size {
    if is_among(result, at) {
      at < design.controls.size
        and design.controls[at].popup == popup
        and design.controls[at].is_on(page)
        and not without.has(design.controls[at].id)
    }
  }

  claim every at, control in design.controls {
    if control.popup == popup
        and control.is_on(page)
        and not without.has(control.id)
        and (control.group is not some(id) or design.has_group(id)) {
      is_among(result, at)
    }
  }

  claim if design.groups.all_distinct(group => group.id) {
    every stop in result {
      keeps_groups_whole(scene_of(design, popup, page, without), groups_of(design), stop)
    }
  }

  stops_in(scene_of(design, popup, page, without), groups_of(design))
}

fn stops_in(scene: Scene, groups: [GroupSight]) -> List<Stop> {
  claim every at: Size {
    is_among(result, at)
      == (is_in_group(scene, at, none) or any group in groups { is_in_group(scene, at, group.id) })
  }

  claim if groups.all_distinct(group => group.id) {
    every stop in result { keeps_groups_whole(scene, groups, stop) }
  }

  var blocks = control_blocks(scene, none)
  for done, group in groups {
    invariant if groups.all_distinct(group => group.id) {
      every block in blocks {
        every stop in block.stops { keeps_groups_whole(scene, groups, stop) }
      }
    }

    invariant every at: Size {
      holds(blocks, at)
        == (is_in_group(scene, at, none)
          or any other in groups[..done] { is_in_group(scene, at, other.id) })
    }

    members = control_blocks(scene, group.id)
    frame = bounds.around(members.map(member => member.bounds)) else continue
    stops = read_through(members)
    blocks.push(Block {
      bounds: frame,
      stops: if group.is_one_stop { [flatten(stops)] } else { stops },
    })
  }

  read_through(blocks)
}

// A stop that has one member of a one-stop group has all that are in the scene.
pub spec fn keeps_groups_whole(scene: Scene, groups: [GroupSight], stop: Stop) -> Bool {
  every group in groups {
    if group.is_one_stop and any at in stop { is_in_group(scene, at, group.id) } {
      every at in 0..scene.size {
        if is_in_group(scene, at, group.id) { stop.has(at) }
      }
    }
  }
}

pub fn flatten(stops: [Stop]) -> List<Size> {
  claim every at: Size { result.has(at) == is_among(stops, at) }

  stops.flat_map(stop => stop)
}

pub spec fn is_among(stops: [Stop], at: Size) -> Bool {
  any stop in stops { stop.has(at) }
}

spec fn holds(blocks: [Block], at: Size) -> Bool {
  any block in blocks { is_among(block.stops, at) }
}

spec fn is_in_group(scene: Scene, at: Size, group: Id?) -> Bool {
  at < scene.size and scene[at] is some(sight) and sight.group == group
}

fn control_blocks(scene: Scene, group: Id?) -> List<Block> {
  claim every at: Size { holds(result, at) == is_in_group(scene, at, group) }

  var blocks = List<Block>()
  for at, seen in scene {
    if seen is some(sight) and sight.group == group {
      blocks.push(Block { bounds: sight.bounds, stops: [[at]] })
    }
  }

  blocks
}

// Cuts the blocks into rows wherever a gap runs right across, or else into columns, and then reads
// each piece in the same way. Blocks that can't be cut apart are read from the top down.
fn read_through(blocks: [Block]) -> List<Stop> {
  claim every stop in result {
    any block in blocks { block.stops.has(stop) }
  }

  claim every at: Size { is_among(result, at) == holds(blocks, at) }

  rows = rows_of(blocks)
  pieces = if rows.size > 1 { rows } else { columns_of(blocks) }
  if pieces.size <= 1 { return read_downward(blocks) }

  var stops = List<Stop>()
  for done, piece in pieces {
    invariant every at: Size {
      is_among(stops, at) == any other in pieces[..done] { holds(other, at) }
    }

    stops.append(read_through(piece))
  }

  stops
}

fn rows_of(blocks: [Block]) -> List<List<Block>> { cut(blocks, block => block.bounds.down()) }

// Makes one cut, after as many columns as can be read in rows together, or else after the first. So
// a tall list is cut off by itself, and the form beside it keeps its rows.
fn columns_of(blocks: [Block]) -> List<List<Block>> {
  claim every piece in result {
    every block in piece { blocks.has(block) }
  }

  claim every at: Size {
    holds(blocks, at) == any piece in result { holds(piece, at) }
  }

  columns = cut(blocks, block => block.bounds.across())

  // A single line has no rows to keep, and making all its cuts at once is much quicker.
  if columns.size <= 1 or are_in_line(blocks) { return columns }

  var count = columns.size - 1
  while count > 1 and rows_of(joined(columns[..count])).size == 1 { count -= 1 }
  [joined(columns[..count]), joined(columns[count..])]
}

fn are_in_line(blocks: [Block]) -> Bool {
  lowest_top = blocks.map(block => block.bounds.y).max() else return true
  blocks.all(block => block.bounds.bottom() - slack > lowest_top)
}

fn joined(pieces: [List<Block>]) -> List<Block> { pieces.flat_map(piece => piece) }

fn read_downward(blocks: [Block]) -> List<Stop> {
  claim every stop in result {
    any block in blocks { block.stops.has(stop) }
  }

  claim every at: Size { is_among(result, at) == holds(blocks, at) }

  blocks.sorted_by(block => (block.bounds.y, block.bounds.x)).flat_map(block => block.stops)
}

fn cut(blocks: [Block], span_of: fn(Block) -> Span) -> List<List<Block>> {
  claim is_permutation(result.flat_map(piece => piece), blocks)
  claim every piece in result {
    every block in piece { blocks.has(block) }
  }

  claim every at: Size {
    holds(blocks, at) == any piece in result { holds(piece, at) }
  }

  var pieces = List<List<Block>>(), reach = 0
  sorted = blocks.sorted_by(block => span_of(block).from)
  for done, block in sorted {
    invariant identical(pieces.flat_map(piece => piece), sorted[..done])

    span = span_of(block)
    if pieces.is_empty() or span.from >= reach - slack {
      pieces.push([block])
      reach = span.to
    } else {
      pieces[pieces.size - 1].push(block)
      reach = max(reach, span.to)
    }
  }

  pieces
}
