// The order in which a person would read a panel, which is the order that Tab is expected to take.
import ./bounds { Bounds, Span }
import ./design { Design, Group, Id }
import ./scene { Scene, scene_of }

// Neighbors that overlap by no more than this still count as separate rows or columns.
const slack = 8

// The positions of the controls that Tab treats as one place, in reading order.
pub type Stop = List<Size>

// A control or a whole group, which is read to its end before anything else.
data Block { bounds: Bounds, stops: List<Stop> }

// The Tab stops of one popup, or else of the panel itself, as if `without` had been deleted.
pub fn tab_stops(design: Design, popup: Id?, without: [Id] = []) -> List<Stop> {
  stops_in(scene_of(design, popup, without), design.groups)
}

fn stops_in(scene: Scene, groups: [Group]) -> List<Stop> {
  var blocks = control_blocks(scene, none)
  for group in groups {
    members = control_blocks(scene, group.id)
    frame = bounds.around(members.map(member => member.bounds)) else continue
    stops = read_through(members)
    blocks.push(Block {
      bounds: frame,
      stops: if group.is_one_stop { [flatten(stops)] } else { stops },
    })
  }

  read_through(blocks)
}

pub fn flatten(stops: [Stop]) -> List<Size> { stops.flat_map(stop => stop) }

fn control_blocks(scene: Scene, group: Id?) -> List<Block> {
  var blocks = List<Block>()
  for at, seen in scene {
    if seen is some(sight) and sight.group == group {
      blocks.push(Block { bounds: sight.bounds, stops: [[at]] })
    }
  }

  blocks
}

// Cuts the blocks into rows wherever a gap runs right across, or else into columns, and then reads
// each piece in the same way. Blocks that can't be cut apart are read from the top down.
fn read_through(blocks: [Block]) -> List<Stop> {
  rows = cut(blocks, block => block.bounds.down())
  pieces = if rows.size > 1 { rows } else { cut(blocks, block => block.bounds.across()) }
  if pieces.size > 1 { return pieces.flat_map(piece => read_through(piece)) }
  blocks.sorted_by(block => (block.bounds.y, block.bounds.x)).flat_map(block => block.stops)
}

fn cut(blocks: [Block], span_of: fn(Block) -> Span) -> List<List<Block>> {
  var pieces = List<List<Block>>(), reach = 0
  for block in blocks.sorted_by(block => span_of(block).from) {
    span = span_of(block)
    if pieces.is_empty() or span.from >= reach - slack {
      pieces.push([block])
      reach = span.to
    } else {
      pieces[pieces.size - 1].push(block)
      reach = max(reach, span.to)
    }
  }

  pieces
}
