// Where each key sends the focus in one mode. The map joins states, each of which is a control
// together with the page that's showing (see states.stet).
import ./keys { Key }

// Where each key's wire leads, in the order of `Key.all`. That's a state in a map, and a control's
// position in a page's wiring. A key that goes nowhere has a wire back to where it began.
pub type Wires = [Size; 6]

pub type FocusMap { pub readonly wires: List<Wires>, pub readonly can_focus: List<Bool> }
  claim @can_focus.size == @wires.size
  claim every at in 0..@wires.size {
    every slot in 0..6 { @wires[at][slot] < @wires.size }
  }

pub fn FocusMap.new(take wires: List<Wires>, take can_focus: List<Bool>) -> FocusMap {
  require can_focus.size == wires.size
  require wires.all(targets => targets.all(target => target < wires.size))
  claim result.wires == wires and result.can_focus == can_focus

  FocusMap { wires, can_focus }
}

pub fn FocusMap.size(self) -> Size { @wires.size }

pub fn FocusMap.wire(self, from: Size, key: Key) -> Size {
  require from < @size()

  @wires[from][Int(key)]
}

// The state that's this many wires along, whether or not it can take the focus.
pub spec fn FocusMap.along(self, from: Size, key: Key, hops: Int) -> Size {
  require from < @size()
  claim result < @size()

  if hops <= 0 { from } else { @wire(@along(from, key, hops - 1), key) }
}

// Where the focus is after one key. It passes over a state that can't take it, and goes on along
// that state's wire for the same key. If that never leads to one that can, it stays where it was.
pub fn FocusMap.press(self, from: Size, key: Key) -> Size {
  require from < @size()
  claim result < @size()
  claim result == from or @can_focus[result]
  claim every hops in 1..=@size() {
    if @can_focus[@along(from, key, hops)] and @passes_over(from, key, hops - 1) {
      result == @along(from, key, hops)
    }
  }

  claim if @passes_over(from, key, @size()) { result == from }
  claim any hops in 0..=@size() {
    result == @along(from, key, hops) and @passes_over(from, key, hops - 1)
  }

  // After as many hops as there are states, the wires can only be going round in a circle.
  var at = from
  for hops in 0..@size() {
    invariant at == @along(from, key, hops) and @passes_over(from, key, hops)

    at = @wire(at, key)
    if @can_focus[at] { return at }
  }

  from
}

// None of the first `count` states along the wires can take the focus.
pub spec fn FocusMap.passes_over(self, from: Size, key: Key, count: Int) -> Bool {
  require from < @size()

  every hops in 1..=count { not @can_focus[@along(from, key, hops)] }
}

// Where the focus is after a run of keys.
pub spec fn FocusMap.after(self, from: Size, keys: [Key]) -> Size {
  require from < @size()
  claim result < @size()
  claim result == from or @can_focus[result]

  last = keys.last() else return from
  @press(@after(from, keys[..keys.size - 1]), last)
}

// Every state that the focus visits during a run of keys, beginning with `from`.
pub fn FocusMap.trail(self, from: Size, keys: [Key]) -> List<Size> {
  require from < @size()
  claim result.size == keys.size + 1
  claim every count in 0..=keys.size { result[count] == @after(from, keys[..count]) }

  var trail: List<Size> = [from]
  for count, key in keys { trail.push(@press(trail[count], key)) }

  trail
}

// `press` gives up after as many hops as there are states, and would find nothing further on.
pub proof fn giving_up_is_right(map: FocusMap, from: Size, key: Key, hops: Int) {
  require from < map.size() and map.passes_over(from, key, map.size()) and hops >= 1
  claim not map.can_focus[map.along(from, key, hops)]

  // Some state comes up twice, and from then on the wires go round in a circle.
  spec visits = range_list(0, map.size() + 1).map(count => map.along(from, key, count))
  if visits.all_distinct(at => Int(at)) {
    pigeonhole_in_range(visits, at => Int(at), 0, map.size())
  }

  prove every later in 0..visits.size {
    every earlier in 0..later {
      if visits[earlier] == visits[later] { not map.can_focus[map.along(from, key, hops)] }
    }
  } by {
    circles(map, from, key, earlier, later, hops)
  }
}

proof fn circles(map: FocusMap, from: Size, key: Key, earlier: Int, later: Int, hops: Int) {
  require from < map.size() and 0 <= earlier < later and hops >= 1
  require map.along(from, key, earlier) == map.along(from, key, later)
  claim any sooner in 1..=later { map.along(from, key, hops) == map.along(from, key, sooner) }

  if hops <= later { return }
  circles(map, from, key, earlier, later, hops - 1)
  prove every sooner in 1..=later {
    if map.along(from, key, hops - 1) == map.along(from, key, sooner) {
      map.along(from, key, hops)
        == map.along(from, key, if sooner == later { earlier + 1 } else { sooner + 1 })
    }
  }
}
