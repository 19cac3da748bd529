// A second plain version, for more blocks than plain.tests can manage. It sweeps the grid one part
// at a time, and either starts a block there or leaves it empty. It shares no code with the
// program.
import arrays
import ./helpers { SmallHeight }
import ./plain
import ./value { Width }

// `left` counts the blocks of each shape that aren't placed yet. `busy` is how many slots of each
// column are taken, from the current slot on.
data Position { left: List<Int>, busy: [Int; 4] }

// A block is a width and a height.
pub fn fewest_slots(blocks: [(Int, Int)]) -> Int {
  // Nothing lies beside a block that's four wide, and a single part fits in any gap.
  full = blocks.sum(((width, height)) => if width == 4 { height } else { 0 })
  others = blocks.filter(block => block.0 < 4 and block != (1, 1))
  max(full + sweep(others), blocks.sum(((width, height)) => width * height).ceil_div(4))
}

fn sweep(blocks: [(Int, Int)]) -> Int {
  shapes = Set.of(blocks).keys()
  left = shapes.map(shape => Int(blocks.count(block => block == shape)))
  done = Position { left: left.map(_ => 0), busy: [0; 4] }

  // `latest` has the positions that take just `slots` slots to reach.
  var latest: List<Position> = [Position { left, busy: [0; 4] }], slots = 0
  var seen = Set.of(latest)
  while not seen.has(done) {
    for part in 0..4 {
      latest.append(latest.flat_map(each => each.starts_at(part, shapes)))
    }

    var next = List<Position>()
    for position in latest {
      moved = Position { ..position, busy: arrays.map(position.busy, n => max(n - 1, 0)) }
      if not seen.has(moved) { next.push(moved) }
      seen.add(moved)
    }

    latest = next
    slots += 1
  }

  slots
}

// Every way of starting a block at this part of the current slot.
fn Position.starts_at(self, part: Int, shapes: [(Int, Int)]) -> List<Position> {
  var positions = List<Position>()
  for kind, (width, height) in shapes {
    if @left[kind] == 0 or part + width > 4 { continue }
    if @busy[part..part + width].any(n => n > 0) { continue }

    var next = copy self
    next.left[kind] -= 1
    for column in part..part + width { next.busy[column] = height }
    positions.push(next)
  }

  positions
}

test "the two plain versions agree" (drawn: List<(Width, SmallHeight)>) {
  sizes = drawn.first_items(6).map(((w, h)) => (Int(w), Int(h)))
  expect fewest_slots(sizes) == plain.fewest_slots(sizes)
}
