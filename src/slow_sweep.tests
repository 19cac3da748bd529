// A second plain version, for more blocks than brute force can manage. It sweeps the grid one part
// at a time, and either starts a block there or leaves it empty. It shares no code with the
// program.
import ./helpers { SmallHeight }
import ./slow_brute_force
import ./value { Width }

// `left` counts the blocks of each shape that aren't placed yet. `room` is how many slots are free
// at the end of each column.
data Position { left: List<Int>, room: [Int; 4] }

type Sweep { shapes: List<(Int, Int)>, tried: Set<Position> = Set() }

// A block is a width and a height.
pub fn fewest_slots(blocks: [(Int, Int)]) -> Int {
  // Nothing lies beside a block that's four wide, and a single part fits in any gap.
  full = blocks.sum(((width, height)) => if width == 4 { height } else { 0 })
  others = blocks.filter(block => block.0 < 4 and block != (1, 1))

  var sweep = Sweep { shapes: Set.of(others).keys().sorted().reversed() }
  left = sweep.shapes.map(shape => Int(others.count(block => block == shape)))
  var slots = blocks.sum(((width, height)) => width * height).ceil_div(4)
  while not sweep.fits(Position { left, room: [slots - full; 4] }) { slots += 1 }
  slots
}

// It only remembers the positions that fail, so a Sweep can be asked again with more room.
fn Sweep.fits(edit self, position: Position) -> Bool {
  Position { left, room } = position
  most = room.max() else panic("there are four columns")
  var area = 0
  for kind, (width, height) in @shapes {
    if left[kind] > 0 and height > most { return false }
    area += left[kind] * width * height
  }

  if area > room.sum() or @tried.has(position) { return false }
  if area == 0 { return true }

  part = room.find(most) else panic("some column has the most room")
  for kind, (width, height) in copy @shapes {
    if left[kind] == 0 or part + width > 4 { continue }
    if room[part..part + width].any(each => each < most) { continue }

    var placed = copy position
    placed.left[kind] -= 1
    for column in part..part + width { placed.room[column] -= height }
    if @fits(placed) { return true }
  }

  var skipped = copy position
  skipped.room[part] -= 1
  if @fits(skipped) { return true }
  @tried.add(position)
  false
}

test "the two plain versions agree" (drawn: List<(Width, SmallHeight)>) {
  sizes = drawn.first_items(6).map(((w, h)) => (Int(w), Int(h)))
  expect fewest_slots(sizes) == slow_brute_force.fewest_slots(sizes)
}
