// The plain version of the search, which tries every block at every position. It knows no bounds or
// shortcuts, and shares no code with the program.

// A block is a width and a height.
pub fn fewest_slots(blocks: [(Int, Int)]) -> Int {
  largest_first = blocks.sorted_by(((width, height)) => (-width * height, width))
  var slots = 0
  while not fits(largest_first, slots) { slots += 1 }
  slots
}

fn fits(blocks: [(Int, Int)], slots: Int) -> Bool {
  if blocks.sum(((width, height)) => width * height) > 4 * slots { return false }
  var rows = List.filled(slots, 0)
  place(blocks, edit rows, 0)
}

// Each row has a bit for each part that's taken. Positions count parts from the start of the grid.
fn place(blocks: [(Int, Int)], edit rows: List<Int>, first_position: Int) -> Bool {
  (width, height) = blocks.first() else return true
  for position in first_position..4 * rows.size {
    (slot, part) = (position / 4, position % 4)
    if part + width > 4 or slot + height > rows.size { continue }
    mask = ((1 << width) - 1) << part
    if rows[slot..slot + height].any(row => (row & mask) != 0) { continue }

    for at in slot..slot + height { rows[at] ^= mask }

    // Swapping two equal blocks changes nothing, so they're placed in order.
    next_position = if blocks.get(1) == (width, height) { position } else { 0 }
    if place(blocks[1..], edit rows, next_position) { return true }
    for at in slot..slot + height { rows[at] ^= mask }
  }

  false
}

expect fewest_slots([]) == 0
expect fewest_slots([(3, 1), (1, 1), (2, 1), (2, 1)]) == 2
expect fewest_slots([(2, 2), (2, 2), (2, 2)]) == 4

// Whether rectangles, each given as (width, height, slot, part), lie apart and inside the grid.
pub fn lie_apart(rectangles: [(Int, Int, Int, Int)], slots: Int) -> Bool {
  var taken = Set<(Int, Int)>()
  for (width, height, slot, part) in rectangles {
    for y in slot..slot + height {
      for x in part..part + width {
        if not (0 <= y < slots and 0 <= x < 4) or taken.has((y, x)) { return false }
        taken.add((y, x))
      }
    }
  }

  true
}
