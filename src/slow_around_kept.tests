// The plain version of the search around kept values, which tries every block at every position. It
// shares no code with the program.

// A block is a width, a height and a number for its blending mode.
pub type Block = (Int, Int, Int)

// The blending mode of each part that's taken, by slot and part.
pub type Grid = Map<(Int, Int), Int>

pub fn end_of(grid: Grid) -> Int { grid.map((cell, _) => cell.0 + 1).max() else 0 }

pub fn has_room(grid: Grid, block: Block, slot: Int, part: Int) -> Bool {
  (width, height, blend) = block
  part + width <= 4 and every y in slot..slot + height {
    every x in 0..4 {
      if grid.get((y, x)) is some(other) {
        other == blend and not (part <= x < part + width)
      } else {
        true
      }
    }
  }
}

pub fn put(edit grid: Grid, block: Block, slot: Int, part: Int) {
  for y in slot..slot + block.1 {
    for x in part..part + block.0 { grid[(y, x)] = block.2 }
  }
}

// It counts up to the last slot that's used.
pub fn fewest_slots(grid: Grid, blocks: [Block]) -> Int {
  largest_first = blocks.sorted_by(block => (-block.0 * block.1, block))
  var rows = List.filled(end_of(grid), Row {})
  for (slot, part), blend in grid {
    rows[slot] = Row { taken: rows[slot].taken | (1 << part), blend }
  }

  while not place(largest_first, edit rows, 0) { rows.push(Row {}) }
  rows.size
}

data Row { taken: Int = 0, blend: Int = 0 }

// Positions count parts from the start of the grid.
fn place(blocks: [Block], edit rows: List<Row>, first_position: Int) -> Bool {
  (width, height, blend) = blocks.first() else return true

  // Each blending mode has to have enough free parts, in its own slots or in empty ones.
  var empty = Int(rows.count(row => row.taken == 0))
  for mode in 0..7 {
    parts = blocks.sum(block => if block.2 == mode { block.0 * block.1 } else { 0 })
    if parts == 0 { continue }
    free = rows.sum(row => if row.taken != 0 and row.blend == mode {
      4 - row.taken.count_ones()
    } else {
      0
    })

    empty -= max(parts - free, 0).ceil_div(4)
  }

  if empty < 0 { return false }
  for position in first_position..4 * rows.size {
    (slot, part) = (position / 4, position % 4)
    if part + width > 4 or slot + height > rows.size { continue }
    mask = ((1 << width) - 1) << part
    if rows[slot..slot + height].any(
      row => row.taken != 0 and (row.blend != blend or (row.taken & mask) != 0)
    ) {
      continue
    }

    for at in slot..slot + height { rows[at] = Row { taken: rows[at].taken | mask, blend } }

    // Swapping two equal blocks changes nothing, so they're placed in order.
    if place(blocks[1..], edit rows, if blocks.get(1) == blocks[0] { position } else { 0 }) {
      return true
    }

    for at in slot..slot + height { rows[at].taken ^= mask }
  }

  false
}

expect fewest_slots(Grid(), [(2, 1, 0), (2, 1, 0), (1, 1, 1)]) == 2
expect fewest_slots(Map.of_pairs([((1, 1), 0)]), [(2, 2, 0)]) == 2
expect fewest_slots(Map.of_pairs([((1, 1), 0)]), [(2, 2, 1)]) == 4
