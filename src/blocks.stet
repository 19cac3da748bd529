// Packing as geometry. A slot is a row of four parts, and whatever has to stay together is a block:
// a rectangle that's some parts wide and some slots high.
part proofs/blocks

import ./value { Blend, Width, parts_per_slot }

// Blocks can only stand in for each other if they're blended alike, so that's part of their shape.
pub data Shape { width: Width, height: Size, blend: Blend = :smooth }

// A number of blocks or slots before it's compared with the grid, when it can be more than a Size.
pub type Total = Int where it >= 0

// How many blocks there are of each shape. Blocks of one shape are interchangeable, so nothing
// needs to tell them apart until they've all been placed.
pub type Blocks { pub readonly counts: Map<Shape, Total> = Map() }

// A block with its first slot and its first part.
pub data Spot { shape: Shape, slot: Size, part: Size }

pub data Arrangement { slots: Size, spots: List<Spot> }

// Why no fewer slots will do.
pub type Reason =
  | parts  // There are too many parts.
  | tall   // One block is too high, and can't lie beside those that fill their slots.
  | wide   // The blocks that are two or more parts wide can't all lie beside each other.
  | kept   // Counting shows that the kept values leave too little room.
  | tried  // The search ruled out every arrangement.

pub data Bound { slots: Total, reason: Reason }

// The spots are inside the grid, and no two of them overlap.
pub spec fn Arrangement.is_valid(self) -> Bool {
  every i, a in @spots {
    a.slot + a.shape.height <= @slots
      and a.part + a.shape.width <= 4
      and every j, b in @spots { i == j or a.is_before(b) or b.is_before(a) }
  }
}

pub spec fn Spot.is_before(self, other: Spot) -> Bool {
  @slot + @shape.height <= other.slot or @part + @shape.width <= other.part
}

// It has a spot for each of the blocks.
pub spec fn Arrangement.holds(self, blocks: Blocks) -> Bool {
  every shape, count in blocks.counts { count <= @spots.count(spot => spot.shape == shape) }
}

pub fn Shape.area(self) -> Size { @width * @height }

pub fn Blocks.new() -> Blocks { Blocks {} }

pub fn Blocks.add(edit self, shape: Shape, count: Total) {
  @counts.get_or_insert(shape, 0) += count
}

pub fn Blocks.remove(edit self, shape: Shape, count: Total) { @counts[shape] -= count }

// The slots that the blocks would take if none lay beside another.
pub fn Blocks.stacked_height(self) -> Size {
  @counts.map((shape, count) => shape.height * count).sum()
}

// A number of slots that every arrangement needs.
pub fn Blocks.lower_bound(self) -> Bound {
  claim every arrangement: Arrangement {
    if arrangement.is_valid() and arrangement.holds(self) { result.slots <= arrangement.slots }
  }

  // These are indexed by width.
  var stacked = [0; parts_per_slot + 1], tallest = [0; parts_per_slot + 1]
  for shape, count in @counts {
    invariant every width in 1..=4 {
      stacked[width] + stack_of_blocks(_rest.entry_list(), width)
        == stack_of_blocks(@counts.entry_list(), width)
    }

    // The bounds that use `tallest` need a block of that height to exist.
    invariant every width in 1..=4 { is_a_height(tallest[width], width, self) }

    stacked[shape.width] += shape.height * count
    if count > 0 {
      tallest[shape.width] = max(tallest[shape.width], shape.height)
    }
  }

  area = stacked[1] + 2 * stacked[2] + 3 * stacked[3] + 4 * stacked[4]
  for_tall = stacked[4] + max(tallest[1], max(tallest[2], tallest[3]))
  for_wide = stacked[4] + stacked[3] + max(stacked[2].ceil_div(2), tallest[2])

  prove every arrangement: Arrangement {
    if arrangement.is_valid() and arrangement.holds(self) {
      area <= 4 * arrangement.slots
        and for_tall <= arrangement.slots
        and for_wide <= arrangement.slots
    }
  } by {
    stacks_fit(self, arrangement)
    tall_block_fits(self, arrangement, 1, tallest[1])
    tall_block_fits(self, arrangement, 2, tallest[2])
    tall_block_fits(self, arrangement, 3, tallest[3])
  }

  // On a tie, the earlier reason is the simpler one to explain.
  var bound = Bound { slots: area.ceil_div(parts_per_slot), reason: :parts }
  if for_tall > bound.slots { bound = Bound { slots: for_tall, reason: :tall } }
  if for_wide > bound.slots { bound = Bound { slots: for_wide, reason: :wide } }
  bound
}
