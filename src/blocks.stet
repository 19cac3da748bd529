// Packing as geometry. A slot is a row of four parts, and whatever has to stay together is a block:
// a rectangle that's some parts wide and some slots high.
import ./value { Width, parts_per_slot }

pub data Shape { width: Width, height: Size }

// How many blocks there are of each shape. Blocks of one shape are interchangeable, so nothing
// needs to tell them apart until they've all been placed.
pub type Blocks { pub readonly counts: Map<Shape, Size> = Map() }

// A block with its first slot and its first part.
pub data Spot { shape: Shape, slot: Size, part: Size }

pub data Arrangement { slots: Size, spots: List<Spot> }

// Why no fewer slots will do.
pub type Reason =
  | parts  // There are too many parts.
  | tall   // One block is too high, and can't lie beside those that fill their slots.
  | wide   // The blocks that are two or more parts wide can't all lie beside each other.
  | tried  // The search ruled out every arrangement.

pub data Bound { slots: Size, reason: Reason }

pub fn Shape.area(self) -> Size { @width * @height }

pub fn Blocks.new() -> Blocks { Blocks {} }

pub fn Blocks.add(edit self, shape: Shape, count: Size) { @counts.get_or_insert(shape, 0) += count }

pub fn Blocks.remove(edit self, shape: Shape, count: Size) { @counts[shape] -= count }

pub fn Blocks.area(self) -> Size { @counts.map((shape, count) => shape.area() * count).sum() }

// The slots that the blocks would take if none lay beside another.
pub fn Blocks.stacked_height(self) -> Size {
  @counts.map((shape, count) => shape.height * count).sum()
}

// A number of slots that every arrangement needs.
pub fn Blocks.lower_bound(self) -> Bound {
  // These are indexed by width.
  var stacked = [0; parts_per_slot + 1], tallest = [0; parts_per_slot + 1]
  for shape, count in @counts {
    stacked[shape.width] += shape.height * count
    if count > 0 {
      tallest[shape.width] = max(tallest[shape.width], shape.height)
    }
  }

  for_tall = stacked[4] + max(tallest[1], max(tallest[2], tallest[3]))
  for_wide = stacked[4] + stacked[3] + max(stacked[2].ceil_div(2), tallest[2])

  // On a tie, the earlier reason is the simpler one to explain.
  var bound = Bound { slots: @area().ceil_div(parts_per_slot), reason: :parts }
  if for_tall > bound.slots { bound = Bound { slots: for_tall, reason: :tall } }
  if for_wide > bound.slots { bound = Bound { slots: for_wide, reason: :wide } }
  bound
}
