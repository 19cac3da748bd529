// Why `lower_bound` is true. A column is one part of every slot. The spots that cross a column lie
// one after another, so their heights add up to no more than the slots. Each bound then follows
// from which columns a block of some width can't avoid.
part of blocks

// The total height of the blocks that have this width.
spec fn stack_of_blocks(entries: [MapEntry<Shape, Total>], width: Int) -> Int {
  entries.sum(entry => if entry.key.width == width { entry.key.height * entry.value } else { 0 })
}

spec fn stack_of_spots(spots: [Spot], width: Int) -> Int {
  spots.sum(spot => if spot.shape.width == width { spot.shape.height } else { 0 })
}

spec fn Blocks.stack(self, width: Int) -> Int { stack_of_blocks(@counts.entry_list(), width) }

// It's 0, or the height of some block that has this width.
spec fn is_a_height(height: Int, width: Int, blocks: Blocks) -> Bool {
  height == 0 or any shape, count in blocks.counts {
    count > 0 and shape.width == width and shape.height == height
  }
}

spec fn Spot.crosses(self, part: Int) -> Bool { @part <= part < @part + @shape.width }

spec fn Spot.covers(self, slot: Int, part: Int) -> Bool {
  @crosses(part) and @slot <= slot < @slot + @shape.height
}

// The total height of the spots that cross a column.
spec fn load(spots: [Spot], part: Int) -> Int {
  spots.sum(spot => if spot.crosses(part) { spot.shape.height } else { 0 })
}

// How much of that lies before slot `end`.
spec fn load_before(spots: [Spot], part: Int, end: Int) -> Int {
  spots.sum(spot => if spot.crosses(part) {
    max(0, min(spot.shape.height, end - spot.slot))
  } else {
    0
  })
}

proof fn covered_once(spots: [Spot], slot: Int, part: Int) {
  require every i, a in spots {
    every j, b in spots { i == j or a.is_before(b) or b.is_before(a) }
  }

  claim spots.count(spot => spot.covers(slot, part)) <= 1
}

proof fn load_grows_by_cover(spots: [Spot], slot: Int, part: Int) {
  claim load_before(spots, part, slot + 1)
    == load_before(spots, part, slot) + spots.count(spot => spot.covers(slot, part))
}

// Each slot adds at most one to a column's load.
proof fn load_before_fits(arrangement: Arrangement, part: Int, end: Size) {
  require arrangement.is_valid()
  claim load_before(arrangement.spots, part, end) <= end

  if end > 0 {
    load_before_fits(arrangement, part, end - 1)
    load_grows_by_cover(arrangement.spots, end - 1, part)
    covered_once(arrangement.spots, end - 1, part)
  }
}

proof fn load_fits(arrangement: Arrangement, part: Int) {
  require arrangement.is_valid()
  claim load(arrangement.spots, part) <= arrangement.slots

  load_before_fits(arrangement, part, arrangement.slots)
}

// A spot crosses as many columns as it's wide. If that's three or more, it crosses both of the
// middle ones, and if it's two, at least one of them.
proof fn loads_hold_stacks(spots: [Spot]) {
  require every spot in spots { spot.part + spot.shape.width <= 4 }
  claim stack_of_spots(spots, 1)
      + 2 * stack_of_spots(spots, 2)
      + 3 * stack_of_spots(spots, 3)
      + 4 * stack_of_spots(spots, 4)
    == load(spots, 0) + load(spots, 1) + load(spots, 2) + load(spots, 3)
  claim stack_of_spots(spots, 2) + 2 * stack_of_spots(spots, 3) + 2 * stack_of_spots(spots, 4)
    <= load(spots, 1) + load(spots, 2)
}

// A spot shares its columns with all that are four wide, and the middle ones with those that are
// three.
proof fn load_holds_spot(spots: [Spot], at: Size, part: Int) {
  require every spot in spots { spot.part + spot.shape.width <= 4 }
  require at < spots.size, spots[at].crosses(part)
  claim if spots[at].shape.width < 4 {
    spots[at].shape.height + stack_of_spots(spots, 4) <= load(spots, part)
  }

  claim if spots[at].shape.width < 3 and 1 <= part <= 2 {
    spots[at].shape.height + stack_of_spots(spots, 3) + stack_of_spots(spots, 4)
      <= load(spots, part)
  }
}

// Each shape's blocks have spots of their own, so the spots are stacked at least as high.
proof fn spots_hold_stack(entries: [MapEntry<Shape, Total>], spots: [Spot], width: Int) {
  require entries.all_distinct(entry => entry.key)
  require every entry in entries { entry.value <= spots.count(spot => spot.shape == entry.key) }
  claim 0 <= stack_of_blocks(entries, width) <= stack_of_spots(spots, width)

  if entries.last() is some(last) {
    spec others = spots.filter(spot => spot.shape != last.key)

    spots_hold_stack(entries[..entries.size - 1], others, width)
    stack_without_shape(spots, last.key, width)
  }
}

proof fn stack_without_shape(spots: [Spot], shape: Shape, width: Int) {
  claim stack_of_spots(spots, width)
    == stack_of_spots(spots.filter(spot => spot.shape != shape), width)
      + if shape.width == width {
        shape.height * spots.count(spot => spot.shape == shape)
      } else {
        0
      }
}

proof fn each_stack_is_held(blocks: Blocks, arrangement: Arrangement) {
  require arrangement.holds(blocks)
  claim every width in 1..=4 {
    0 <= blocks.stack(width) <= stack_of_spots(arrangement.spots, width)
  } by {
    spots_hold_stack(blocks.counts.entry_list(), arrangement.spots, width)
  }
}

proof fn stacks_fit(blocks: Blocks, arrangement: Arrangement) {
  require arrangement.is_valid(), arrangement.holds(blocks)
  claim blocks.stack(1) + 2 * blocks.stack(2) + 3 * blocks.stack(3) + 4 * blocks.stack(4)
    <= 4 * arrangement.slots
  claim blocks.stack(2) + 2 * blocks.stack(3) + 2 * blocks.stack(4) <= 2 * arrangement.slots
  claim every width in 1..=4 { blocks.stack(width) >= 0 }

  each_stack_is_held(blocks, arrangement)
  loads_hold_stacks(arrangement.spots)
  load_fits(arrangement, 0)
  load_fits(arrangement, 1)
  load_fits(arrangement, 2)
  load_fits(arrangement, 3)
}

// Some spot has this block's shape, and one of its columns holds the wider stacks too.
proof fn tall_block_fits(blocks: Blocks, arrangement: Arrangement, width: Int, height: Int) {
  require arrangement.is_valid(), arrangement.holds(blocks)
  require 1 <= width <= 3, is_a_height(height, width, blocks)
  claim blocks.stack(4) + height <= arrangement.slots
  claim if width == 2 {
    blocks.stack(4) + blocks.stack(3) + height <= arrangement.slots
  }

  stacks_fit(blocks, arrangement)
  each_stack_is_held(blocks, arrangement)
  spec spots = arrangement.spots
  if spots.find_where(spot => spot.shape.width == width and spot.shape.height == height)
      is some(at) {
    spec part = if width == 2 { max(spots[at].part, 1) } else { spots[at].part }
    load_holds_spot(spots, at, part)
    load_fits(arrangement, part)
  }
}
