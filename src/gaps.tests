import random
import ./slow_around_kept { Block, Grid }
import ./strip { Best }
import ./slow_sweep

fn shape_of(block: Block) -> Shape {
  Shape { width: block.0, height: block.1, blend: Blend.all[block.2] }
}

fn block_of(shape: Shape) -> Block { (Int(shape.width), Int(shape.height), Int(shape.blend)) }

data Puzzle { grid: Grid, kept: List<Spot>, blocks: List<Block> }

fn Puzzle.keep(edit self, block: Block, slot: Int, part: Int) {
  slow_around_kept.put(edit @grid, block, slot, part)
  @kept.push(Spot { shape: shape_of(block), slot, part })
}

fn draw_block(edit rng: random.Rng, tallest: Int, modes: Int) -> Block {
  ([1, 1, 2, 2, 3, 4][rng.below(6)], 1 + rng.below(1 + rng.below(tallest)), rng.below(modes))
}

// Drops blocks into the first slots wherever they fit, and draws `count` more to go around them.
fn draw(edit rng: random.Rng, slots: Int, count: Int, tallest: Int) -> Puzzle {
  modes = 1 + rng.below(3)
  var puzzle = Puzzle {
    grid: Grid(),
    kept: [],
    blocks: List.filled_by(count, _ => draw_block(edit rng, tallest, modes)),
  }

  for _ in 0..rng.below(3 * slots) {
    (block, slot, part) = (draw_block(edit rng, 2, modes), rng.below(slots), rng.below(4))
    if slow_around_kept.has_room(puzzle.grid, block, slot, part) { puzzle.keep(block, slot, part) }
  }

  puzzle
}

// It also checks that the arrangement has just these blocks, and keeps the rules.
fn Puzzle.best(self, steps: Size) -> Best {
  var blocks = Blocks.new(), left = steps, grid = copy @grid
  for block in @blocks { blocks.add(shape_of(block), 1) }
  best = strip.shortest(blocks, edit left, Floor.new(@kept))
  for spot in best.arrangement.spots {
    expect slow_around_kept.has_room(grid, block_of(spot.shape), spot.slot, spot.part)
    slow_around_kept.put(edit grid, block_of(spot.shape), spot.slot, spot.part)
  }

  expect best.arrangement.spots.map(spot => block_of(spot.shape)).sorted() == @blocks.sorted()
  expect best.arrangement.slots == slow_around_kept.end_of(grid)
  best
}

test "it finds the fewest slots around the kept blocks, and knows it" {
  set_time_limit(120s)
  var rng = random.new(1)
  for _ in 0..10_000 {
    puzzle = draw(edit rng, 1 + rng.below(8), rng.below(7), 4)
    fewest = slow_around_kept.fewest_slots(puzzle.grid, puzzle.blocks)
    best = puzzle.best(1_000_000)
    expect best.arrangement.slots == fewest and best.bound.slots == fewest
    expect puzzle.best(rng.below(10)).bound.slots <= fewest
  }
}

test "with nothing kept, it agrees with the second plain search on up to a dozen blocks" {
  set_time_limit(120s)
  var rng = random.new(2)
  for _ in 0..1000 {
    modes = 1 + rng.below(2)
    drawn =
      List.filled_by(6 + rng.below(7), _ => (1 + rng.below(3), 1 + rng.below(5), rng.below(modes)))
    fewest = drawn
      .group_by(block => block.2)
      .map((_, alike) => slow_sweep.fewest_slots(alike.map(block => (block.0, block.1))))
      .sum()
    best = Puzzle { grid: Grid(), kept: [], blocks: drawn }.best(1_000_000)
    expect best.arrangement.slots == fewest and best.bound.slots == fewest
  }
}

test "blocks that were taken out of a crowded grid are fitted back into it" {
  set_time_limit(120s)
  var rng = random.new(3)
  for _ in 0..500 {
    var full = Grid(), puzzle = Puzzle { grid: Grid(), kept: [], blocks: [] }
    for _ in 0..200 {
      (block, slot, part) = (draw_block(edit rng, 5, 3), rng.below(16), rng.below(4))
      if slot + block.1 > 16 or not slow_around_kept.has_room(full, block, slot, part) { continue }
      slow_around_kept.put(edit full, block, slot, part)
      if rng.below(3) > 0 { puzzle.blocks.push(block) } else { puzzle.keep(block, slot, part) }
    }

    expect puzzle.best(1_000_000).arrangement.slots <= slow_around_kept.end_of(full)
  }
}

test "with room to stack every block, the first try succeeds" (seed: u64) {
  var rng = random.new(seed)
  _ = draw(edit rng, 1 + rng.below(40), rng.below(60), 9).best(0)
}

test "there can be too many kinds to remember dead ends" {
  var blocks = Blocks.new(), steps: Size = 1_000_000
  for height in 1..=80 { blocks.add(Shape { width: 2, height }, 1) }
  floor = Floor.new([Spot { shape: shape_of((4, 1, 0)), slot: 0, part: 0 }])
  expect Search.new(floor, blocks, 1621).dead_ends is none
  expect arrange(floor, blocks, 1621, edit steps) is :found(_)
}
