import random
import ./blocks { Shape }
import ./helpers { SmallHeight, blocks_of, is_arrangement_of }
import ./slow_brute_force
import ./value { Width }

fn outcome_of(sizes: [(Int, Int)], slots: Size, steps: Size = 1_000_000) -> Outcome<List<Spot>> {
  var left = steps
  arrange(blocks_of(sizes), slots, edit left)
}

fn is_arranged(sizes: [(Int, Int)], slots: Size, steps: Size = 1_000_000) -> Bool {
  outcome_of(sizes, slots, steps) is :found(spots) and is_arrangement_of(spots, sizes, slots)
}

fn agrees_with_plain(sizes: [(Int, Int)]) -> Bool {
  slots = slow_brute_force.fewest_slots(sizes)
  is_arranged(sizes, slots) and (slots == 0 or outcome_of(sizes, slots - 1) is :impossible)
}

test "it agrees with the plain version" (drawn: List<(Width, SmallHeight)>) {
  expect agrees_with_plain(drawn.first_items(6).map(((w, h)) => (Int(w), Int(h))))
}

// Tries every way of adding up to `more` blocks, each with a number from `first` to 11.
fn try_all(edit sizes: List<(Int, Int)>, first: Int, more: Int) {
  expect agrees_with_plain(sizes)
  if more == 0 { return }
  for number in first..12 {
    sizes.push((number / 4 + 1, number % 4 + 1))
    try_all(edit sizes, number, more - 1)
    _ = sizes.pop()
  }
}

test "it agrees with the plain version on all sets of up to five small blocks" {
  set_time_limit(120s)
  var sizes = List<(Int, Int)>()
  try_all(edit sizes, 0, 5)
}

// Drops random blocks into a grid wherever they fit, which leaves it nearly full, with some holes.
fn scattered_blocks(seed: u64, slots: Int) -> List<(Int, Int)> {
  var rng = random.new(seed), rectangles = List<(Int, Int, Int, Int)>()
  for _ in 0..300 {
    rectangles.push((1 + rng.below(3), 2 + rng.below(6), rng.below(slots), rng.below(4)))
    if not slow_brute_force.lie_apart(rectangles, slots) { _ = rectangles.pop() }
  }

  rectangles.map(each => (each.0, each.1))
}

test "blocks that were taken out of a grid are fitted back into it" {
  set_time_limit(120s)
  for seed in 0..200 { expect is_arranged(scattered_blocks(u64(seed), 20), 20) }
}

test "a pinwheel is found, though no straight cut divides it" {
  expect is_arranged([(3, 2), (1, 5), (3, 4), (1, 7), (2, 3)], 9)
}

test "a block may have to leave a gap to its left" {
  expect agrees_with_plain([(1, 3), (1, 3), (2, 1), (2, 2), (2, 3), (3, 1), (3, 2)])
}

// No drawn set of blocks has shown a slip in the next two shortcuts, so they're tried directly.
test "a gap is only ruled out if another block would fit in it" {
  (sizes, is_tried) = each(
    ([(2, 3), (1, 4)], true),  // The other block is higher than the gap.
    ([(1, 3), (2, 3)], true),  // It's wider than the gap.
    ([(1, 3), (1, 3)], false),
    ([(2, 3), (1, 3)], false),
  )
  search = Search.new(blocks_of(sizes))
  (width, height) = sizes[0]

  var tried: Move? = none, leaves_gap = false
  while search.next_move([9; 4], tried) is some(move) {
    if move.block is some(kind) and search.kinds[kind].shape == Shape { width, height } {
      if move.part == 1 {
        leaves_gap = true
        expect move.after[0] == 9 - height
      }
    }

    tried = move
  }

  expect leaves_gap == is_tried
}

test "each choice of the blocks that are left has a code of its own" {
  var codes = Set<Int>()
  for choice in 0..4 * 3 * 2 {
    var search = Search.new(blocks_of([(3, 1), (3, 1), (3, 1), (2, 2), (2, 2), (1, 5)]))
    for kind, placed in [choice % 4, choice / 4 % 3, choice / 12] { search.count(kind, -placed) }
    codes.add(search.code)
  }

  expect codes.size == 24
}

test "with room to stack every block, the first try succeeds" (drawn: List<(Width, SmallHeight)>) {
  sizes = drawn.map(((w, h)) => (Int(w), Int(h)))
  expect is_arranged(sizes, sizes.sum(size => size.1), steps: 0)
}

test "running out of steps isn't taken for a shortage" {
  sizes = [(2, 3), (2, 3), (2, 2), (2, 2), (2, 2)]
  expect outcome_of(sizes, 6, steps: 0) is :gave_up
  expect is_arranged(sizes, 6)
}

test "there can be too many kinds to remember dead ends" {
  sizes = List.filled_by(80, i => (2, i + 1))
  expect Search.new(blocks_of(sizes)).dead_ends is none
  expect is_arranged(sizes, 1620)
}
