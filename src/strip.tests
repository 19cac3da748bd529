import random
import ./helpers { SmallHeight, blocks_of, is_arrangement_of }
import ./slow_brute_force
import ./slow_sweep
import ./value { Width }

fn best_of(sizes: [(Int, Int)], steps: Size) -> Best {
  var left = steps
  best = shortest(blocks_of(sizes), edit left)
  expect is_arrangement_of(best.arrangement.spots, sizes, best.arrangement.slots)
  best
}

test "it finds the fewest slots, and knows it" (drawn: List<(Width, SmallHeight)>) {
  sizes = drawn.first_items(6).map(((w, h)) => (Int(w), Int(h)))
  best = best_of(sizes, 100_000)
  expect best.arrangement.slots == slow_brute_force.fewest_slots(sizes)
  expect best.bound.slots == best.arrangement.slots
}

test "with few steps, the bound is still true" (drawn: List<(Width, SmallHeight)>, steps: u8) {
  sizes = drawn.first_items(6).map(((w, h)) => (Int(w), Int(h)))
  expect best_of(sizes, Int(steps) % 8).bound.slots <= slow_brute_force.fewest_slots(sizes)
}

// A bound that the search reaches rests on its shortcuts, which few small sets of blocks try.
test "it finds the fewest slots for up to a dozen blocks" {
  set_time_limit(120s)
  var rng = random.new(1), searched = 0
  for _ in 0..600 {
    shapes = List.filled_by(3 + rng.below(4), _ => (1 + rng.below(3), 1 + rng.below(6)))
    sizes = List.filled_by(6 + rng.below(7), _ => shapes[rng.below(shapes.size)])
    fewest = slow_sweep.fewest_slots(sizes)
    best = best_of(sizes, 1_000_000)
    expect best.arrangement.slots == fewest and best.bound.slots == fewest
    expect best_of(sizes, rng.below(50)).bound.slots <= fewest
    if best.bound.reason == :tried { searched += 1 }
  }

  expect searched >= 100
}

test "it finds the fewest slots for low blocks of many shapes, which have to interlock" {
  set_time_limit(120s)
  var rng = random.new(2)
  for _ in 0..5000 {
    sizes = List.filled_by(7 + rng.below(3), _ => (1 + rng.below(3), 1 + rng.below(4)))
    expect best_of(sizes, 1_000_000).bound.slots == slow_sweep.fewest_slots(sizes)
  }
}

// Suggested splits are trimmed with part of the steps, and then have to fit with all of them.
test "more steps never give a longer arrangement" (seed: u64) {
  var rng = random.new(seed)
  sizes = List.filled_by(5 + rng.below(12), _ => (1 + rng.below(3), 1 + rng.below(6)))
  slots = [0, 1, 2, 3, 5, 10, 30, 100, 1000].map(steps => best_of(sizes, steps).arrangement.slots)
  expect slots.reversed().is_sorted()
}

test "single parts fill the gaps before they take a new slot" {
  sizes = [(4, 1), (3, 2), (1, 1), (1, 1), (1, 1)]
  expect best_of(sizes[..4], 0).arrangement.slots == 3
  expect best_of(sizes, 0).arrangement.slots == 4
}

test "the search can show that more slots are needed than any count suggests" {
  expect best_of([(2, 2), (2, 2), (2, 2)], 100).bound == Bound { slots: 4, reason: :tried }
}

test "a longer search improves on the first try" {
  sizes = [(2, 3), (2, 3), (2, 2), (2, 2), (2, 2)]
  expect best_of(sizes, 0).arrangement.slots == 7 and best_of(sizes, 0).bound.slots == 6
  expect best_of(sizes, 100).arrangement.slots == 6
}
