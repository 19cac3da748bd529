import ./helpers { SmallHeight, blocks_of }
import ./slow_brute_force

test "each reason is given where it's the strongest" {
  expect blocks_of([]).lower_bound() == Bound { slots: 0, reason: :parts }
  expect blocks_of([(4, 1), (1, 1)]).lower_bound() == Bound { slots: 2, reason: :parts }
  expect blocks_of([(4, 1), (1, 5)]).lower_bound() == Bound { slots: 6, reason: :tall }
  expect blocks_of([(3, 2), (3, 1), (2, 1)]).lower_bound() == Bound { slots: 4, reason: :wide }
}

test "the bound never rules out an arrangement that exists" (drawn: List<(Width, SmallHeight)>) {
  sizes = drawn.first_items(6).map(((width, height)) => (Int(width), Int(height)))
  expect blocks_of(sizes).lower_bound().slots <= slow_brute_force.fewest_slots(sizes)
}
