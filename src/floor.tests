import ./blocks { Shape }

fn spot(slot: Int, part: Int, width: Int, height: Int, blend: Blend) -> Spot {
  Spot { shape: Shape { width, height, blend }, slot, part }
}

// Slots 0, 2 and 5 are empty, and slots 3 and 4 are full.
fn sample() -> Floor {
  Floor.new([spot(1, 0, 2, 1, :smooth), spot(3, 0, 4, 2, :flat), spot(6, 3, 1, 1, :flat)])
}

expect [0b0000, 0b0001, 0b0010, 0b1001, 0b0101, 0b1111].map(taken => widest_gap(u8(taken)))
  == [4, 3, 2, 2, 1, 0]

test "a block ends before a part that's taken, or a slot with another blending mode" {
  floor = sample()
  expect floor.ceiling(0, 1, 2, :smooth) == 1
  expect floor.ceiling(0, 2, 2, :smooth) == 3
  expect floor.ceiling(0, 2, 2, :flat) == 1
  expect floor.ceiling(5, 0, 3, :smooth) == 6
  expect floor.ceiling(5, 0, 3, :flat) == far
  expect floor.ceiling(each(7, 100), 0, 4, :smooth) == far
}

test "full slots are skipped, and empty ones are counted" {
  floor = sample()
  expect [2, 3, 4, 6, 7, 9].map(slot => floor.next_not_full(slot)) == [2, 5, 5, 6, 7, 9]
  expect [0, 1, 3, 6, 8, 10].map(slot => floor.empty_count(slot, 10)) == [6, 5, 4, 3, 2, 0]
}
