import ./piece { Span }

fn varying(type_word: Str, blend: Blend = :smooth) -> Varying {
  value_type = ValueType.parse(type_word) else panic("the tests' types are valid")
  Varying { names: ["x"], value_type, blend, is_indexed: false, may_split: false }
}

fn whole_at(varying: Varying, slot: Size, part: Size) -> Placement {
  Placement { piece: Piece.whole(varying.value_type), slot, part }
}

fn accepts(varyings: [Varying], placements: [List<Placement>], reserved: Size = 0) -> Bool {
  Layout.checked(copy varyings, copy placements, reserved, 4) is not none
}

test "a value has to lie inside the grid" {
  matrix = varying("mat2x3")
  (slot, part) = (each(0..5), each(0..5))
  expect accepts([matrix], [[whole_at(matrix, slot, part)]]) == (slot <= 2 and part <= 1)
}

test "a value may not lie in a reserved slot, and those have to be inside the grid too" {
  matrix = varying("mat2x3")
  (slot, reserved) = (each(0..5), each(0..6))
  expect accepts([matrix], [[whole_at(matrix, slot, 0)]], reserved) == (reserved <= slot <= 2)
  expect accepts([], [], reserved) == (reserved <= 4)
}

test "values may share a slot if they're blended alike, but never a part" {
  (blend, slot, part) = (each(Blend.smooth, Blend.smooth_centroid), each(0..4), each(0..3))
  (matrix, vector) = (varying("mat2"), varying("vec2", blend))
  reserved = min(each(0, 1), slot)
  expect accepts(
    [matrix, vector],
    [[whole_at(matrix, 1, 0)], [whole_at(vector, slot, part)]],
    reserved,
  ) == (slot is 0 | 3 or (part == 2 and blend == :smooth))
}

// Places a range of a vector's rows at the start of a slot.
fn rows_at(start: Int, end: Int, slot: Size) -> Placement {
  one = Span { start: 0, size: 1 }
  Placement {
    piece: Piece { elements: one, columns: one, rows: Span { start, size: end - start } },
    slot,
    part: 0,
  }
}

test "a split needs permission, and has to place each component just once" {
  vector = Varying { ..varying("vec3"), may_split: true }
  expect accepts([vector], [[rows_at(0, 2, 0), rows_at(2, 3, 1)]])
  expect not accepts([varying("vec3")], [[rows_at(0, 2, 0), rows_at(2, 3, 1)]])
  expect not accepts([vector], [[rows_at(0, 2, 0)]])
  expect not accepts([vector], [[rows_at(0, 2, 0), rows_at(1, 3, 1)]])
  expect not accepts([vector], [[rows_at(0, 4, 0)]])
  expect not accepts([vector], [[]]) and not accepts([vector], [])
}

test "only an array that isn't indexed may have its elements apart" {
  array = Varying { ..varying("float[2]"), may_split: each(false, true) }
  first = rows_at(0, 1, 0)
  second = Placement {
    ..first,
    piece: Piece { ..first.piece, elements: Span { start: 1, size: 1 } },
    slot: 3,
  }

  expect accepts([array], [[first, second]])

  indexed = Varying { ..array, is_indexed: true }
  expect not accepts([indexed], [[first, second]])
  expect accepts([indexed], [[whole_at(indexed, 2, 3)]])
}

test "an array that isn't indexed needs a piece for each element, or its map would lose some" {
  array = varying("float[2]")
  expect not accepts([array], [[whole_at(array, 0, 0)]])
}
