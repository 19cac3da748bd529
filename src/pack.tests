import ./helpers { earlier_of, varyings_of }

fn packed(outputs: Str, slots: Size = 16, steps: Size = 100_000) -> Packing {
  pack(varyings_of(outputs), Limits { slots, steps })
}

fn slots_for(outputs: Str) -> Size {
  packing = packed(outputs)
  expect packing.least == packing.layout.slots
  packing.layout.slots
}

test "values share a slot only if they're blended alike" {
  expect slots_for("a vec3; b float") == 1
  expect slots_for("a vec3 flat; b int") == 1
  expect slots_for("a vec3; b float {each("flat", "smooth-centroid", "noperspective")}") == 2
}

test "a matrix keeps its columns together, and leaves room beside them" {
  expect slots_for("a mat3; b float; c float; d float") == 3
  expect slots_for("a mat2; b mat2; c mat2") == 4
}

test "an array's elements only have to be spaced equally if it's indexed" {
  expect slots_for("a float[8]") == 2
  expect slots_for("a float[8] indexed") == 8
  expect slots_for("a float[8] indexed; b mat2x3[4] indexed") == 8
}

test "an indexed array's elements lie back to back, even where gaps would save a slot" {
  arrays = "f float[5] indexed; g float[5] indexed; h float[3] indexed; j float[2] indexed"
  expect slots_for("a mat2x3; b vec3; c mat2; d vec2; e vec2; {arrays}") == 9
}

test "values that just fit are packed, and one more part is a shortage" {
  expect packed("a mat4[4]").layout.slots == 16
  expect packed("a mat4[4]; b float") fails Shortage { found: none, .. }
  expect packed("a mat2[3]", slots: 3) fails Shortage { found: some(4), .. }
}

test "the longest array is a shortage, and isn't listed element by element" {
  expect packed("a mat4[2147483647] {each("", "indexed")}") fails Shortage { found: none, .. }
}

test "millions of the longest arrays are a shortage too" {
  longest = Varying { ..varyings_of("a mat4[2147483647] split")[0], names: [] }
  expect pack(List.filled(2_100_000, longest), Limits { slots: 16, steps: 0 }) fails Shortage {
    found: none,
    ..,
  }
}

test "counting is exact for more of the longest arrays than memory could hold" {
  varying = varyings_of("a mat4[2147483647] {each("", "indexed")} {each("", "split")}")[0]
  (batches, per_batch) = (4, 1 << 25)
  var blocks = Blocks.new()
  for _ in 0..batches {
    count = per_batch * piece_count(varying)
    split.add_finest(edit blocks, first_item(varying, 0), count)
  }

  need = Need { blend: :smooth, members: [], bound: blocks.lower_bound() }
  expect least_slots([need], Limits { slots: 16, steps: 0 })
    == batches * per_batch * 4 * 2_147_483_647
}

test "no values need no slots" {
  expect pack([], Limits { slots: 0, steps: 0 }).layout.slots == 0
}

// The number of pieces that each value ends up in.
fn piece_counts(outputs: Str) -> List<Int> {
  packed(outputs).layout.placements.map(each => each.size)
}

test "a value is split only if that's permitted" {
  expect slots_for("a vec3[3]; b vec3") == 4
  expect slots_for("a vec3[3]; b vec3 split") == 3
  expect piece_counts("a vec3[3]; b vec3 split") == [3, 3]
}

test "a permitted split that saves no slot isn't made" {
  expect piece_counts("a vec3 split; b vec3 split; c mat4 split") == [1, 1, 1]
}

test "nothing is split if a search that's cut short only ties with the whole values" {
  outputs =
    "a vec2 split; b vec4[3] indexed split; c vec2[1] indexed; d mat2[1]; e float[4] indexed"
  layout = packed(outputs, steps: 1).layout
  expect layout.slots == 7 and layout.placements.all(pieces => pieces.size == 1)
}

test "no more is split than the saving needs" {
  expect piece_counts("a vec3 split; b vec3 split; c vec3 split; d vec3 split") == [1, 1, 1, 3]
  expect piece_counts("a vec3[8] split") == [6 + 2 * 3]
}

test "of values that are equally large, the earlier names stay whole, whatever their shapes" {
  expect piece_counts("a vec4 split; b mat2 split; c vec4 split") == [1, 1, 4]
}

test "a split matrix keeps whole columns where it can" {
  expect slots_for("a mat4x2 split") == 2 and piece_counts("a mat4x2 split") == [4]
}

test "an indexed array is split lengthwise" {
  outputs = "a mat2[3] indexed split"
  expect slots_for(outputs) == 3
  expect packed(outputs).layout.placements[0].map(each => each.piece.elements.size) == [3, 3]
  expect slots_for("a float[8] indexed split") == 8
}

fn packed_around(lines: Str, outputs: Str, slots: Size = 16, reserved: Size = 0) -> Packing {
  pack(varyings_of(outputs), Limits { slots, steps: 100_000, reserved }, earlier_of(lines))
}

// The slot and part of each piece, for each value.
fn corners(lines: Str, outputs: Str, reserved: Size = 0) -> List<List<(Int, Int)>> {
  packing = packed_around(lines, outputs, reserved: reserved)
  expect packing.least == packing.layout.slots
  packing.layout.placements.map(pieces => pieces.map(each => (Int(each.slot), Int(each.part))))
}

test "other values take free parts of their own blending mode, or empty slots" {
  expect corners("a slot[1].xyz", "a vec3; b float; c int") == [[(1, 0)], [(1, 3)], [(0, 0)]]
  expect corners("a slot[0].x flat; c slot[2].x flat", "a int; b float; c int")
    == [[(0, 0)], [(1, 0)], [(2, 0)]]
}

test "slots are counted up to the last one in use" {
  expect packed_around("a slot[9].x", "a float").layout.slots == 10
  expect packed_around("a slot[9].x", "a float", slots: 9) fails Shortage { found: none, .. }
}

test "another value is only split if that saves a slot" {
  lines = "a slot[0].xyz; b slot[1].xyz"
  expect corners(lines, "a vec3; b vec3; c vec2 split")[2] == [(0, 3), (1, 3)]
  expect corners(lines, "a vec3; b vec3; c vec2 split; d vec2")[2].size == 1
  expect corners("a slot[0].xyz; b slot[2].xyz", "a vec3; b vec3; c vec2 split")[2] == [(1, 0)]
}

test "a kept value never moves to make room" {
  expect packed_around(
    "a slot[0].y; b slot[1].z",
    "a float; b float; c vec3",
    slots: 2,
  ) fails Shortage { found: some(3), least: 3, .. }
}

test "an array that's no longer indexed stays, with a piece for each element" {
  lines = "a[i][0] slot[1+2*i].zw; a[i][1] slot[2+2*i].zw"
  expect corners(lines, "a mat2[3]") == [[(1, 2), (3, 2), (5, 2)]]
  expect corners("a[i].x slot[0+i].w; a[i].y slot[0+i].x", "a vec2[2] split")
    == [[(0, 3), (0, 0), (1, 3), (1, 0)]]
}

test "a kept value far past the grid is a shortage, and takes no memory" {
  (lines, outputs) =
    each(("a slot[2147483646].x", "a float"), ("a[i] slot[0+i].x", "a float[2147483647]"))
  expect packed_around(lines, outputs, slots: 1 << 30) fails Shortage { least: 2_147_483_647, .. }
}

test "values start after the reserved slots, which count as used" {
  limits = Limits { slots: 5, steps: 0, reserved: 3 }
  layout = pack(varyings_of("a vec4; b int"), limits).layout
  expect layout.slots == 5 and layout.placements.map(pieces => pieces[0].slot) == [3, 4]
  expect pack([], limits).layout.slots == 3
  expect pack(varyings_of("a mat3"), limits) fails Shortage { found: none, .. }
}

test "kept values have the same slot numbers beside reserved slots, and the others go between" {
  (lines, outputs) = ("a slot[0].x; b slot[3].xyzw", "a float; b vec4")
  expect corners(lines, outputs, 2) == [[(2, 0)], [(3, 0)]]
  expect corners(lines, outputs, 3) == [[(4, 0)], [(3, 0)]]
  expect corners(lines, outputs, 4) == [[(5, 0)], [(4, 0)]]
  expect packed_around(lines, outputs, slots: 4, reserved: 3) fails Shortage { .. }
}
