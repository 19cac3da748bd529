import ./helpers { earlier_of, varyings_of }

// The slot, part, width and height of each piece, if `a` may lie where these lines put it.
fn pieces(lines: Str, declared: Str) -> List<(Int, Int, Int, Int)>? {
  placements = try placements_at(earlier_of(lines).places[0], varyings_of("a {declared}")[0])
  placements.map(
    each => (Int(each.slot), Int(each.part), Int(each.piece.rows.size), each.piece.height())
  )
}

test "a place is given up if the maps show a change" {
  expect pieces("a slot[3].yz", "vec2") == [(3, 1, 2, 1)]
  expect pieces("a slot[3].yz", each("vec2 flat", "vec3", "float", "mat2", "vec2[1]")) is none

  two = "a[0] slot[0].xy; a[1] slot[1].xy"
  expect pieces(two, each("vec2", "vec2[1]", "vec2[3]", "mat3x2", "mat2[1]")) is none
  expect pieces("a[i] slot[0+i].xy", each("vec2", "mat2", "mat2[1] indexed")) is none
}

test "a change that the maps don't show gives up nothing, unless it breaks a rule" {
  expect pieces("a slot[0].xy flat", each("ivec2", "vec2 flat")) == [(0, 0, 2, 1)]
  expect pieces("a[0] slot[0].xy; a[1] slot[1].xy", "mat2") == [(0, 0, 2, 2)]

  apart = "a[0] slot[0].xy; a[1] slot[0].zw"
  expect pieces(apart, each("vec2[2]", "mat2 split")) == [(0, 0, 2, 1), (0, 2, 2, 1)]
  expect pieces(apart, "mat2") is none
}

test "a split value stays split, if that's still permitted" {
  lines = "a[0] slot[0].xy; a[1].x slot[0].w; a[1].y slot[0].z"
  expect pieces(lines, "mat2 split") == [(0, 0, 2, 1), (0, 3, 1, 1), (0, 2, 1, 1)]
  expect pieces(lines, "mat2") is none
}

test "pieces that happen to lie together keep their lines, and need no permission" {
  vector = "a.x slot[0].z; a.y slot[0].w"
  expect pieces(vector, "vec2 split") == [(0, 2, 1, 1), (0, 3, 1, 1)]
  expect pieces(vector, "vec2") == [(0, 2, 2, 1)]

  matrices = "a[i][0] slot[0+i].xy; a[i][1] slot[1+i].xy"
  expect pieces(matrices, "mat2[1] indexed split") == [(0, 0, 2, 1), (1, 0, 2, 1)]
  expect pieces(matrices, "mat2[1] indexed") == [(0, 0, 2, 2)]
}

test "an array that's now indexed has to lie back to back" {
  expect pieces("a[0] slot[4].w; a[1] slot[5].w", "float[2] indexed") == [(4, 3, 1, 2)]
  expect pieces("a[0] slot[4].w", "float[1] indexed") == [(4, 3, 1, 1)]

  second = each("slot[6].w", "slot[5].z", "slot[3].w", "slot[4].z")
  expect pieces("a[0] slot[4].w; a[1] {second}", "float[2] indexed split") is none
  expect pieces("a[0] slot[4].w; a[1] slot[5].w; a[2] slot[7].w", "float[3] indexed") is none
}

test "an array of matrices that's now indexed is whole, or else split lengthwise" {
  whole = "a[0][0] slot[0].xy; a[0][1] slot[1].xy; a[1][0] slot[2].xy; a[1][1] slot[3].xy"
  expect pieces(whole, "mat2[2] indexed") == [(0, 0, 2, 4)]

  lengthwise = "a[0][0] slot[0].xy; a[0][1] slot[0].zw; a[1][0] slot[1].xy; a[1][1] slot[1].zw"
  expect pieces(lengthwise, "mat2[2] indexed split") == [(0, 0, 2, 2), (0, 2, 2, 2)]
  expect pieces(lengthwise, "mat2[2] indexed") is none

  neither = "a[0][0] slot[0].xy; a[0][1] slot[0].zw; a[1][0] slot[2].xy; a[1][1] slot[2].zw"
  expect pieces(neither, "mat2[2] indexed split") is none
}

test "an array that was indexed has today's length, however long that is" {
  lines = "a[i][0] slot[1+2*i].xy; a[i][1] slot[2+2*i].xy"
  length = each(1, 5, 2_147_483_647)
  expect pieces(lines, "mat2[{length}] {each("", "indexed")}") == [(1, 0, 2, 2 * length)]
}
