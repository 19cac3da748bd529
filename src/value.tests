test "a matrix is spelled with its columns first" {
  expect ValueType.parse("mat2x4[3]")
    == ValueType { scalar: :float, columns: 2, rows: 4, length: 3 }
  expect ValueType.parse("mat3x3") == ValueType.parse("mat3")
  expect ValueType.parse("uvec2") == ValueType { scalar: :uint, columns: 1, rows: 2, length: none }
}

test "a type is written as it was read" {
  element = each("float", "int", "uint", "vec2", "ivec3", "uvec4", "mat2", "mat4", "mat4x3")
  word = "{element}{each("", "[1]", "[2147483647]")}"
  expect ValueType.parse(word)?.spelling() == word
}

// Tries every way of adding up to `more` characters to a length.
fn check_lengths(start: Str, more: Int) {
  word = "vec2[{start}]"
  if ValueType.parse(word) is some(parsed) { expect parsed.spelling() == word }
  if more == 0 { return }
  for next in "0189x+-_.eu".chars { check_lengths("{start}{next}", more - 1) }
}

test "a length is only accepted as it would be written, so no other number can be meant" {
  check_lengths("", 4)
}

test "other spellings are refused" {
  expect ValueType.parse(each("", "vec", "vec1", "vec5", "mat2x", "mat2x5", "imat2")) is none
  expect ValueType.parse("vec2{each("[", "[]", "[0]", "[-1]", "[2][2]", "[2147483648]")}") is none
}

test "a length with a leading zero is refused, since it's octal in GLSL" {
  expect ValueType.parse("float[010]") is none
}

test "each blending mode has a word of its own" {
  blend = each(Blend.all)
  expect Blend.parse(blend.word) == blend
}
