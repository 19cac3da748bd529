import ./helpers { blocks_of }

test "the kinds go from the widest and tallest, and a shape with no blocks has none" {
  var blocks = blocks_of([(1, 5), (2, 1), (2, 3), (2, 1), (3, 1)])
  blocks.remove(Shape { width: 3, height: 1 }, 1)
  expect Kinds.of(blocks).kinds.map(kind => (kind.shape.width, kind.shape.height, kind.left))
    == [(2, 3, 1), (2, 1, 2), (1, 5, 1)]
}

test "there are codes just while the number of choices fits in an Int" {
  count = each(62, 63)
  Kinds { kinds, has_codes } = Kinds.of(blocks_of(List.filled_by(count, i => (2, i + 1))))
  expect has_codes == (count == 62)
  expect kinds.sum(kind => kind.left * kind.weight) == if has_codes { (1 << 62) - 1 } else { 0 }
}
