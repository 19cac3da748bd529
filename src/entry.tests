fn parsed(line: Str) -> Entry? { Entry.parse(line.words().list()) }

test "a line gives its subscripts, its row and its place" {
  expect parsed("m[12][3].y slot[40].w flat") == Entry {
    name: "m",
    subscripts: [12, 3],
    row: 1,
    first: Cell { slot: 40, part: 3 },
    width: 1,
    stride: none,
    blend: :flat,
  }

  expect parsed("bones[i][1] slot[1+2*i].yzw smooth-sample") == Entry {
    name: "bones",
    subscripts: [1],
    row: none,
    first: Cell { slot: 1, part: 1 },
    width: 3,
    stride: 2,
    blend: :smooth_sample,
  }
}

test "a value that no run would print is refused" {
  value = each(
    "1a",
    "é",
    "[0]",
    ".x",
    "a.",
    "a.q",
    "a.x.x",
    "a[]",
    "a[0",
    "a[01]",
    "a[-1]",
    "a[0]b",
    "a[i]",
    "a[2147483647]",
    "a[0][4].x",
    "a[0][0]",
    "a[0][0][0].x",
  )
  expect parsed("{value} slot[0].x smooth") is none
}

test "a place that no run would print is refused" {
  place = each(
    "slot[0]",
    "slot[0].",
    "slot[].x",
    "slot[00].x",
    "slot[-1].x",
    "slot[2147483647].x",
    "[0].x",
    "slot[99999999999999999999].x",
    "slot[0].xz",
    "slot[0].yx",
    "slot[0].xyzwx",
    "slot[0+i].x",
  )
  expect parsed("a {place} smooth") is none
}

test "the words of a line have to suit each other" {
  line = each(
    "a slot[0].x",
    "a slot[0].x wavy",
    "a slot[0].x smooth # note",
    "a.x slot[0].xy smooth",
    "a.xy slot[0].xy smooth",
    "a[0] slot[0+i].x smooth",
    "a[0][i] slot[0+i].xy smooth",
    "a[i] slot[0+1*i].x smooth",
    "a[i][0] slot[0+5*i].xy smooth",
    "a[i][0] slot[0+i].x smooth",
  )
  expect parsed(line) is none
}
