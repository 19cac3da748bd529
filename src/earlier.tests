// The lines are separated by semicolons, to keep the tests short.
fn parsed(lines: Str) -> Earlier {
  parse(Source { name: "old", text: lines.replace(";", "\n") })
}

fn mistake_in(lines: Str) -> Text {
  _ = parsed(lines) catch mistake { return mistake.text() }
  "none"
}

// The producer's lines begin at line 2.
fn mistake_in_producer(lines: Str) -> Text { mistake_in("producer p; {lines}; consumer c") }

const maps = """
  producer p
    a        slot[0].xy      smooth
    b        slot[0].xy      smooth
    m[i][0]  slot[1+2*i].xy  flat
    m[i][1]  slot[2+2*i].xy  flat
    w[0].x   slot[0].w       smooth
    w[0].y   slot[0].z       smooth
    w[1]     slot[9].yz      smooth

  consumer c
    b        slot[0].xy      smooth

  consumer d

  """

test "each value's place is read, and each stage's names" {
  earlier = parsed(maps)
  expect earlier.place_of == Map.of_pairs([("a", 0), ("b", 0), ("m", 1), ("w", 2)])
  expect earlier.places.map(each => (each.blend, each.counts, each.rows, each.stride))
    == [(:smooth, [], 2, none), (:flat, [2], 2, 2), (:smooth, [2], 2, none)]
  expect earlier.places[2].cells.map(cell => (cell.slot, cell.part))
    == [(0, 3), (0, 2), (9, 1), (9, 2)]

  expect earlier.producer == "p"
  expect earlier.values_of.map((stage, names) => "{stage}: {names.keys().join(" ")}")
    == ["p: a b m w", "c: b", "d: "]
}

test "other lines above the first map, the padding and the line endings don't matter" {
  above = each("", "\u{feff}", "Used 9.\nRebuild p.\n\n", "é\n  x slot[0].x flat\nproducer of it\n")
  padded = maps.replace("  ", each(" ", "\t", "     ")).replace("\n", each("\n", " \r\n", "\r"))
  expect parsed(above + padded) == parsed(maps)
}

test "the Reserved line is read as a run prints it, and the largest of several counts" {
  (above, count) = each(
    ("Reserved 1 slot.", 1),
    ("Used 9.;\u{feff}\tReserved  1,200 slots. ;Split a.", 1200),
    ("Reserved 2,147,483,647 slots.", 2_147_483_647),
    ("Reserved 2 slots.;Reserved 5 slots.;Reserved 3 slots.", 5),
  )
  expect parsed("{above};{maps}").reserved == count

  unprinted = each("0 slots.", "1 slots.", "02 slots.", "1200 slots.", "2 slots", "2 slots. Or 3.")
  expect parsed("Reserved {unprinted};{maps}").reserved == 0
  expect mistake_in("producer p; Reserved 2 slots.; consumer c")
    == "old:2: no run would print this line in a map"
}

test "a value may be called producer" {
  expect parsed("producer p; producer slot[0].x flat; consumer c").place_of.has("producer")
}

test "there have to be a producer's map, and then a consumer's" {
  expect mistake_in(each("", "Used 1 of 16 slots.")) == "old: there's no producer's map"
  expect mistake_in("producer p; a slot[0].x flat") == "old: there's no consumer's map"

  out_of_turn = "the maps have to be one producer's, and then its consumers'"
  expect mistake_in("; consumer c; producer p") == "old:2: {out_of_turn}"
  expect mistake_in("producer p; consumer c; producer q") == "old:3: {out_of_turn}"
  stage = each("p", "c")
  expect mistake_in("producer p; consumer c; consumer {stage}")
    == "old:3: there's already a map for `{stage}`"
}

test "a line that no run would print is refused among the maps" {
  line = each("Rebuild p.", "# note", "out a float", "consumer c!", "consumer", "a slot[0].x smo")
  expect mistake_in("producer p; consumer c; {line}")
    == "old:3: no run would print this line in a map"
}

test "a gap in a value is refused" {
  (lines, line) = each(
    ("a[1] slot[0].x flat", 2),
    ("a[0] slot[0].x flat; a[2] slot[0].y flat", 3),
    ("a[0] slot[0].x flat; a[2147483646] slot[0].y flat", 3),
    ("a.x slot[0].x flat", 2),
    ("a.x slot[0].x flat; a.z slot[0].y flat", 3),
    ("a[0] slot[0].xy flat; a[1] slot[1].xyz flat", 2),
    ("a[0] slot[0].xy flat; a[1].x slot[1].x flat", 3),
    ("a slot[0].xy flat; a.z slot[1].x flat", 2),
    ("a[i][0] slot[0+i].xy flat", 2),
    ("a[0][0] slot[0].xy flat; a[0][1] slot[1].xy flat; a[1][0] slot[2].xy flat", 4),
  )
  expect mistake_in_producer(lines) == "old:{line}: there's a gap in `a`"
}

test "a value's lines have to go together" {
  expect mistake_in_producer("a slot[0].xy flat; {each("a slot[0].xy", "a.y slot[1].x")} flat")
    == "old:3: some of `a` is listed twice"

  second = each("a[1] slot[1].xy smooth", "a[1][0] slot[1].xy flat", "a[i][1] slot[1+i].xy flat")
  expect mistake_in_producer("a[0] slot[0].xy flat; {second}")
    == "old:3: this line doesn't go with line 2, which is for `a` too"
}

test "an indexed array's elements have to lie back to back" {
  (lines, line) = each(
    ("a[i] slot[0+2*i].x flat", 2),
    ("a[i].x slot[0+2*i].x flat; a[i].y slot[1+2*i].x flat", 2),
    ("a[i][0] slot[0+3*i].xy flat; a[i][1] slot[1+3*i].xy flat", 2),
    ("a[i][0] slot[0+2*i].xy flat; a[i][1] slot[1+2*i].zw flat", 3),
    ("a[i][0] slot[0+2*i].xy flat; a[i][1] slot[5+2*i].xy flat", 3),
  )
  expect mistake_in_producer(lines) == "old:{line}: the elements of `a` don't lie back to back"
}

test "values may lie in the same place, but may not partly overlap" {
  second = each(
    "b slot[0].yz flat",
    "b slot[0].x flat",
    "b slot[0].xyz flat",
    "b[i] slot[0+i].xy flat",
    "b.x slot[0].y flat; b.y slot[0].x flat",
  )
  expect mistake_in_producer("a slot[0].xy flat; {second}")
    == "old:3: `b` partly overlaps what's on line 2"
  expect mistake_in_producer("a[0] slot[0].x flat; a[1] slot[0].x flat")
    == "old:3: `a` partly overlaps what's on line 2"
}

test "a slot may not mix blending modes" {
  expect mistake_in_producer("a slot[4].xy flat; b slot[4].{each("xy", "zw")} smooth")
    == "old:3: slot[4] is flat on line 2, but smooth here"
}

test "a consumer has to agree with its producer" {
  producer = "producer p; a[0] slot[0].x flat; a[1] slot[0].y flat; consumer c"
  (lines, line) = each(
    ("a[0] slot[0].x flat", 5),
    ("a[1] slot[0].y flat", 5),
    ("a[0] slot[0].x smooth; a[1] slot[0].y smooth", 5),
    ("a[0] slot[0].x flat; a[1] slot[0].z flat", 6),
    ("a[0] slot[0].x flat; a[1] slot[0].y flat; a[2] slot[0].z flat", 7),
  )
  expect mistake_in("{producer}; {lines}")
    == "old:{line}: `c` disagrees with the producer about `a`"
  expect mistake_in("{producer}; b slot[0].z flat") == "old:5: `b` isn't in the producer's map"
}
