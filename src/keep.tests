// Tests which values keep.stet chooses. keep_option.tests runs the whole command with --keep.
import ./helpers { all_read, earlier_of, pipeline_of }

// The names that lie where these lines put them, once the outputs and `same` lines are declared.
fn staying(lines: Str, outputs: Str, same: Str = "", reserved: Size = 0) -> Text {
  earlier = earlier_of(lines)
  interface = link.link(pipeline_of(all_read(outputs).replace("producer p", "producer p; {same}")))
  kept = choose(interface.varyings, earlier, reserved)
  interface.varying_of
    .filter_map((name, owner) => {
      if (try kept.get(owner)).place == earlier.place_of.get(name) { Text(name) } else { none }
    })
    .join(" ")
}

test "a value stays unless it has changed" {
  expect staying("a slot[0].x; b slot[0].y; c slot[0].z", "a float; b vec2; d float") == "a"
  expect staying("a slot[0].x; b slot[0].x", "a float; b float", "same a b") == "a b"
}

test "of names that are no longer duplicates, the first that can stays" {
  lines = "a slot[0].xy; b slot[0].xy; c slot[0].xy"
  expect staying(lines, "a vec2; b vec2; c vec2") == "a"
  expect staying(lines, "a vec2; b vec2; c vec2", "same a c") == "a c"
  expect staying(lines, "a vec3; b vec2; c vec2") == "b"
}

test "of names that have become duplicates, the first that can stays" {
  outputs = "a vec2; b vec2; c vec2"
  expect staying("a slot[1].xy; b slot[0].xy; c slot[0].zw", outputs, "same c b a") == "a"
  expect staying("a slot[0].xy; b slot[0].xy; c slot[0].zw", outputs, "same b c") == "a c"

  // It goes by each name, and not by the first name of its value.
  expect staying("b slot[0].xy; c slot[0].xy", outputs, "same a c") == "b"
}

test "an array that was indexed stays if it has room, and pushes out nothing" {
  (other, declared) = each(
    ("z slot[2].y", "z float"),
    ("z slot[2].w flat", "z int"),
    ("z[i] slot[2+i].x", "z float[4] indexed"),
    ("z[i] slot[2+i].w flat", "z int[4]"),
  )
  (length, indexed) = (each(1, 2, 3, 2_147_483_647), each("", "indexed"))
  expect staying("a[i] slot[0+i].xy; {other}", "a vec2[{length}] {indexed}; {declared}")
    == if length <= 2 { "a z" } else { "z" }
}

test "an array may grow beside another value, or into a place that's given up" {
  lines = "a[i] slot[0+i].xy; b slot[2].z; c slot[3].x"
  expect staying(lines, "a vec2[9]; b float{each("", "; c vec2")}") == "a b"
  expect staying(lines, "a vec2[9]; b float; c float", "same b c") == "a b"
}

test "an array has room if the one that it has grown into has to move" {
  lines = "a[i] slot[0+i].x; b[i] slot[2+i].x; c[i] slot[4+i].x; d slot[6].x"
  expect staying(lines, "a float[3]; b float[3]; c float[3]; d float") == "b d"
  expect staying(lines, "a float[3]; b float[3]; c float[2]; d float") == "a c d"
}

test "a split array may grow into itself, and then leaves its place to others" {
  lines = "a[i] slot[0+i].x; b[i].x slot[2+i].x; b[i].y slot[4+i].x"
  expect staying(lines, "a float[2]; b vec2[2] split") == "a b"
  expect staying(lines, "a float[3]; b vec2[3] split") == "a"
}

test "of arrays that have grown into each other, the one that starts latest stays, or else the first" {
  outputs = "a vec2[2] split; b vec2[2] split"
  a = "a[i].x slot[0+i].x; a[i].y slot[1+i].y"
  expect staying("{a}; b[i].x slot[1+i].x; b[i].y slot[0+i].y", outputs) == "b"
  expect staying("{a}; b[i].x slot[0+i].y; b[i].y slot[1+i].x", outputs) == "a"
}

test "an array that has to move anyway breaks its ring" {
  // a grows into b, b into c and d, and c into a.
  lines = "a[i].x slot[2+i].x; a[i].y slot[5+i].z; b[i].x slot[3+i].x; b[i].y slot[0+i].y; "
    + "c[i].x slot[4+i].z; c[i].y slot[1+i].y; d slot[4].x"
  outputs = "a vec2[2] split; b vec2[2] split; c vec2[2] split"
  expect staying(lines, outputs) == "c"
  expect staying(lines, "{outputs}; d float") == "a d"
}

test "of grown arrays that are no longer duplicates, the first stays, whichever is longer" {
  lines = "a[i] slot[0+i].x; b[i] slot[0+i].x; c[i] slot[1+i].x; d slot[9].x"
  (a, b) = (each(2, 3), each(2, 3))
  expect staying(lines, "a float[{a}]; b float[{b}]; c float[9]; d float") == "a d"
}

test "a value doesn't stay if any of it is in a reserved slot" {
  lines = "a[i] slot[1+i].x; b[0] slot[3].y; b[1] slot[2].y; c.x slot[4].z; c.y slot[3].z"
  outputs = "a float[9] indexed; b float[2]; c vec2 split"
  expect [1, 2, 3, 4].map(reserved => staying(lines, outputs, "", reserved))
    == ["a b c", "b c", "c", ""]
}

test "a place that's partly reserved is given up to a duplicate's, or to an array that has grown" {
  expect staying("a slot[0].x; b slot[1].x", "a float; b float", "same a b", 1) == "b"

  lines = "a[i] slot[1+i].x; b[0] slot[0].x; b[1] slot[3].x"
  expect [0, 1].map(reserved => staying(lines, "a float[3]; b float[2]", "", reserved))
    == ["b", "a"]
}

test "no split brings a value back to a reserved slot" {
  earlier = earlier_of("a.x slot[2].w; a.y slot[1].w")
  reserved = each(0..4)
  expect could_return(helpers.varyings_of("a vec2")[0], earlier, reserved) == (reserved <= 1)
}

test "the kept values end at the last slot that one of them uses" {
  varyings = helpers.varyings_of("a mat2; b float[5] indexed")
  earlier = earlier_of("a[0] slot[7].xy; a[1] slot[8].xy; b[i] slot[5+i].w; c slot[20].x")
  expect end_of(choose(varyings, earlier, 0)) == 10
  expect end_of(choose(varyings, Earlier {}, 0)) == 0
}
