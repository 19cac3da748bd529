import ./helpers { all_read, earlier_of, pipeline_of }

fn explanation(
  outputs: Str,
  slots: Size,
  steps: Size = 100_000,
  earlier: Earlier = Earlier {},
  reserved: Size = 0,
) -> Text {
  stages = pipeline_of(all_read(outputs))
  varyings = link.link(stages).varyings
  limits = Limits { slots, steps, reserved }
  _ = pack.pack(varyings, limits, earlier) catch shortage {
    return explain(shortage, varyings, stages.consumers, limits, earlier)
  }

  "they fit"
}

test "it lists what each blending mode needs, with the largest values first" {
  expect explanation("a vec2; b mat2x4[2] indexed split; c int", 5) == """
    the values need at least 6 slots, and the limit is 5.

    smooth needs at least 5 slots, because it has 18 parts:
      b  mat2x4[2] indexed split  16 parts  read by c
      a  vec2                      2 parts  read by c

    flat needs at least 1 slot, because it has 1 part:
      c  int  1 part  read by c

    Different blending modes can't share a slot.
    Splitting more values wouldn't be enough.
    """
}

test "it says why the slots can't be filled" {
  expect explanation("a float[5] indexed; b mat3", 4).contains("because a spans 5 slots in a row:")
  expect explanation("a float[5] indexed; b mat4", 8)
    .contains("a spans 5 slots in a row, and values that are four parts wide fill 4 more:")
  expect explanation("a vec3[4]", 3).contains("too few of its wide values can lie side by side")

  tried = explanation("a mat2[3]", 3)
  expect tried.starts_with("the values need 4 slots, and the limit is 3.")
  expect tried.contains("because the search ruled out every arrangement in 3 slots:")
}

test "the fewer the slots, the more splits it suggests" {
  outputs = "a vec3; b vec3; c vec3; d vec3; e vec3; f vec3; g vec3; h vec3"
  expect explanation(outputs, 7).ends_with("They would fit with `split` on g.")
  expect explanation(outputs, 6).ends_with("They would fit with `split` on g, h.")
  expect explanation(outputs.replace("g vec3", "g vec3 split"), 7) == "they fit"
  expect explanation(outputs, 5).ends_with("Splitting more values wouldn't be enough.")
}

test "it suggests no split that could be left out" {
  outputs = "a vec2; b mat2; c mat3; d mat3"
  expect explanation(outputs, 7).ends_with("They would fit with `split` on b.")

  // With no steps to look for a shorter list, it still gives one that works.
  expect explanation(outputs, 7, steps: 0).ends_with("They would fit with `split` on a, b.")
}

test "a search that runs out of steps doesn't claim a shortage" {
  outputs = "a mat3x2; b mat3x2; c mat2[3]"
  text = explanation(outputs, 6, steps: 0)
  expect text.starts_with("the search ran out of steps. It reached 7 slots, and the limit is 6.")
  expect text.ends_with("They may still fit. Try a larger --steps.")
  expect explanation(outputs, 6) == "they fit"
}

test "a search that runs out of steps doesn't rule out splitting" {
  outputs = "a vec3[3] indexed; b float[3] indexed; c vec3[2] indexed; d vec3[2] indexed"
  expect explanation(outputs, 6, steps: 0).ends_with("whether more splitting would help.")
  expect explanation(outputs, 6).contains("They would fit with `split` on ")
}

test "a shortage is exact only if every blending mode's search finished" {
  outputs = "a mat3x2; b mat3x2; c mat2[3]; d mat2[3] flat"
  expect explanation(outputs, 9, steps: 6).starts_with("the values need at least 10 slots, ")
  expect explanation(outputs, 9).starts_with("the values need 10 slots, ")
}

test "it marks the kept values, and says when they're in the way" {
  earlier = earlier_of("a slot[0].xy; c slot[1].xy")
  expect explanation("a vec2; c vec2; tint vec4", 2, earlier: earlier) == """
    the values need 3 slots, and the limit is 2.

    smooth needs at least 2 slots, because it has 8 parts:
      tint  vec4       4 parts  read by c
      a     vec2 kept  2 parts  read by c
      c     vec2 kept  2 parts  read by c

    With the kept places they need at least 3 slots, because the search ruled out every arrangement in 2 slots.
    They would fit with `split` on tint.
    They would fit without --keep.
    """
}

test "it names a kept value that's past the grid, which no split can help" {
  expect explanation("a vec3; b vec3", 1, earlier: earlier_of("b slot[4].xyz")).ends_with("""
    With the kept places they need at least 5 slots, because b reaches slot[4].
    Splitting more values wouldn't be enough.
    """)
}

test "it suggests a split that brings a value back to its place" {
  earlier = earlier_of("a slot[0].xyz; b slot[1].xyz; c.x slot[0].w; c.y slot[1].w")
  expect explanation("a vec3; b vec3; c vec2", 2, earlier: earlier)
    .ends_with("They would fit with `split` on c.")
}

test "it withholds a split that would bring a value back to a place past the grid" {
  earlier = earlier_of("a slot[0].xyz; b slot[1].xyz; c.x slot[8].x; c.y slot[9].x")
  outputs = "a vec3; b vec3; c vec2; d vec4"
  expect explanation(outputs, 3, earlier: earlier).ends_with("They would fit with `split` on d.")

  // The only split that would help is the one that has to be withheld.
  expect explanation("a vec3; b vec3; c vec2", 2, earlier: earlier)
    .ends_with("Splitting more values wouldn't be enough.")
}

test "it may take one value back to its place, and not another" {
  (far, near) = each(("c", "d"), ("d", "c"))
  earlier = earlier_of(
    "a slot[0].xyz; b slot[1].xyz; e slot[2].xy; "
      + "{far}.x slot[8].x; {far}.y slot[9].x; {near}.x slot[0].w; {near}.y slot[1].w"
  )
  outputs = "a vec3; b vec3; c vec2; d vec2; e vec2"
  expect explanation(outputs, 3, earlier: earlier).ends_with("`split` on {near}.")
  expect explanation(outputs, 3, steps: 0, earlier: earlier)
    .ends_with("whether more splitting would help.")
}

test "the suggested splits fit beside the reserved slots, however many those are" {
  reserved = each(1, 2_000_000_000)
  expect explanation("a vec2; b mat2; c mat3; d mat3", reserved + 7, reserved: reserved)
    .ends_with("They would fit with `split` on b.")
  expect explanation("a vec3; b vec3", reserved + 1, reserved: reserved)
    .ends_with("Splitting more values wouldn't be enough.")
}

test "the reserved slots count toward what the kept places need, but aren't blamed on them" {
  earlier = earlier_of("a slot[2].xy; c slot[3].xy")
  expect explanation("a vec2; c vec2; tint vec4", 4, earlier: earlier, reserved: 2).ends_with("""
    With the kept places they need at least 5 slots, because the search ruled out every arrangement in 4 slots.
    They would fit with `split` on tint.
    They would fit without --keep.
    """)
  expect not explanation("a vec2; c vec2; tint mat4", 4, earlier: earlier, reserved: 2)
    .contains("kept places")
}
