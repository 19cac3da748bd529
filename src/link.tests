import ./helpers { pipeline_of }

// The lines follow `producer p`, and are separated by semicolons.
fn linked(lines: Str) -> List<Varying> { link(pipeline_of("producer p; {lines}")).varyings }

fn names_of(lines: Str) -> List<Text> { linked(lines).map(each => each.names.join("=")) }

fn mistake_in(lines: Str) -> Text {
  _ = linked(lines) catch mistake { return mistake.text() }
  "none"
}

const floats = "out d float; out c float; out b float; out a float"

test "an output is kept if any consumer reads it" {
  expect names_of("{floats}; consumer x; in d float; consumer y; in b float") == ["b", "d"]
  expect names_of("{floats}; consumer x").is_empty()
}

test "duplicates are merged, even through one that nobody reads" {
  inputs = "consumer x; in d float; in b float; consumer y; in a float"
  expect names_of("{floats}; same d c; same a c; {inputs}") == ["a=d", "b"]
  expect names_of("{floats}; same a b d; same d a; same b b; {inputs}") == ["a=b=d"]
}

test "a merged array is indexed if any stage indexes it under any name" {
  at = each(0..=4)
  marks = List.filled_by(4, i => if i == at { "indexed" } else { "" })
  outputs = "out a vec2[2] {marks[0]}; out b vec2[2] {marks[1]}; same a b"
  inputs = "consumer x; in a vec2[2] {marks[2]}; consumer y; in b vec2[2] {marks[3]}"
  expect linked("{outputs}; {inputs}")[0].is_indexed == (at < 4)
}

test "a merged value may be split only if all of its names permit that" {
  (a, b) = (each("", "split"), each("", "split"))
  varyings = linked("out a vec2 {a}; out b vec2 {b}; same a b; consumer x; in a vec2; in b vec2")
  expect varyings[0].may_split == (a == "split" and b == "split")
}

test "an input has to match an output" {
  expect mistake_in("consumer x; in a float") == "a:3: `p` has no output named `a`"
  expect mistake_in("out a vec3; consumer x; in a vec2")
    == "a:4: `a vec2 smooth` doesn't match `a vec3 smooth`, at a:2"
  expect mistake_in("out a vec3 flat; consumer x; in a vec3")
    == "a:4: `a vec3 smooth` doesn't match `a vec3 flat`, at a:2"
}

test "duplicates have to exist and to match, even if nobody reads them" {
  expect mistake_in("out a float; same a b; consumer x") == "a:3: `p` has no output named `b`"
  expect mistake_in("out a float; out b float flat; same a b; consumer x")
    == "a:4: `b float flat` doesn't match `a float smooth`, at a:2"
  expect mistake_in("out a vec2[2]; out b vec2[3]; same a b; consumer x")
    == "a:4: `b vec2[3] smooth` doesn't match `a vec2[2] smooth`, at a:2"
}
