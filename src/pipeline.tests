fn parse_text(text: Str) -> Pipeline { parse([Source { name: "a", text }]) }

fn mistake_in(text: Str) -> Text {
  _ = parse_text(text) catch mistake { return mistake.text() }
  "none"
}

test "stages, values and duplicates are read" {
  pipeline = parse_text("""
    # The consumer may come first.
    consumer lit.frag
      in weights float[4] indexed  # a comment

    producer skin
      out weights float[4] split noperspective
      out id ivec2
      same a b c
    """)

  weights = pipeline.producer.values["weights"]
  expect weights.may_split and not weights.is_indexed and weights.blend == :noperspective
  expect weights.origin.text() == "a:6"
  expect pipeline.producer.values["id"].blend == :flat
  expect pipeline.duplicates.map(each => each.names) == [["a", "b", "c"]]

  input = pipeline.consumers[0].values["weights"]
  expect input.is_indexed and not input.may_split and input.blend == :smooth
}

test "tabs, CR LF and a byte-order mark are accepted" {
  expect mistake_in("\u{feff}producer p\r\n\tout\ta\tvec2\r\nconsumer c\r\n") == "none"
}

test "a stage doesn't run on into the next file" {
  sources = [Source { name: "a", text: "producer p" }, Source { name: "b", text: "out x float" }]
  expect parse(sources) fails Mistake { message: "`out` belongs under the producer", .. }
}

test "mistakes in the stages are refused" {
  expect mistake_in("") == "a: this file declares no stage"
  expect mistake_in("consumer c") == "there's no producer"
  expect mistake_in("producer p") == "there's no consumer"
  expect mistake_in("producer") == "a:1: expected one name after `producer`"
  expect mistake_in("consumer a/b")
    == "a:1: a stage's name may only have letters, digits, `_`, `-` and `.`"
  expect mistake_in("producer p\nproducer q") == "a:2: there's already a producer, at a:1"
  expect mistake_in("producer p\nconsumer p") == "a:2: there's already a stage named `p`, at a:1"
  expect mistake_in("producer p\nin x float") == "a:2: `in` belongs under a consumer"
  expect mistake_in("consumer c\nout x float") == "a:2: `out` belongs under the producer"
  expect mistake_in("consumer c\nsame x y") == "a:2: `same` belongs under the producer"
  expect mistake_in("producer p\nsame x") == "a:2: `same` needs the names of two or more outputs"
  expect mistake_in("x") == "a:1: expected producer, consumer, out, in or same, but found `x`"
}

fn mistake_in_input(words: Str) -> Text { mistake_in("consumer c\nin {words}") }

test "mistakes in a value are refused" {
  expect mistake_in_input("x") == "a:2: expected a name and a type"
  expect mistake_in_input("2x float") == "a:2: `2x` isn't a valid name for a value"
  expect mistake_in_input("é float") == "a:2: U+00E9 isn't ASCII, so it can only be in a comment"
  expect mistake_in_input("x-y float") == "a:2: `x-y` isn't a valid name for a value"
  expect mistake_in_input("x vec5")
    == "a:2: `vec5` isn't a type such as float, ivec2, mat3x4 or vec3[8]"
  expect mistake_in_input("x float soft")
    == "a:2: expected a blending mode, `indexed` or `split`, but found `soft`"
  expect mistake_in_input("x float flat smooth") == "a:2: `x` has more than one blending mode"
  expect mistake_in_input("x int smooth") == "a:2: `x` holds whole numbers, so it has to be flat"
  expect mistake_in_input("x mat2 indexed") == "a:2: `x` isn't an array, so it can't be `indexed`"
  expect mistake_in_input("x vec2 split") == "a:2: `split` belongs on the producer's `out` line"
  expect mistake_in_input("x vec2\nin x vec2") == "a:3: `x` is already declared, at a:2"
}
