// Writes each stage's map, which has a line such as `uv  slot[2].zw  smooth` for each vector.
import ./layout { Layout }
import ./line { Line, lines_of }
import ./link { Interface }
import ./piece { Span }
import ./pipeline { Stage }
import ./value { Blend, ValueType }
import ./wording { widened }

// The lines for each value that a stage writes or reads, in order of name.
pub type StageMap = Map<Text, Text>

data Words { value: Text, place: Text }

// How wide the first two columns of the maps are.
data Widths { value: Size = 0, place: Size = 0 }

pub fn producer_map(interface: Interface, layout: Layout) -> StageMap {
  proved require layout.varyings == interface.varyings

  // The map has just the outputs that are passed, each with the lines of its own varying.
  claim every name: Text { result.has(name) == interface.varying_of.has(name) }
  claim any widths: Widths {
    every name, index in interface.varying_of {
      result.get(name)
        == write(words_for(name, layout, index), layout.varyings[index].blend, widths)
    }
  }

  var words_of = Map<Text, List<Words>>(), widths = Widths {}
  for name, index in interface.varying_of {
    invariant every done, words in words_of {
      interface.varying_of.get(done) is some(at) and identical(words, words_for(done, layout, at))
    }

    invariant every other, _ in interface.varying_of { _rest.has(other) or words_of.has(other) }

    lines = words_for(name, layout, index)
    for line in lines {
      widths.value = widened(widths.value, line.value)
      widths.place = widened(widths.place, line.place)
    }

    words_of[name] = lines
  }

  var map = StageMap()
  for name, lines in words_of {
    invariant every done, text in map {
      interface.varying_of.get(done) is some(at)
        and words_of.get(done) is some(words)
        and text == write(words, layout.varyings[at].blend, widths)
    }

    invariant every other, _ in words_of { _rest.has(other) or map.has(other) }

    map[name] = write(lines, layout.varyings[interface.varying_of[name]].blend, widths)
  }

  prove every name, index in interface.varying_of {
    map.get(name) == write(words_for(name, layout, index), layout.varyings[index].blend, widths)
  }

  map
}

pub fn consumer_map(consumer: Stage, producer: StageMap) -> StageMap {
  // A consumer's map has just the values that it reads, each where the producer puts it.
  claim every name: Text { result.has(name) == consumer.values.has(name) }
  claim every name, lines in result { producer.get(name) == lines }

  var map = StageMap()
  for name in consumer.values.keys().sorted() {
    map[name] = producer.get(name) else panic("linking keeps every value that's read")
  }

  map
}

fn words_for(name: Str, layout: Layout, index: Size) -> List<Words> {
  lines_of(layout, index).map(line => describe(name, layout.varyings[index].value_type, line))
}

fn write(lines: [Words], blend: Blend, widths: Widths) -> Text {
  var text = ""
  for line in lines {
    text.add(
      "  {line.value.pad_end(widths.value)}  {line.place.pad_end(widths.place)}  {blend.word}\n"
    )
  }

  text
}

// In an indexed array, one line stands for every element `i`.
fn describe(name: Str, value_type: ValueType, line: Line) -> Words {
  element = if line.element is some(number) { "{number}" } else { "i" }
  step = if line.element is not none {
    ""
  } else if line.stride == 1 {
    "+i"
  } else {
    "+{line.stride}*i"
  }

  parts = letters(Span { start: line.first.part, size: line.rows.size })
  Words {
    value: spell(name, value_type, element, line.column, line.rows),
    place: "slot[{line.first.slot}{step}].{parts}",
  }
}

// Names some rows of a value as a shader would, as in `bones[2][1].xy`.
fn spell(name: Str, value_type: ValueType, element: Str, column: Int, rows: Span) -> Text {
  var text = Text(name)
  if value_type.length is not none { text.add("[{element}]") }
  if value_type.columns > 1 { text.add("[{column}]") }
  if rows.size < value_type.rows { text.add(".{letters(rows)}") }
  text
}

fn letters(span: Span) -> Str { "xyzw"[span.start..span.end()] }
