// Writes each stage's map, which has a line such as `uv  slot[2].zw  smooth` for each vector.
import ./layout { Layout }
import ./line { Line, lines_of }
import ./link { Interface }
import ./piece { Span }
import ./pipeline { Stage }
import ./value { ValueType }

// The lines for each value that a stage writes or reads, in order of name.
pub type StageMap = Map<Text, Text>

data Words { value: Text, place: Text }

pub fn producer_map(interface: Interface, layout: Layout) -> StageMap {
  var words_of = Map<Text, List<Words>>(), value_width = 0, place_width = 0
  for name, index in interface.varying_of {
    lines =
      lines_of(layout, index).map(line => describe(name, layout.varyings[index].value_type, line))
    for line in lines {
      value_width = max(value_width, line.value.size)
      place_width = max(place_width, line.place.size)
    }

    words_of[name] = lines
  }

  var map = StageMap()
  for name, lines in words_of {
    blend = layout.varyings[interface.varying_of[name]].blend.word
    var text = ""
    for line in lines {
      text.add("  {line.value.pad_end(value_width)}  {line.place.pad_end(place_width)}  {blend}\n")
    }

    map[name] = text
  }

  map
}

pub fn consumer_map(consumer: Stage, producer: StageMap) -> StageMap {
  // A consumer's map has just the values that it reads, each where the producer puts it.
  claim every name: Text { result.has(name) == consumer.values.has(name) }
  claim every name, lines in result { producer.get(name) == lines }

  var map = StageMap()
  for name in consumer.values.keys().sorted() {
    map[name] = producer.get(name) else panic("linking keeps every value that's read")
  }

  map
}

// In an indexed array, one line stands for every element `i`.
fn describe(name: Str, value_type: ValueType, line: Line) -> Words {
  element = if line.element is some(number) { "{number}" } else { "i" }
  step = if line.element is not none {
    ""
  } else if line.stride == 1 {
    "+i"
  } else {
    "+{line.stride}*i"
  }

  parts = letters(Span { start: line.first.part, size: line.rows.size })
  Words {
    value: spell(name, value_type, element, line.column, line.rows),
    place: "slot[{line.first.slot}{step}].{parts}",
  }
}

// Names some rows of a value as a shader would, as in `bones[2][1].xy`.
pub fn spell(name: Str, value_type: ValueType, element: Str, column: Int, rows: Span) -> Text {
  var text = Text(name)
  if value_type.length is not none { text.add("[{element}]") }
  if value_type.columns > 1 { text.add("[{column}]") }
  if rows.size < value_type.rows { text.add(".{letters(rows)}") }
  text
}

fn letters(span: Span) -> Str { "xyzw"[span.start..span.end()] }
