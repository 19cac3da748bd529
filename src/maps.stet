// Writes each stage's map, which has a line such as `uv  slot[2].zw  smooth` for each vector.
import ./layout { Layout }
import ./link { Interface, Varying }
import ./piece { Placement, Span }
import ./pipeline { Stage }
import ./value { ValueType }

// The lines for each value that a stage writes or reads, in order of name.
pub type StageMap = Map<Text, Text>

data Line { value: Text, place: Text }

pub fn producer_map(interface: Interface, layout: Layout) -> StageMap {
  var lines_of = Map<Text, List<Line>>(), value_width = 0, place_width = 0
  for name, index in interface.varying_of {
    lines = layout.placements[index].flat_map(each => describe(name, layout.varyings[index], each))
    for line in lines {
      value_width = max(value_width, line.value.size)
      place_width = max(place_width, line.place.size)
    }

    lines_of[name] = lines
  }

  var map = StageMap()
  for name, lines in lines_of {
    blend = layout.varyings[interface.varying_of[name]].blend.word
    var text = ""
    for line in lines {
      text.add("  {line.value.pad_end(value_width)}  {line.place.pad_end(place_width)}  {blend}\n")
    }

    map[name] = text
  }

  map
}

pub fn consumer_map(consumer: Stage, producer: StageMap) -> StageMap {
  // A consumer's map has just the values that it reads, each where the producer puts it.
  claim every name: Text { result.has(name) == consumer.values.has(name) }
  claim every name, lines in result { producer.get(name) == lines }

  var map = StageMap()
  for name in consumer.values.keys().sorted() {
    map[name] = producer.get(name) else panic("linking keeps every value that's read")
  }

  map
}

// In an indexed array, one line stands for every element `i`.
fn describe(name: Str, varying: Varying, placement: Placement) -> List<Line> {
  piece = placement.piece
  element = if varying.is_indexed { "i" } else { "{piece.elements.start}" }
  stride = piece.columns.size
  step = if not varying.is_indexed { "" } else if stride == 1 { "+i" } else { "+{stride}*i" }
  parts = letters(Span { start: placement.part, size: piece.rows.size })

  List.filled_by(piece.columns.size, offset => Line {
    value: spell(name, varying.value_type, element, piece.columns.start + offset, piece.rows),
    place: "slot[{placement.slot + offset}{step}].{parts}",
  })
}

// Names some rows of a value as a shader would, as in `bones[2][1].xy`.
pub fn spell(name: Str, value_type: ValueType, element: Str, column: Int, rows: Span) -> Text {
  var text = Text(name)
  if value_type.length is not none { text.add("[{element}]") }
  if value_type.columns > 1 { text.add("[{column}]") }
  if rows.size < value_type.rows { text.add(".{letters(rows)}") }
  text
}

fn letters(span: Span) -> Str { "xyzw"[span.start..span.end()] }
