import ./blocks { Blocks, Shape, Spot }
import ./earlier { Earlier }
import ./link { Varying }
import ./pipeline { Pipeline, Source }
import ./slow_brute_force

// Reads declarations that are separated by semicolons, to keep the tests short.
pub fn pipeline_of(lines: Str) -> Pipeline {
  pipeline.parse([Source { name: "a", text: lines.replace(";", "\n") }])
}

pub type SmallHeight = Int where 1 <= it <= 4

pub fn blocks_of(sizes: [(Int, Int)]) -> Blocks {
  var blocks = Blocks.new()
  for (width, height) in sizes { blocks.add(Shape { width, height }, 1) }
  blocks
}

// Whether the spots hold just these blocks, apart from each other and inside the grid.
pub fn is_arrangement_of(spots: [Spot], sizes: [(Int, Int)], slots: Int) -> Bool {
  rectangles: List<(Int, Int, Int, Int)> = spots.map(
    spot => (Int(spot.shape.width), Int(spot.shape.height), Int(spot.slot), Int(spot.part))
  )
  rectangles.map(each => (each.0, each.1)).sorted() == sizes.sorted()
    and slow_brute_force.lie_apart(rectangles, slots)
}

// Declares these outputs, with one consumer that reads them all.
pub fn all_read(outputs: Str) -> Text {
  var producer = "producer p", consumer = "consumer c"
  for output in outputs.split(';') {
    producer.add("; out {output}")
    consumer.add("; in {output.replace(" split", "")}")
  }

  "{producer}; {consumer}"
}

pub fn varyings_of(outputs: Str) -> List<Varying> {
  link.link(pipeline_of(all_read(outputs))).varyings
}

// Reads a producer's map, whose lines are separated by semicolons, and are smooth by default.
pub fn earlier_of(lines: Str) -> Earlier {
  var text = "producer p\n"
  for line in lines.split(';') {
    text.add(if line.words().count() == 2 { "{line} smooth\n" } else { "{line}\n" })
  }

  earlier.parse(Source { name: "old", text: "{text}consumer c\n" })
}

pub fn number_in(text: Str) -> Int { text.to_int() else panic("`{text}` isn't a number") }

pub fn number_after(text: Str, start: Str) -> Int {
  (_, some(rest)) = text.cut_text(start) else panic("`{start}` is missing from `{text}`")
  number_in(rest.cut(' ').0)
}
