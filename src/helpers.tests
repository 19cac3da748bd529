import ./blocks { Blocks, Shape }
import ./pipeline { Pipeline, Source }

// Reads declarations that are separated by semicolons, to keep the tests short.
pub fn pipeline_of(lines: Str) -> Pipeline {
  pipeline.parse([Source { name: "a", text: lines.replace(";", "\n") }])
}

pub type SmallHeight = Int where 1 <= it <= 4

pub fn blocks_of(sizes: [(Int, Int)]) -> Blocks {
  var blocks = Blocks.new()
  for (width, height) in sizes { blocks.add(Shape { width, height }, 1) }
  blocks
}
