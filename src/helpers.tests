import ./pipeline { Pipeline, Source }

// Reads declarations that are separated by semicolons, to keep the tests short.
pub fn pipeline_of(lines: Str) -> Pipeline {
  pipeline.parse([Source { name: "a", text: lines.replace(";", "\n") }])
}
