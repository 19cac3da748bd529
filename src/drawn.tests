// Draws pipelines, and works out from the rules alone what they need. It uses none of the program's
// code.
import random
import ./plain

pub data Output {
  name: Text,
  columns: Int,
  rows: Int,
  length: Int?,
  blend: Text,
  may_split: Bool,
  // Outputs that have the same group are duplicates.
  group: Int,
  // These are indexed by stage. Stage 0 is the producer, which has every output.
  is_in: List<Bool>,
  is_indexed_in: List<Bool>,
}

pub const stages = ["producer p", "consumer a", "consumer b"]

pub fn draw_outputs(edit rng: random.Rng, count: Int, longest: Int) -> List<Output> {
  var outputs = List<Output>()
  for group in 0..count {
    columns = [1, 1, 1, 2, 3, 4][rng.below(6)]
    var output = Output {
      name: "v{group}",
      columns,
      rows: if columns == 1 { 1 + rng.below(4) } else { 2 + rng.below(3) },
      length: if rng.below(3) == 0 { 1 + rng.below(longest) } else { none },
      blend: ["smooth", "smooth", "smooth", "smooth", "flat", "smooth-centroid"][rng.below(6)],
      may_split: false,
      group,
      is_in: [],
      is_indexed_in: [],
    }

    if group > 0 and rng.below(5) == 0 {
      output = Output { ..outputs[rng.below(group)], name: "v{group}" }
    }

    output.may_split = rng.below(3) == 0
    output.is_in = [true, rng.below(3) > 0, rng.below(3) > 0]
    output.is_indexed_in =
      output.is_in.map(is_in => is_in and output.length is not none and rng.below(3) == 0)
    outputs.push(output)
  }

  outputs
}

// Writes the declarations in a random order.
pub fn input_for(outputs: [Output], edit rng: random.Rng) -> Text {
  var sections = List<Text>()
  for stage, heading in stages {
    var lines = List<Text>()
    for output in outputs.filter(each => each.is_in[stage]) {
      var line = "{if stage == 0 { "out" } else { "in" }} {output.name} "
      line.add(match (output.columns, output.rows) {
        (1, 1) => "float"
        (1, rows) => "vec{rows}"
        (columns, rows) => "mat{columns}x{rows}"
      })

      if output.length is some(length) { line.add("[{length}]") }
      if output.is_indexed_in[stage] { line.add(" indexed") }
      if stage == 0 and output.may_split { line.add(" split") }
      lines.push("{line} {output.blend}")
      if stage == 0 { lines.push("same {output.name} v{output.group}") }
    }

    rng.shuffle(edit lines)
    sections.push("{heading}\n{lines.join("\n")}\n")
  }

  rng.shuffle(edit sections)
  sections.join("")
}

pub fn Output.is_read(self) -> Bool { @is_in[1..].has(true) }

// The outputs that are read, as one for each group of duplicates.
pub fn merged(outputs: [Output]) -> List<Output> {
  outputs.filter(each => each.is_read()).group_by(each => each.group).map((_, names) => Output {
    ..names[0],
    may_split: names.all(each => each.may_split),
    is_indexed_in: names.flat_map(each => each.is_indexed_in),
  })
}

pub fn plain_slots(outputs: [Output]) -> Int {
  var total = 0
  for _, alike in merged(outputs).group_by(each => each.blend) {
    var blocks = List<(Int, Int)>()
    for value in alike {
      length = value.length else 1
      (run, runs) = if value.is_indexed_in.has(true) { (length, 1) } else { (1, length) }
      if value.may_split {
        blocks.grow_by(runs * value.columns * value.rows, (1, run))
      } else {
        blocks.grow_by(runs, (value.rows, value.columns * run))
      }
    }

    total += plain.fewest_slots(blocks)
  }

  total
}
