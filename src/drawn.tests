// Draws pipelines, and works out from the rules alone what they need. It uses none of the program's
// code.
import random
import ./slow_brute_force
import ./slow_sweep

pub data Output {
  name: Text,
  scalar: Text,
  columns: Int,
  rows: Int,
  length: Int?,
  blend: Text,
  may_split: Bool,
  // Outputs that have the same group are duplicates.
  group: Int,
  // These are indexed by stage. Stage 0 is the producer, which has every output.
  is_in: List<Bool>,
  is_indexed_in: List<Bool>,
}

pub const stages = ["producer p", "consumer a", "consumer b"]

// These are in the order that they're given slots.
pub const blends = [
  "smooth",
  "smooth-centroid",
  "smooth-sample",
  "noperspective",
  "noperspective-centroid",
  "noperspective-sample",
  "flat",
]

pub fn blend_number(blend: Str) -> Int { blends.find(blend) else panic("no such mode") }

pub fn draw_outputs(edit rng: random.Rng, count: Int, longest: Int) -> List<Output> {
  // Most values have one blending mode, so that they compete for its slots.
  usual_blend = blends[rng.below(blends.size)]

  var outputs = List<Output>()
  for group in 0..count {
    blend = if rng.below(4) > 0 { usual_blend } else { blends[rng.below(blends.size)] }
    scalar = if blend == "flat" { ["float", "int", "uint"][rng.below(3)] } else { "float" }
    columns = if scalar == "float" { [1, 1, 1, 2, 3, 4][rng.below(6)] } else { 1 }
    var output = Output {
      name: "v{group}",
      scalar,
      columns,
      rows: if columns == 1 { 1 + rng.below(4) } else { 2 + rng.below(3) },
      length: if rng.below(3) == 0 { 1 + rng.below(longest) } else { none },
      blend,
      may_split: false,
      group,
      is_in: [],
      is_indexed_in: [],
    }

    // Some are copies of an earlier output, and only some of those are declared as its duplicates.
    if group > 0 and rng.below(4) == 0 {
      output = Output { ..outputs[rng.below(group)], name: "v{group}" }
      if rng.below(4) == 0 { output.group = group }
    }

    output.may_split = rng.below(3) == 0
    output.is_in = [true, rng.below(3) > 0, rng.below(3) > 0]
    output.is_indexed_in =
      output.is_in.map(is_in => is_in and output.length is not none and rng.below(3) == 0)
    outputs.push(output)
  }

  outputs
}

// Makes one of the changes that a studio might make between two runs.
pub fn change(edit outputs: List<Output>, edit rng: random.Rng) {
  unused = 1 + (outputs.map(each => each.group).max() else 0)
  new = Output { ..draw_outputs(edit rng, 1, 3)[0], name: "v{rng.below(100)}", group: unused }
  if outputs.is_empty() or rng.below(4) == 0 {
    blend = if new.scalar == "float" and rng.below(4) > 0 { outputs.first()?.blend } else { none }
    if not outputs.any(each => each.name == new.name) {
      outputs.push(Output { ..new, blend: blend else new.blend })
    }

    return
  }

  at = rng.below(outputs.size)
  before = copy outputs[at]
  other = copy outputs[rng.below(outputs.size)]
  match rng.below(10) {
    0 => _ = outputs.remove(at)
    1 => outputs[at].is_in = new.is_in
    2 => outputs[at].may_split = not before.may_split
    3 => outputs[at].is_indexed_in = [false, not before.is_indexed(), not before.is_indexed()]
    4 => outputs[at].group = unused
    5 => outputs[at] = Output { ..other, name: before.name, is_in: before.is_in }
    6 => outputs[at] = Output { ..new, name: before.name }
    else => {
      grows = rng.below(3) > 0
      for edit each in outputs {
        if each.group == before.group and each.length is some(length) {
          each.length = if grows { length + 1 } else { max(length - 1, 1) }
        }
      }
    }
  }

  for edit each in outputs {
    for stage in 0..stages.size {
      if not each.is_in[stage] or each.length is none { each.is_indexed_in[stage] = false }
    }
  }
}

// Counting settles most drawn pipelines, but indexed arrays of vec2 often take a search.
pub fn Output.made_awkward(self) -> Output {
  length = @columns + @rows
  Output { ..self, columns: 1, rows: 2, length, may_split: false, is_indexed_in: @is_in }
}

pub fn Output.type_word(self) -> Text {
  element: Text = match (@columns, @rows) {
    (1, 1) => @scalar
    (1, rows) => "{if @scalar == "float" { "" } else { @scalar[..1] }}vec{rows}"
    (columns, rows) => if columns == rows { "mat{rows}" } else { "mat{columns}x{rows}" }
  }

  if @length is some(length) { "{element}[{length}]" } else { element }
}

// Writes the declarations in a random order, and in one of the ways that mean the same.
pub fn input_for(outputs: [Output], edit rng: random.Rng) -> Text {
  var sections = List<Text>()
  for stage, heading in stages {
    var lines = if stage == 0 { same_lines(outputs, edit rng) } else { List<Text>() }
    for output in outputs.filter(each => each.is_in[stage]) {
      lines.push(declaration(output, stage, edit rng))
    }

    rng.shuffle(edit lines)
    sections.push("{heading}\n{lines.join("\n")}\n")
  }

  rng.shuffle(edit sections)
  sections.join("")
}

fn declaration(output: Output, stage: Int, edit rng: random.Rng) -> Text {
  var words = List<Text>()
  if output.is_indexed_in[stage] { words.push("indexed") }
  if stage == 0 and output.may_split { words.push("split") }
  default_blend = if output.scalar == "float" { "smooth" } else { "flat" }
  if output.blend != default_blend or rng.below(2) == 0 { words.push(output.blend) }

  rng.shuffle(edit words)
  "{if stage == 0 { "out" } else { "in" }} {output.name} {output.type_word()} {words.join(" ")}"
}

// Ties each name to one or two that are drawn from its group so far, which may be itself.
fn same_lines(outputs: [Output], edit rng: random.Rng) -> List<Text> {
  var lines = List<Text>()
  for _, group in outputs.group_by(each => each.group) {
    for at, output in group {
      var names: List<Text> = [output.name, group[rng.below(max(at, 1))].name]
      if rng.below(3) == 0 { names.push(group[rng.below(at + 1)].name) }
      rng.shuffle(edit names)
      if at > 0 or rng.below(2) == 0 { lines.push("same {names.join(" ")}") }
    }
  }

  lines
}

pub fn Output.is_read(self) -> Bool { @is_in[1..].has(true) }

// The outputs that are read, as one for each group of duplicates.
pub fn merged(outputs: [Output]) -> List<Output> {
  outputs.filter(each => each.is_read()).group_by(each => each.group).map((_, names) => Output {
    ..names[0],
    may_split: names.all(each => each.may_split),
    is_indexed_in: names.flat_map(each => each.is_indexed_in),
  })
}

// The names that a merged value is read by.
pub fn Output.names(self, outputs: [Output]) -> List<Text> {
  outputs.filter(each => each.group == @group and each.is_read()).map(each => each.name).sorted()
}

pub fn Output.is_indexed(self) -> Bool { @is_indexed_in.has(true) }

pub fn Output.part_count(self) -> Int { (@length else 1) * @columns * @rows }

// The widths and heights of the smallest pieces that a merged value may be cut into.
pub fn Output.blocks(self) -> List<(Int, Int)> {
  length = @length else 1
  (run, runs) = if @is_indexed() { (length, 1) } else { (1, length) }
  if @may_split { return List.filled(runs * @columns * @rows, (1, run)) }
  List.filled(runs, (@rows, @columns * run))
}

fn blocks_by_blend(outputs: [Output]) -> List<List<(Int, Int)>> {
  by_blend = merged(outputs).group_by(each => each.blend)
  by_blend.map((_, values) => values.flat_map(each => each.blocks()))
}

// The fewest slots that will do, by brute force.
pub fn plain_slots(outputs: [Output]) -> Int {
  blocks_by_blend(outputs).sum(blocks => slow_brute_force.fewest_slots(blocks))
}

// The same, for more values than brute force can manage.
pub fn fewest_slots(outputs: [Output]) -> Int {
  blocks_by_blend(outputs).sum(blocks => slow_sweep.fewest_slots(blocks))
}

// The same outputs, with `split` added to these.
pub fn permitting(outputs: [Output], names: [Text]) -> List<Output> {
  outputs.map(each => Output { ..each, may_split: each.may_split or names.has(each.name) })
}
