// Matches the consumers' inputs with the producer's outputs, removes the outputs that nobody reads,
// and merges the declared duplicates.
import graph { UnionFind }
import ./pipeline { Declaration, Origin, Pipeline, Stage, refuse }
import ./value { Blend, ValueType }

// A value that has to be passed. It has several names if duplicates were merged into it.
pub data Varying {
  names: List<Text>,
  value_type: ValueType,
  blend: Blend,
  is_indexed: Bool,
  may_split: Bool,
}

// The varyings are in order of name, so that the order of the declarations can't affect where they
// go. `varying_of` has an index into them for each output that's read, also in order of name.
pub data Interface { varyings: List<Varying> = [], varying_of: Map<Text, Size> = Map() }

pub fn Varying.name(self) -> Str { @names[0] }

pub fn link(pipeline: Pipeline) -> Interface {
  producer = pipeline.producer
  var wanted = Set<Text>(), indexed = Set<Text>()
  for consumer in pipeline.consumers {
    for name, input in consumer.values {
      check_alike(input, find_output(producer, name, input.origin), input.origin)
      wanted.add(name)
      if input.is_indexed { indexed.add(name) }
    }
  }

  group_of = duplicate_groups(pipeline)
  var interface = Interface {}, varying_of_group = Map<Size, Size>()
  for name in wanted.keys().sorted() {
    output = producer.values[name]
    index = varying_of_group.get_or_insert(group_of[name], interface.varyings.size)
    interface.add(name, output, index, output.is_indexed or indexed.has(name))
  }

  interface
}

// Adds an output to the varying at `index`, which is a new one if that's just past the end.
fn Interface.add(edit self, name: Str, output: Declaration, index: Size, is_indexed: Bool) {
  Declaration { value_type, blend, may_split, .. } = output
  if index == @varyings.size {
    @varyings.push(Varying { names: [], value_type, blend, is_indexed, may_split })
  }

  // A merged value has to suit every one of its names.
  edit varying = @varyings[index]
  varying.names.push(name)
  if is_indexed { varying.is_indexed = true }
  if not may_split { varying.may_split = false }
  @varying_of[name] = index
}

// Gives each output a number, which it shares only with its duplicates and with theirs.
fn duplicate_groups(pipeline: Pipeline) -> Map<Text, Size> {
  var group_of = Map<Text, Size>(), groups = UnionFind.new()
  for name, _ in pipeline.producer.values { group_of[name] = group_of.size }

  for same in pipeline.duplicates {
    first = find_output(pipeline.producer, same.names[0], same.origin)
    for name in same.names[1..] {
      check_alike(find_output(pipeline.producer, name, same.origin), first, same.origin)
      _ = groups.union(group_of[name], group_of[first.name])
    }
  }

  for _, edit group in group_of { group = groups.find(group) }
  group_of
}

fn find_output(producer: Stage, name: Str, origin: Origin) -> read Declaration {
  producer.values.get(name) else refuse(origin, "`{producer.name}` has no output named `{name}`")
}

fn check_alike(value: Declaration, other: Declaration, origin: Origin) {
  if value.value_type != other.value_type or value.blend != other.blend {
    refuse(origin, "{describe(value)} doesn't match {describe(other)}, at {other.origin.text()}")
  }
}

fn describe(value: Declaration) -> Text {
  "`{value.name} {value.value_type.spelling()} {value.blend.word}`"
}
