// Matches the consumers' inputs with the producer's outputs, removes the outputs that nobody reads,
// and merges the declared duplicates.
import graph { UnionFind }
import ./pipeline { Declaration, Origin, Pipeline, Stage, refuse }
import ./value { Blend, ValueType }

// A value that has to be passed. It has several names if duplicates were merged into it.
pub data Varying {
  names: List<Text>,
  value_type: ValueType,
  blend: Blend,
  is_indexed: Bool,
  may_split: Bool,
}

// The varyings are in order of name, so that the order of the declarations can't affect where they
// go. `varying_of` has an index into them for each output that's read, also in order of name.
pub data Interface { varyings: List<Varying> = [], varying_of: Map<Text, Size> = Map() }

pub fn Varying.name(self) -> Str { @names[0] }

// A stage's value is passed with the type and the blending that the stage expects, and is treated
// as indexed if the stage indexes it.
pub spec fn Interface.carries(self, name: Text, value: Declaration) -> Bool {
  @varying_of.get(name) is some(index)
    and @varyings.get(index) is some(varying)
    and varying.value_type == value.value_type
    and varying.blend == value.blend
    and (varying.is_indexed or not value.is_indexed)
}

// Whatever is passed is one of the producer's outputs, and may only be split if that permits it.
pub spec fn Interface.is_from(self, producer: Stage) -> Bool {
  every name, index in @varying_of {
    producer.values.get(name) is some(output)
      and @carries(name, output)
      and (output.may_split or not @varyings[index].may_split)
  }
}

pub fn link(pipeline: Pipeline) -> Interface {
  claim if succeeds { result.is_from(pipeline.producer) }
  claim if succeeds {
    every consumer in pipeline.consumers {
      every name, input in consumer.values { result.carries(name, input) }
    }
  }

  producer = pipeline.producer
  is_indexed = gather_inputs(pipeline)
  group_of = duplicate_groups(pipeline)

  var interface = Interface {}, varying_of_group = Map<Size, Size>()
  names = is_indexed.keys().sorted()
  for at, name in names {
    invariant interface.is_from(producer)
    invariant every done in names[..at] {
      interface.varying_of.get(done) is some(index)
        and (interface.varyings[index].is_indexed or is_indexed.get(done) != true)
    }

    index = varying_of_group.get_or_insert(group_of[name], interface.varyings.size)
    interface.add(producer, name, index, is_indexed[name])
  }

  interface
}

// Returns the names that are read, each with whether any consumer indexes it.
fn gather_inputs(pipeline: Pipeline) -> Map<Text, Bool> {
  claim if succeeds {
    every consumer in pipeline.consumers {
      every name, input in consumer.values { is_gathered(name, input, pipeline.producer, result) }
    }
  }

  var is_indexed = Map<Text, Bool>()
  for consumer in pipeline.consumers {
    for name, input in consumer.values {
      check_alike(input, find_output(pipeline.producer, name, input.origin), input.origin)
      is_indexed[name] = input.is_indexed or is_indexed.get(name) == true
    }
  }

  is_indexed
}

spec fn is_gathered(
  name: Text,
  input: Declaration,
  producer: Stage,
  is_indexed: Map<Text, Bool>,
) -> Bool {
  producer.values.get(name) is some(output)
    and output.value_type == input.value_type
    and output.blend == input.blend
    and is_indexed.get(name) is some(indexed)
    and (indexed or not input.is_indexed)
}

// Adds an output to the varying at `index`, which is a new one if that's just past the end.
fn Interface.add(edit self, producer: Stage, name: Text, index: Size, is_indexed: Bool) {
  proved require @is_from(producer)
  claim @is_from(producer)
  claim @varying_of.get(name) == index and (@varyings[index].is_indexed or not is_indexed)
  claim every other, at in old @varying_of {
    other == name
      or @varying_of.get(other) == at
        and (@varyings[at].is_indexed or not (old @varyings)[at].is_indexed)
  }

  output = producer.values[name]
  Declaration { value_type, blend, may_split, .. } = output
  if index == @varyings.size {
    @varyings.push(Varying { names: [], value_type, blend, is_indexed, may_split })
  }

  // A merged value has to suit every one of its names.
  edit varying = @varyings[index]
  if varying.value_type != value_type or varying.blend != blend { panic("duplicates are alike") }
  varying.names.push(name)
  if is_indexed or output.is_indexed { varying.is_indexed = true }
  if not may_split { varying.may_split = false }
  @varying_of[name] = index
}

// Gives each output a number, which it shares only with its duplicates and with theirs.
fn duplicate_groups(pipeline: Pipeline) -> Map<Text, Size> {
  var group_of = Map<Text, Size>(), groups = UnionFind.new()
  for name, _ in pipeline.producer.values { group_of[name] = group_of.size }

  for same in pipeline.duplicates {
    first = find_output(pipeline.producer, same.names[0], same.origin)
    for name in same.names[1..] {
      check_alike(find_output(pipeline.producer, name, same.origin), first, same.origin)
      _ = groups.union(group_of[name], group_of[first.name])
    }
  }

  for _, edit group in group_of { group = groups.find(group) }
  group_of
}

fn find_output(producer: Stage, name: Str, origin: Origin) -> read Declaration {
  producer.values.get(name) else refuse(origin, "`{producer.name}` has no output named `{name}`")
}

fn check_alike(value: Declaration, other: Declaration, origin: Origin) {
  if value.value_type != other.value_type or value.blend != other.blend {
    refuse(origin, "{describe(value)} doesn't match {describe(other)}, at {other.origin.text()}")
  }
}

fn describe(value: Declaration) -> Text {
  "`{value.name} {value.value_type.spelling()} {value.blend.word}`"
}
