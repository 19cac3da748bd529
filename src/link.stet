// Matches the consumers' inputs with the producer's outputs, removes the outputs that nobody reads,
// and merges the declared duplicates.
part proofs/link

import graph { UnionFind }
import ./pipeline { Declaration, Duplicates, Origin, Pipeline, Stage, refuse }
import ./value { Blend, ValueType }

// A value that has to be passed. It has several names if duplicates were merged into it.
pub data Varying {
  names: List<Text>,
  value_type: ValueType,
  blend: Blend,
  is_indexed: Bool,
  may_split: Bool,
}

// The varyings are in order of name, so that the order of the declarations can't affect where they
// go. `varying_of` has an index into them for each output that's read, also in order of name.
pub data Interface { varyings: List<Varying> = [], varying_of: Map<Text, Size> = Map() }

pub fn Varying.name(self) -> Str { @names[0] }

// A stage's value is passed with the type and the blending that the stage expects, and is treated
// as indexed if the stage indexes it.
pub spec fn Interface.carries(self, name: Text, value: Declaration) -> Bool {
  @varying_of.get(name) is some(index)
    and @varyings.get(index) is some(varying)
    and varying.value_type == value.value_type
    and varying.blend == value.blend
    and (varying.is_indexed or not value.is_indexed)
}

// Whatever is passed is one of the producer's outputs, and may only be split if that permits it.
pub spec fn Interface.is_from(self, producer: Stage) -> Bool {
  every name, index in @varying_of {
    producer.values.get(name) is some(output)
      and @carries(name, output)
      and (output.may_split or not @varyings[index].may_split)
  }
}

pub spec fn is_read(name: Text, consumers: [Stage]) -> Bool {
  any consumer in consumers { consumer.values.has(name) }
}

// `held` has a number for the data in each output, as it might be on some run of the producer.
pub spec fn is_as_declared(held: Map<Text, Size>, duplicates: [Duplicates]) -> Bool {
  every same in duplicates {
    every name in same.names { held.get(name) == held.get(same.names[0]) }
  }
}

// Two outputs are duplicates if the `same` lines leave no way for them to hold different data.
pub spec fn are_duplicates(a: Text, b: Text, duplicates: [Duplicates]) -> Bool {
  opaque
  every held: Map<Text, Size> {
    if is_as_declared(held, duplicates) { held.get(a) == held.get(b) }
  }
}

// Each varying has a name, and its names are just those that lead to it.
pub spec fn Interface.lists_its_names(self) -> Bool {
  has_no_others = every index, varying in @varyings {
    varying.names.size > 0 and every name in varying.names { @varying_of.get(name) == index }
  }

  has_no_others and every name, index in @varying_of {
    index < @varyings.size and @varyings[index].names.has(name)
  }
}

pub spec fn is_indexed_by(name: Text, stage: Stage) -> Bool {
  stage.values.get(name) is some(value) and value.is_indexed
}

// It's only indexed if a stage indexes it, and only kept whole if the producer asks for that.
// Either can cost slots.
pub spec fn Varying.has_no_needless_limits(self, pipeline: Pipeline) -> Bool {
  is_indexed = any name in @names {
    is_indexed_by(name, pipeline.producer)
      or any consumer in pipeline.consumers { is_indexed_by(name, consumer) }
  }

  is_kept_whole = any name in @names {
    pipeline.producer.values.get(name) is some(output) and not output.may_split
  }

  (is_indexed or not @is_indexed) and (is_kept_whole or @may_split)
}

pub fn link(pipeline: Pipeline) -> Interface {
  claim if succeeds { result.is_from(pipeline.producer) }
  claim if succeeds {
    every consumer in pipeline.consumers {
      every name, input in consumer.values { result.carries(name, input) }
    }
  }

  claim if succeeds {
    every varying in result.varyings { varying.has_no_needless_limits(pipeline) }
  }

  // Nothing is passed but the outputs that are read.
  claim if succeeds {
    result.lists_its_names()
      and every name, _ in result.varying_of { is_read(name, pipeline.consumers) }
  }

  // Duplicates are merged, and outputs that may differ never overwrite each other.
  claim if succeeds {
    every a, a_index in result.varying_of {
      every b, b_index in result.varying_of {
        (a_index == b_index) == are_duplicates(a, b, pipeline.duplicates)
      }
    }
  }

  producer = pipeline.producer
  is_indexed = gather_inputs(pipeline)
  group_of = duplicate_groups(pipeline)

  var interface = Interface {}, varying_of_group = Map<Size, Size>()
  names = is_indexed.keys().sorted()
  for at, name in names {
    invariant interface.is_from(producer)
    invariant interface.lists_its_names()
    invariant every varying in interface.varyings { varying.has_no_needless_limits(pipeline) }
    invariant every done, index in interface.varying_of {
      is_indexed.has(done)
        and group_of.get(done) is some(group)
        and varying_of_group.get(group) == index
    }

    invariant every _, index in varying_of_group { index < interface.varyings.size }
    invariant every a, a_index in varying_of_group {
      every b, b_index in varying_of_group { a == b or a_index != b_index }
    }

    invariant every done in names[..at] {
      interface.varying_of.get(done) is some(index)
        and (interface.varyings[index].is_indexed or is_indexed.get(done) != true)
    }

    index = varying_of_group.get_or_insert(group_of[name], interface.varyings.size)
    interface.add(pipeline, name, index, is_indexed[name])
  }

  interface
}

// Returns the names that are read, each with whether any consumer indexes it.
fn gather_inputs(pipeline: Pipeline) -> Map<Text, Bool> {
  claim if succeeds {
    every consumer in pipeline.consumers {
      every name, input in consumer.values { is_gathered(name, input, pipeline.producer, result) }
    }
  }

  claim if succeeds {
    every name, is_indexed in result {
      is_read(name, pipeline.consumers)
        and (not is_indexed or any consumer in pipeline.consumers { is_indexed_by(name, consumer) })
    }
  }

  var is_indexed = Map<Text, Bool>()
  for consumer in pipeline.consumers {
    for name, input in consumer.values {
      check_alike(input, find_output(pipeline.producer, name, input.origin), input.origin)
      is_indexed[name] = input.is_indexed or is_indexed.get(name) == true
    }
  }

  is_indexed
}

spec fn is_gathered(
  name: Text,
  input: Declaration,
  producer: Stage,
  is_indexed: Map<Text, Bool>,
) -> Bool {
  producer.values.get(name) is some(output)
    and output.value_type == input.value_type
    and output.blend == input.blend
    and is_indexed.get(name) is some(indexed)
    and (indexed or not input.is_indexed)
}

// Adds an output to the varying at `index`, which is a new one if that's just past the end.
fn Interface.add(edit self, pipeline: Pipeline, name: Text, index: Size, is_indexed: Bool) {
  proved require @is_from(pipeline.producer)
  proved require every varying in @varyings { varying.has_no_needless_limits(pipeline) }
  proved require not is_indexed
    or any consumer in pipeline.consumers { is_indexed_by(name, consumer) }
  proved require @lists_its_names(), not @varying_of.has(name) or @varying_of.get(name) == index
  claim @is_from(pipeline.producer)
  claim every varying in @varyings { varying.has_no_needless_limits(pipeline) }
  claim @lists_its_names()
  claim @varyings.size == max(old @varyings.size, index + 1)
  claim every other, at in @varying_of { other == name or (old @varying_of).get(other) == at }
  claim @varying_of.get(name) == index and (@varyings[index].is_indexed or not is_indexed)
  claim every other, at in old @varying_of {
    other == name
      or @varying_of.get(other) == at
        and (@varyings[at].is_indexed or not (old @varyings)[at].is_indexed)
  }

  output = pipeline.producer.values[name]
  Declaration { value_type, blend, may_split, .. } = output
  if index == @varyings.size {
    @varyings.push(Varying { names: [], value_type, blend, is_indexed, may_split })
  }

  // A merged value has to suit every one of its names.
  edit varying = @varyings[index]
  if varying.value_type != value_type or varying.blend != blend { panic("duplicates are alike") }
  varying.names.push(name)
  if is_indexed or output.is_indexed { varying.is_indexed = true }
  if not may_split { varying.may_split = false }
  @varying_of[name] = index
}

// Gives each output a number, which it shares only with its duplicates and with theirs.
fn duplicate_groups(pipeline: Pipeline) -> Map<Text, Size> {
  claim if succeeds {
    every a, a_group in result {
      every b, b_group in result {
        (a_group == b_group) == are_duplicates(a, b, pipeline.duplicates)
      }
    }
  }

  var group_of = Map<Text, Size>(), groups = UnionFind.new()
  for name, _ in pipeline.producer.values {
    invariant every done, number in group_of { number < group_of.size and not _rest.has(done) }

    group_of[name] = group_of.size
  }

  spec number_of = group_of
  for line, same in pipeline.duplicates {
    // A set holds nothing but duplicates, and each line so far lies within one set.
    invariant joins_only_duplicates(groups, group_of, pipeline.duplicates)
    invariant every done in pipeline.duplicates[..line] { joins_all(groups, group_of, done.names) }

    first = find_output(pipeline.producer, same.names[0], same.origin)
    for at in 1..same.names.size {
      invariant joins_all(groups, group_of, same.names[..at])

      name = same.names[at]
      check_alike(find_output(pipeline.producer, name, same.origin), first, same.origin)
      proof listed_are_duplicates(pipeline.duplicates, line, at)
      _ = groups.union(group_of[name], group_of[same.names[0]])
    }
  }

  labels = groups.labels(group_of.size)
  for _, edit group in group_of { group = labels[group] }
  prove every name, number in number_of { group_of.get(name) == groups.smallest_in_set(number) }

  // The groups are themselves one way for the outputs to hold data, so duplicates share a group.
  prove is_as_declared(group_of, pipeline.duplicates)
  group_of
}

fn find_output(producer: Stage, name: Str, origin: Origin) -> read Declaration {
  producer.values.get(name) else refuse(origin, "`{producer.name}` has no output named `{name}`")
}

fn check_alike(value: Declaration, other: Declaration, origin: Origin) {
  if value.value_type != other.value_type or value.blend != other.blend {
    refuse(origin, "{describe(value)} doesn't match {describe(other)}, at {other.origin.text()}")
  }
}

fn describe(value: Declaration) -> Text {
  "`{value.name} {value.value_type.spelling()} {value.blend.word}`"
}
