// Writes what a successful run prints.
import ./link { Interface }
import ./maps { StageMap }
import ./pack { Limits, Packing }
import ./pipeline { Pipeline }

pub fn report(pipeline: Pipeline, interface: Interface, packing: Packing, limits: Limits) -> Text {
  proved require packing.layout.varyings == interface.varyings

  var text = summary(packing, limits)
  for name in pipeline.producer.values.keys().sorted() {
    if not interface.varying_of.has(name) { text.add("Removed {name}, which nobody reads.\n") }
  }

  for varying in interface.varyings {
    if varying.names.size > 1 { text.add("Merged {varying.names.join(" = ")}.\n") }
  }

  for index, varying in interface.varyings {
    if packing.layout.is_split(index) { text.add("Split {varying.names.join(" = ")}.\n") }
  }

  outputs = maps.producer_map(interface, packing.layout)
  add_map(edit text, "producer {pipeline.producer.name}", outputs)
  for consumer in pipeline.consumers {
    add_map(edit text, "consumer {consumer.name}", maps.consumer_map(consumer, outputs))
  }

  text
}

fn summary(packing: Packing, limits: Limits) -> Text {
  used = "Used {packing.layout.slots.with_commas()} of {limits.slots.with_noun("slot", "slots")}"
  if packing.least == packing.layout.slots { return "{used}, which is the fewest possible.\n" }
  "{used}. The search ran out of steps before it could rule out {packing.least.with_commas()}.\n"
}

fn add_map(edit text: Text, heading: Str, map: StageMap) {
  text.add("\n{heading}\n")
  for _, lines in map { text.add(lines) }
}
