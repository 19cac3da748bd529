// Writes what a successful run prints.
import ./changes
import ./earlier { Earlier }
import ./link { Interface }
import ./maps { StageMap }
import ./pack { Limits, Packing }
import ./pipeline { Pipeline }
import ./wording { reserved_line }

pub fn report(
  pipeline: Pipeline,
  interface: Interface,
  packing: Packing,
  limits: Limits,
  earlier: Earlier,
) -> Text {
  proved require packing.layout.varyings == interface.varyings

  var text = summary(packing, limits, earlier)
  if fewer_if_fresh(packing, limits) is some(slots) {
    text.add("A fresh packing would use {slots.with_commas()}.\n")
  }

  if reserved_line(limits.reserved) is some(line) { text.add("{line}\n") }
  for name in pipeline.producer.values.keys().sorted() {
    if not interface.varying_of.has(name) { text.add("Removed {name}, which nobody reads.\n") }
  }

  for varying in interface.varyings {
    if varying.names.size > 1 { text.add("Merged {varying.names.join(" = ")}.\n") }
  }

  for index, varying in interface.varyings {
    if packing.layout.is_split(index) { text.add("Split {varying.names.join(" = ")}.\n") }
  }

  if packing.may_split_less {
    text.add("The search ran out of steps, so a larger --steps may split less.\n")
  }

  if earlier.is_given() {
    text.add(list_changes(earlier, pipeline, interface, packing))
  }

  outputs = maps.producer_map(interface, packing.layout)
  add_map(edit text, "producer {pipeline.producer.name}", outputs)
  for consumer in pipeline.consumers {
    add_map(edit text, "consumer {consumer.name}", maps.consumer_map(consumer, outputs))
  }

  text
}

fn summary(packing: Packing, limits: Limits, earlier: Earlier) -> Text {
  used = "Used {packing.layout.slots.with_commas()} of {limits.slots.with_noun("slot", "slots")}"
  fewest = if earlier.is_given() {
    "the fewest with the kept places"
  } else {
    "the fewest possible"
  }

  if packing.least == packing.layout.slots { return "{used}, which is {fewest}.\n" }
  "{used}. The search ran out of steps before it could rule out {packing.least.with_commas()}.\n"
}

// If nothing was kept, the packing is already a fresh one.
fn fewer_if_fresh(packing: Packing, limits: Limits) -> Size? {
  if packing.kept.is_empty() { return none }
  fewer = Limits { ..limits, slots: packing.layout.slots - 1 }
  fresh = pack.pack(packing.layout.varyings, fewer) catch _ { return none }
  fresh.layout.slots
}

fn list_changes(
  earlier: Earlier,
  pipeline: Pipeline,
  interface: Interface,
  packing: Packing,
) -> Text {
  var text = ""
  moved = changes.moved(earlier, interface, packing.layout, packing.kept)
  for name in moved { text.add("Moved {name}.\n") }
  for stage in changes.dropped(earlier, pipeline) { text.add("Dropped {stage}.\n") }

  stages = changes.to_rebuild(earlier, pipeline, interface, moved)
  text
    + if stages.is_empty() {
      "No stage needs rebuilding, unless its own declarations changed.\n"
    } else {
      "Rebuild {stages.join(", ")}.\n"
    }
}

fn add_map(edit text: Text, heading: Str, map: StageMap) {
  text.add("\n{heading}\n")
  for _, lines in map { text.add(lines) }
}
