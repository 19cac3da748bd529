// Explains why values weren't packed, and what would help.
import unicode
import ./align { widened }
import ./earlier { Earlier }
import ./link { Varying }
import ./pack { Limits, Need, Shortage }
import ./pipeline { Stage }
import ./value { parts_per_slot }

pub fn explain(
  shortage: Shortage,
  varyings: [Varying],
  consumers: [Stage],
  limits: Limits,
) -> Text {
  var readers = Map<Text, List<Text>>()
  for consumer in consumers {
    for name, _ in consumer.values { readers.get_or_insert(name, []).push(consumer.name) }
  }

  var text = headline(shortage, limits)
  for need in shortage.needs {
    members = need.members.map(index => varyings[index])
    text.add("\n\n{need.blend.word} needs at least {slots(need.bound.slots)}, ")
    text.add("because {reason(need, members)}:")

    largest_first = members.sorted_by(varying => -varying.value_type.part_count())
    text.add(list_values(largest_first, readers))
  }

  text.add("\n")
  if shortage.needs.size > 1 { text.add("\nDifferent blending modes can't share a slot.") }
  text.add("\n{advice(shortage, varyings, limits)}")
  text
}

fn headline(shortage: Shortage, limits: Limits) -> Text {
  least = pack.least_slots(shortage.needs)
  if not shortage.is_certain(limits) and shortage.found is some(found) {
    return "the search ran out of steps. It reached {slots(found)}, and the limit is {limits.slots.with_commas()}."
  }

  amount = if shortage.found == least { slots(least) } else { "at least {slots(least)}" }
  "the values need {amount}, and the limit is {limits.slots.with_commas()}."
}

fn reason(need: Need, members: [Varying]) -> Text {
  match need.bound.reason {
    :parts => "it has {parts(members.sum(varying => varying.value_type.part_count()))}"
    :tall => {
      narrow = members.filter(varying => pack.finest_shape(varying).width < parts_per_slot)
      tallest = narrow.max_by(varying => pack.finest_shape(varying).height)
        else panic("this reason comes from a narrow block")
      height = pack.finest_shape(tallest).height
      rest = need.bound.slots - height
      others = if rest > 0 {
        ", and values that are four parts wide fill {rest.with_commas()} more"
      } else {
        ""
      }

      "{tallest.name()} spans {slots(height)} in a row{others}"
    }
    :wide => "too few of its wide values can lie side by side"
    :tried => "the search ruled out every arrangement in {slots(need.bound.slots - 1)}"
  }
}

fn list_values(varyings: [Varying], readers: Map<Text, List<Text>>) -> Text {
  names = varyings.map(varying => varying.names.join(" = "))
  var width: Size = 0, text = ""
  for name in names { width = widened(width, name) }

  rows = varyings.map(varying => describe(varying, readers))
  for at, line in unicode.format_table(rows, [:left, :right]).lines() {
    text.add("\n  {names[at].pad_end(width)}  {line}")
  }

  text
}

fn describe(varying: Varying, readers: Map<Text, List<Text>>) -> List<Text> {
  var declared = varying.value_type.spelling()
  if varying.is_indexed { declared.add(" indexed") }
  if varying.may_split { declared.add(" split") }

  stages = Set.of(varying.names.flat_map(name => readers[name])).keys().sorted()
  size = parts(varying.value_type.part_count())
  [declared, size, "read by {stages.join(", ")}"]
}

fn advice(shortage: Shortage, varyings: [Varying], limits: Limits) -> Text {
  if not shortage.is_certain(limits) { return "They may still fit. Try a larger --steps." }

  all = List.filled_by(varyings.size, index => index)
  packing = pack.pack(permitting(varyings, all), limits) catch freest {
    if freest.is_certain(limits) { return "Splitting more values wouldn't be enough." }
    return "The search ran out of steps before it could tell whether more splitting would help."
  }

  // Each list of values that's suggested has been tried, so following the advice always works.
  candidates = all.filter(index => packing.layout.is_split(index) and not varyings[index].may_split)
  var enough = all.filter(index => not varyings[index].may_split)
  var low = 1, high = candidates.size + 1
  while low < high {
    middle = (low + high) / 2
    if fits(permitting(varyings, candidates[..middle]), limits) {
      enough = copy candidates[..middle]
      high = middle
    } else {
      low = middle + 1
    }
  }

  needed = without_needless(varyings, enough, limits)
  if needed.size < enough.size and fits(permitting(varyings, needed), limits) { enough = needed }

  "They would fit with `split` on {enough.flat_map(index => varyings[index].names).join(", ")}."
}

// Leaves out each of the `enough` values that the rest fit without splitting, from the last to the
// first. The tries share one search's steps. Each also pays a step for every slot, since it may
// fill them all, so a very long list doesn't take quadratic time.
fn without_needless(varyings: [Varying], enough: [Int], limits: Limits) -> List<Int> {
  var trial = permitting(varyings, enough), steps = limits.steps
  for index in reverse enough {
    if steps < limits.slots { break }
    steps -= limits.slots
    trial[index].may_split = false
    if pack.find_room(trial, limits.slots, Earlier {}, edit steps) != :enough {
      trial[index].may_split = true
    }
  }

  enough.filter(index => trial[index].may_split)
}

fn permitting(varyings: [Varying], indexes: [Int]) -> List<Varying> {
  var changed = copy varyings
  for index in indexes { changed[index].may_split = true }
  changed
}

fn fits(varyings: [Varying], limits: Limits) -> Bool {
  _ = pack.pack(varyings, limits) catch Shortage { .. } { return false }
  true
}

fn slots(count: Int) -> Text { count.with_noun("slot", "slots") }

fn parts(count: Int) -> Text { count.with_noun("part", "parts") }
