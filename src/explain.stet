// Explains why values weren't packed, and what would help.
import unicode
import ./earlier { Earlier }
import ./keep { Kept }
import ./link { Varying }
import ./pack { Limits, Need, Shortage }
import ./pipeline { Stage }
import ./suggest
import ./value { parts_per_slot }
import ./wording { reserved_line, widened }

pub fn explain(
  shortage: Shortage,
  varyings: [Varying],
  consumers: [Stage],
  limits: Limits,
  earlier: Earlier,
) -> Text {
  var readers = Map<Text, List<Text>>()
  for consumer in consumers {
    for name, _ in consumer.values { readers.get_or_insert(name, []).push(consumer.name) }
  }

  var text = headline(shortage, limits)
  if reserved_line(limits.reserved) is some(line) { text.add("\n{line}") }
  for need in shortage.needs {
    members = need.members.map(index => varyings[index])
    text.add("\n\n{need.blend.word} needs at least {slots(need.bound.slots)}, ")
    text.add("because {reason(need, members)}:")

    largest_first = need.members.sorted_by(index => -varyings[index].value_type.part_count())
    text.add(list_values(largest_first, varyings, shortage.kept, readers))
  }

  text.add("\n")
  if shortage.needs.size > 1 { text.add("\nDifferent blending modes can't share a slot.") }
  if shortage.least > pack.least_slots(shortage.needs, limits) {
    text.add("\nWith the kept places they need at least {slots(shortage.least)}, ")
    text.add("because {kept_reason(shortage, varyings)}.")
  }

  text.add("\n{advice(shortage, varyings, limits, earlier)}")
  if not shortage.kept.is_empty() and pack.fits(varyings, limits, Earlier {}) {
    text.add("\nThey would fit without --keep.")
  }

  text
}

fn headline(shortage: Shortage, limits: Limits) -> Text {
  least = shortage.least
  if not shortage.is_certain(limits) and shortage.found is some(found) {
    return "the search ran out of steps. It reached {slots(found)}, and the limit is {limits.slots.with_commas()}."
  }

  amount = if shortage.found == least { slots(least) } else { "at least {slots(least)}" }
  "the values need {amount}, and the limit is {limits.slots.with_commas()}."
}

fn reason(need: Need, members: [Varying]) -> Text {
  match need.bound.reason {
    :parts => "it has {parts(members.sum(varying => varying.value_type.part_count()))}"
    :tall => {
      narrow = members.filter(varying => pack.finest_shape(varying).width < parts_per_slot)
      tallest = narrow.max_by(varying => pack.finest_shape(varying).height)
        else panic("this reason comes from a narrow block")
      height = pack.finest_shape(tallest).height
      rest = need.bound.slots - height
      others = if rest > 0 {
        ", and values that are four parts wide fill {rest.with_commas()} more"
      } else {
        ""
      }

      "{tallest.name()} spans {slots(height)} in a row{others}"
    }
    :wide => "too few of its wide values can lie side by side"
    :tried => ruled_out(need.bound.slots)
    :kept => panic("a need takes no account of the kept values")
  }
}

fn kept_reason(shortage: Shortage, varyings: [Varying]) -> Text {
  for owner, stay in shortage.kept {
    if stay.end_slot() == shortage.least {
      return "{varyings[owner].name()} reaches slot[{stay.end_slot() - 1}]"
    }
  }

  ruled_out(shortage.least)
}

fn ruled_out(least: Int) -> Text {
  "the search ruled out every arrangement in {slots(least - 1)}"
}

fn list_values(
  indexes: [Size],
  varyings: [Varying],
  kept: Kept,
  readers: Map<Text, List<Text>>,
) -> Text {
  names = indexes.map(index => varyings[index].names.join(" = "))
  var width: Size = 0, text = ""
  for name in names { width = widened(width, name) }

  rows = indexes.map(index => describe(varyings[index], kept.has(index), readers))
  for at, line in unicode.format_table(rows, [:left, :right]).lines() {
    text.add("\n  {names[at].pad_end(width)}  {line}")
  }

  text
}

fn describe(varying: Varying, is_kept: Bool, readers: Map<Text, List<Text>>) -> List<Text> {
  var declared = varying.value_type.spelling()
  if varying.is_indexed { declared.add(" indexed") }
  if varying.may_split { declared.add(" split") }
  if is_kept { declared.add(" kept") }

  stages = Set.of(varying.names.flat_map(name => readers[name])).keys().sorted()
  size = parts(varying.value_type.part_count())
  [declared, size, "read by {stages.join(", ")}"]
}

fn advice(shortage: Shortage, varyings: [Varying], limits: Limits, earlier: Earlier) -> Text {
  if not shortage.is_certain(limits) { return "They may still fit. Try a larger --steps." }

  match suggest.splits(varyings, limits, earlier) {
    :found(indexes) => {
      names = indexes.flat_map(index => varyings[index].names)
      "They would fit with `split` on {names.join(", ")}."
    }
    :impossible => "Splitting more values wouldn't be enough."
    :gave_up =>
      "The search ran out of steps before it could tell whether more splitting would help."
  }
}

fn slots(count: Int) -> Text { count.with_noun("slot", "slots") }

fn parts(count: Int) -> Text { count.with_noun("part", "parts") }
