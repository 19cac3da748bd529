// Explains why values weren't packed, and what would help.
import unicode
import ./align { widened }
import ./earlier { Earlier }
import ./keep { Kept }
import ./link { Varying }
import ./pack { Limits, Need, Packing, Shortage }
import ./pipeline { Stage }
import ./report
import ./value { parts_per_slot }

pub fn explain(
  shortage: Shortage,
  varyings: [Varying],
  consumers: [Stage],
  limits: Limits,
  earlier: Earlier = Earlier {},
) -> Text {
  var readers = Map<Text, List<Text>>()
  for consumer in consumers {
    for name, _ in consumer.values { readers.get_or_insert(name, []).push(consumer.name) }
  }

  var text = headline(shortage, limits)
  if report.reserved_line(limits) is some(line) { text.add("\n{line}") }
  for need in shortage.needs {
    members = need.members.map(index => varyings[index])
    text.add("\n\n{need.blend.word} needs at least {slots(need.bound.slots)}, ")
    text.add("because {reason(need, members)}:")

    largest_first = need.members.sorted_by(index => -varyings[index].value_type.part_count())
    text.add(list_values(largest_first, varyings, shortage.kept, readers))
  }

  text.add("\n")
  if shortage.needs.size > 1 { text.add("\nDifferent blending modes can't share a slot.") }
  if shortage.least > pack.least_slots(shortage.needs, limits) {
    text.add("\nWith the kept places they need at least {slots(shortage.least)}, ")
    text.add("because {kept_reason(shortage, varyings)}.")
  }

  text.add("\n{advice(shortage, varyings, limits, earlier)}")
  if not shortage.kept.is_empty() and fits(varyings, limits, Earlier {}) {
    text.add("\nThey would fit without --keep.")
  }

  text
}

fn headline(shortage: Shortage, limits: Limits) -> Text {
  least = shortage.least
  if not shortage.is_certain(limits) and shortage.found is some(found) {
    return "the search ran out of steps. It reached {slots(found)}, and the limit is {limits.slots.with_commas()}."
  }

  amount = if shortage.found == least { slots(least) } else { "at least {slots(least)}" }
  "the values need {amount}, and the limit is {limits.slots.with_commas()}."
}

fn reason(need: Need, members: [Varying]) -> Text {
  match need.bound.reason {
    :parts => "it has {parts(members.sum(varying => varying.value_type.part_count()))}"
    :tall => {
      narrow = members.filter(varying => pack.finest_shape(varying).width < parts_per_slot)
      tallest = narrow.max_by(varying => pack.finest_shape(varying).height)
        else panic("this reason comes from a narrow block")
      height = pack.finest_shape(tallest).height
      rest = need.bound.slots - height
      others = if rest > 0 {
        ", and values that are four parts wide fill {rest.with_commas()} more"
      } else {
        ""
      }

      "{tallest.name()} spans {slots(height)} in a row{others}"
    }
    :wide => "too few of its wide values can lie side by side"
    :tried => ruled_out(need.bound.slots)
    :kept => panic("a need takes no account of the kept values")
  }
}

fn kept_reason(shortage: Shortage, varyings: [Varying]) -> Text {
  for owner, stay in shortage.kept {
    if stay.end_slot() == shortage.least {
      return "{varyings[owner].name()} reaches slot[{stay.end_slot() - 1}]"
    }
  }

  ruled_out(shortage.least)
}

fn ruled_out(least: Int) -> Text {
  "the search ruled out every arrangement in {slots(least - 1)}"
}

fn list_values(
  indexes: [Size],
  varyings: [Varying],
  kept: Kept,
  readers: Map<Text, List<Text>>,
) -> Text {
  names = indexes.map(index => varyings[index].names.join(" = "))
  var width: Size = 0, text = ""
  for name in names { width = widened(width, name) }

  rows = indexes.map(index => describe(varyings[index], kept.has(index), readers))
  for at, line in unicode.format_table(rows, [:left, :right]).lines() {
    text.add("\n  {names[at].pad_end(width)}  {line}")
  }

  text
}

fn describe(varying: Varying, is_kept: Bool, readers: Map<Text, List<Text>>) -> List<Text> {
  var declared = varying.value_type.spelling()
  if varying.is_indexed { declared.add(" indexed") }
  if varying.may_split { declared.add(" split") }
  if is_kept { declared.add(" kept") }

  stages = Set.of(varying.names.flat_map(name => readers[name])).keys().sorted()
  size = parts(varying.value_type.part_count())
  [declared, size, "read by {stages.join(", ")}"]
}

fn advice(shortage: Shortage, varyings: [Varying], limits: Limits, earlier: Earlier) -> Text {
  if not shortage.is_certain(limits) { return "They may still fit. Try a larger --steps." }

  (permitted, packing) = permit_enough(varyings, limits, earlier) catch no_room {
    if no_room.is_certain { return "Splitting more values wouldn't be enough." }
    return "The search ran out of steps before it could tell whether more splitting would help."
  }

  // Each list of values that's suggested has been tried, so following the advice always works.
  candidates = permitted.filter(index => packing.layout.is_split(index))
  var enough = permitted
  var low = 1, high = candidates.size + 1
  while low < high {
    middle = (low + high) / 2
    if fits(permitting(varyings, candidates[..middle]), limits, earlier) {
      enough = copy candidates[..middle]
      high = middle
    } else {
      low = middle + 1
    }
  }

  needed = without_needless(varyings, enough, limits, earlier)
  if needed.size < enough.size and fits(permitting(varyings, needed), limits, earlier) {
    enough = needed
  }

  "They would fit with `split` on {enough.flat_map(index => varyings[index].names).join(", ")}."
}

type NoRoom { is_certain: Bool }

// Returns values that it's enough to permit splitting, and how they're packed then. That's usually
// all of them. But a permission can hurt if it brings a value back to its earlier place, so each
// choice of those is tried. The tries share one search's steps, and pay for the slots and values.
fn permit_enough(varyings: [Varying], limits: Limits, earlier: Earlier) -> (List<Int>, Packing) {
  whole =
    List.filled_by(varyings.size, index => index).filter(index => not varyings[index].may_split)
  var is_certain = true
  _ = {
    return (whole, pack.pack(permitting(varyings, whole), limits, earlier))
  } catch freest {
    is_certain = freest.is_certain(limits)
  }

  returning = whole.filter(index => keep.could_return(varyings[index], earlier, limits.reserved))
  if returning.is_empty() { fail NoRoom { is_certain } }

  var steps = limits.steps, withheld = Set.of(returning)
  if pack.find_room(permitting(varyings, whole), limits, Earlier {}, edit steps) is :impossible {
    fail NoRoom { is_certain: true }
  }

  loop {
    permitted = whole.filter(index => not withheld.has(index))
    trial = permitting(varyings, permitted)
    room = pack.find_room(trial, limits, earlier, edit steps)
    if room is :found(_) {
      packing = pack.pack(trial, limits, earlier) catch _ { fail NoRoom { is_certain: false } }
      return (permitted, packing)
    }

    if room is :gave_up { is_certain = false }

    // This counts down in binary.
    for index in returning {
      if withheld.swap_remove(index) { break }
      withheld.add(index)
    }

    if withheld.is_empty() { fail NoRoom { is_certain } }
    if steps < limits.unreserved() + varyings.size { fail NoRoom { is_certain: false } }
    steps -= limits.unreserved() + varyings.size
  }
}

// Leaves out each of the `enough` values that the rest fit without splitting, from the last to the
// first. The tries share one search's steps. Each also pays a step for every unreserved slot,
// since it may fill them all, so a very long list doesn't take quadratic time.
fn without_needless(
  varyings: [Varying],
  enough: [Int],
  limits: Limits,
  earlier: Earlier,
) -> List<Int> {
  var trial = permitting(varyings, enough), steps = limits.steps, is_settled = false
  while not is_settled {
    is_settled = true
    for index in reverse enough {
      if not trial[index].may_split { continue }
      if steps < limits.unreserved() { break }
      steps -= limits.unreserved()
      trial[index].may_split = false
      if pack.find_room(trial, limits, earlier, edit steps) is not :found(_) {
        trial[index].may_split = true
      } else if keep.could_return(trial[index], earlier, limits.reserved) {
        is_settled = false  // Its earlier place is free now, so the others get another try.
      }
    }
  }

  enough.filter(index => trial[index].may_split)
}

fn permitting(varyings: [Varying], indexes: [Int]) -> List<Varying> {
  var changed = copy varyings
  for index in indexes { changed[index].may_split = true }
  changed
}

fn fits(varyings: [Varying], limits: Limits, earlier: Earlier) -> Bool {
  _ = pack.pack(varyings, limits, earlier) catch Shortage { .. } { return false }
  true
}

fn slots(count: Int) -> Text { count.with_noun("slot", "slots") }

fn parts(count: Int) -> Text { count.with_noun("part", "parts") }
