// Checks each statement in the message for a shortage, on drawn pipelines. It uses none of the
// program's code but main.
import random
import server/scenarios { CommandResult, run_command }
import ./command { plenty, with_tool }
import ./drawn { Output, blends, draw_outputs, fewest_slots, input_for, merged, permitting }
import ./helpers { number_after }
import ./slow_sweep

// Runs the command, and counts how often it has made each kind of statement. The grid has
// `reserved` slots as well as those that a test asks for.
type Checker { rng: random.Rng, reserved: Int = 0, seen: Map<Text, Int> = Map() }

fn Checker.run(edit self, outputs: [Output], slots: Int, steps: Int) -> CommandResult {
  options = "--reserve {@reserved} --slots {@reserved + slots} --steps {steps}"
  run_command(options, input: input_for(outputs, edit @rng))
}

fn slots(count: Int) -> Text {
  if count == 1 { "1 slot" } else { "{count} slots" }
}

fn parts(count: Int) -> Text {
  if count == 1 { "1 part" } else { "{count} parts" }
}

// `limit` has to be too few slots.
fn Checker.check_message(edit self, outputs: [Output], limit: Int, steps: Int) {
  result = @run(outputs, limit, steps)
  expect result.stdout == ""
  expect @run(outputs, limit, steps) == result

  used_blends = blends.filter(blend => merged(outputs).any(each => each.blend == blend))
  paragraphs = result.stderr.split_text("\n\n").list()
  expect paragraphs.size == used_blends.size + 2

  var least = 0
  for at, blend in used_blends {
    least += @check_need(paragraphs[1 + at], outputs.filter(each => each.blend == blend))
  }

  (headline, second_line) = paragraphs[0].cut('\n')
  @check_headline(headline, @reserved + least, @reserved + fewest_slots(outputs), @reserved + limit)
  expect (second_line else "") == if @reserved > 0 { "Reserved {slots(@reserved)}." } else { "" }

  ending = paragraphs[paragraphs.size - 1]
  advice = ending.trim_prefix("Different blending modes can't share a slot.\n")
  expect (advice != ending) == (used_blends.size > 1)

  if least > limit {
    expect result.exit_code == 1
    @check_advice(advice.trim_end(), outputs, limit, steps)
  } else {
    expect result.exit_code == 3 and steps < plenty
    expect advice == "They may still fit. Try a larger --steps.\n"
  }
}

fn Checker.check_headline(edit self, headline: Str, least: Int, fewest: Int, limit: Int) {
  start = headline.trim_prefix("slotpack: ").strip_suffix(", and the limit is {limit}.")
    else panic("the limit is missing from `{headline}`")
  if least <= limit {
    @seen.increment("undecided")
    reached = number_after(start, "It reached ")
    expect start == "the search ran out of steps. It reached {slots(reached)}"
    expect reached >= fewest
  } else if start.contains("at least") {
    @seen.increment("at least")
    expect start == "the values need at least {slots(least)}"
  } else {
    @seen.increment("exactly")
    expect start == "the values need {slots(least)}" and least == fewest
  }
}

// Checks the paragraph about one blending mode's outputs, and returns the slots that it asks for.
fn Checker.check_need(edit self, paragraph: Str, outputs: [Output]) -> Int {
  lines = paragraph.lines()
  need = number_after(lines[0], "at least ")
  expect need <= fewest_slots(outputs)
  reason = lines[0].strip_prefix("{outputs[0].blend} needs at least {slots(need)}, because ")
    else panic("`{lines[0]}` is about something else")
  @check_reason(reason, need, outputs)

  largest_first = merged(outputs).sorted_by(each => (-each.part_count(), each.names(outputs)))
  expect lines[1..].map(line => line.words().list().join(" "))
    == largest_first.map(value => row_for(value, outputs))
  need
}

// A reason has to be true, and has to account for all of the slots that are needed.
fn Checker.check_reason(edit self, reason: Str, need: Int, outputs: [Output]) {
  values = merged(outputs)
  blocks = values.flat_map(each => each.blocks())
  if reason.starts_with("it has ") {
    @seen.increment("parts")
    total = values.sum(each => each.part_count())
    expect reason == "it has {parts(total)}:" and need == total.ceil_div(4)
  } else if reason == "too few of its wide values can lie side by side:" {
    @seen.increment("wide")
    expect need <= slow_sweep.fewest_slots(blocks.filter(block => block.0 > 1))
  } else if reason.starts_with("the search ") {
    @seen.increment("tried")
    expect reason == "the search ruled out every arrangement in {slots(need - 1)}:"
  } else {
    name = reason.cut(' ').0
    value = values.first_where(each => each.names(outputs)[0] == name) else panic("no such name")
    (width, height) = value.blocks()[0]
    full = blocks.sum(block => if block.0 == 4 { block.1 } else { 0 })
    rest = if full > 0 { ", and values that are four parts wide fill {full} more" } else { "" }
    @seen.increment(if full > 0 { "tall and full" } else { "tall" })
    expect reason == "{name} spans {slots(height)} in a row{rest}:"
    expect width < 4 and need == height + full
  }
}

fn row_for(value: Output, outputs: [Output]) -> Text {
  var readers = List<Text>()
  for stage, consumer in ["a", "b"] {
    if outputs.any(each => each.group == value.group and each.is_in[stage + 1]) {
      readers.push(consumer)
    }
  }

  var row = "{value.names(outputs).join(" = ")} {value.type_word()}"
  if value.is_indexed() { row.add(" indexed") }
  if value.may_split { row.add(" split") }
  "{row} {parts(value.part_count())} read by {readers.join(", ")}"
}

fn Checker.check_advice(edit self, advice: Str, outputs: [Output], limit: Int, steps: Int) {
  if advice == "Splitting more values wouldn't be enough." {
    @seen.increment("no splits")
    expect fewest_slots(permitting(outputs, outputs.map(each => each.name))) > limit
  } else if advice.starts_with("They would fit ") {
    @seen.increment("splits")
    suggested = suggested_names(advice)
    expect @run(permitting(outputs, suggested), limit, steps).exit_code == 0
    if steps < plenty { return }
    for shorter in shorter_lists(suggested, outputs) {
      expect fewest_slots(permitting(outputs, shorter)) > limit
    }
  } else {
    expect advice
      == "The search ran out of steps before it could tell whether more splitting would help."
    expect steps < plenty
  }
}

fn suggested_names(message: Str) -> List<Text> {
  (_, some(list)) = message.cut_text("They would fit with `split` on ") else return []
  list.trim_end().trim_suffix(".").split_text(", ").map(name => Text(name))
}

// Each way of leaving one merged value out of the suggested names.
fn shorter_lists(suggested: [Text], outputs: [Output]) -> List<List<Text>> {
  values = merged(outputs.filter(each => suggested.has(each.name)))
  values.map(value => suggested.filter(name => not value.names(outputs).has(name)))
}

fn Checker.check_drawn(edit self) {
  var outputs = draw_outputs(edit @rng, 1 + @rng.below(12), 4)
  if @rng.below(3) == 0 { outputs = outputs.map(each => each.made_awkward()) }
  limit = fewest_slots(outputs) - [1, 1, 1, 2, 4][@rng.below(5)]
  steps = [0, 3, plenty, plenty][@rng.below(4)]
  if limit >= 0 { @check_message(outputs, limit, steps) }
}

test "all that a shortage's message says is true" (seed: u64) with scenarios {
  set_time_limit(120s)
  with_tool(() => {
    var checker = Checker { rng: random.new(seed) }
    checker.check_drawn()
  })
}

test "it's true beside reserved slots too" (seed: u64) with scenarios {
  set_time_limit(120s)
  with_tool(() => {
    var checker = Checker { rng: random.new(seed) }
    checker.reserved = [1, 2, 9, 500][checker.rng.below(4)]
    checker.check_drawn()
  })
}

test "each kind of headline, reason and advice is drawn, and is true" with scenarios {
  set_time_limit(120s)
  with_tool(() => {
    var checker = Checker { rng: random.new(1), reserved: each(0, 3) }
    for _ in 0..1000 { checker.check_drawn() }

    headlines = ["at least", "exactly", "undecided"]
    reasons = ["parts", "wide", "tall", "tall and full", "tried"]
    kinds = headlines[..] + reasons + ["splits", "no splits"]
    expect kinds.filter(kind => (checker.seen.get(kind) else 0) < 5) == []
  })
}

test "a long list of suggested splits works, and none of them could be left out" with scenarios {
  set_time_limit(120s)
  with_tool(() => {
    var checker = Checker { rng: random.new(2) }, long_lists = 0
    for _ in 0..150 {
      drawn = draw_outputs(edit checker.rng, 10 + checker.rng.below(31), 3)
      outputs = drawn.map(each => Output { ..each, may_split: false })
      used = number_after(checker.run(outputs, 1000, plenty).stdout, "Used ")
      limit = max(used - 1 - checker.rng.below(4), 0)
      suggested = suggested_names(checker.run(outputs, limit, plenty).stderr)
      if suggested.is_empty() { continue }

      expect checker.run(permitting(outputs, suggested), limit, plenty).exit_code == 0
      lists = shorter_lists(suggested, outputs)
      if lists.size > 1 { long_lists += 1 }
      for shorter in lists {
        expect checker.run(permitting(outputs, shorter), limit, plenty).exit_code == 1
      }
    }

    expect long_lists >= 30
  })
}
