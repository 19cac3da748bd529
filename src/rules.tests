// Checks the rules in NOTES.md against what the command prints for drawn pipelines. It uses none of
// the program's code but main.
import random
import server/scenarios { CommandResult, run_command, write_file }
import ./command { plenty, with_tool }
import ./drawn {
  Output, blends, draw_outputs, fewest_slots, input_for, merged, plain_slots, stages,
}
import ./helpers { number_after }
import ./printed { Place, check_rules, read_map }

fn check_maps(text: Str, outputs: [Output], slots: Int) {
  blend_of = check_rules(text, outputs, slots)
  expect text.starts_with("Used {blend_of.size} of ")

  // Each blending mode has one run of slots, in a fixed order.
  expect List.filled_by(blend_of.size, slot => blends.find(blend_of[slot]) else -1).is_sorted()
}

fn check_removed_and_merged(text: Str, outputs: [Output]) {
  unread = outputs.filter(each => not each.is_read()).map(each => each.name).sorted()
  expect text.lines().filter(line => line.starts_with("Removed ")).map(line => Text(line))
    == unread.map(name => "Removed {name}, which nobody reads.")

  groups = merged(outputs).map(value => value.names(outputs)).filter(names => names.size > 1)
  expect text.lines().filter(line => line.starts_with("Merged ")).map(line => Text(line))
    == groups.sorted().map(names => "Merged {names.join(" = ")}.")
}

test "the drawn pipelines have every blending mode, and every kind of number" {
  var rng = random.new(1), outputs = List<Output>()
  for _ in 0..50 { outputs.append(merged(draw_outputs(edit rng, 6, 4))) }
  expect Set.of(outputs.map(each => each.blend)).size == 7
  expect Set.of(outputs.map(each => each.scalar)).size == 3
}

test "the printed maps keep every rule, however short the search is" (seed: u64) with scenarios {
  var rng = random.new(seed)
  outputs = draw_outputs(edit rng, 1 + rng.below(12), 4)
  arguments = "--slots 200 --steps {[0, 3, 1000][rng.below(3)]}"
  (input, reordered) = (input_for(outputs, edit rng), input_for(outputs, edit rng))
  with_tool(() => {
    text = run_command(arguments, input: input).stdout
    check_maps(text, outputs, 200)
    check_removed_and_merged(text, outputs)

    // Only the consumers' order can differ.
    again = run_command(arguments, input: reordered).stdout
    expect again.lines().sorted() == text.lines().sorted()
  })
}

test "there's a shortage just when the plain version finds one" (seed: u64) with scenarios {
  var rng = random.new(seed)
  outputs = draw_outputs(edit rng, 1 + rng.below(4), 2)
  input = input_for(outputs, edit rng)
  slots = plain_slots(outputs)
  with_tool(() => {
    check_maps(run_command("--slots {slots}", input: input).stdout, outputs, slots)
    if slots > 0 {
      expect run_command("--slots {slots - 1}", input: input).exit_code == 1
    }
  })
}

test "the summary is true, and a tighter grid moves nothing" (seed: u64) with scenarios {
  set_time_limit(120s)
  var rng = random.new(seed)
  var outputs = draw_outputs(edit rng, 1 + rng.below(12), 4)
  if rng.below(2) == 0 { outputs = outputs.map(each => each.made_awkward()) }
  (input, steps) = (input_for(outputs, edit rng), [0, 3, plenty][rng.below(3)])
  fewest = fewest_slots(outputs)
  with_tool(() => {
    lines = run_command("--slots 200 --steps {steps}", input: input).stdout
      .lines()
      .map(line => Text(line))
    used = number_after(lines[0], "Used ")
    if lines[0] != "Used {fewest} of 200 slots, which is the fewest possible." {
      least = number_after(lines[0].trim_suffix("."), "rule out ")
      expect lines[0]
        == "Used {used} of 200 slots. The search ran out of steps before it could rule out {least}."
      expect steps < plenty and least < used and least <= fewest
    }

    tight = run_command("--slots {used} --steps {steps}", input: input).stdout
    expect tight.lines()[1..].join("\n") == lines[1..].join("\n")
  })
}

test "reserving slots adds to every slot number and to the count, and does no more" (seed: u64)
    with scenarios {
  var rng = random.new(seed)
  outputs = draw_outputs(edit rng, 1 + rng.below(12), 4)
  (input, steps) = (input_for(outputs, edit rng), [0, 3, 1000][rng.below(3)])
  reserved = [1, 2, 9, 500][rng.below(4)]
  with_tool(() => {
    from_zero = run_command("--slots 200 --steps {steps}", input: input).stdout
    used = reserved + number_after(from_zero, "Used ")
    text = run_command("--reserve {reserved} --slots {used} --steps {steps}", input: input).stdout
    _ = check_rules(text, outputs, used, reserved)
    check_removed_and_merged(text, outputs)
    expect number_after(text, "Used ") == used and number_after(text, "\nReserved ") == reserved
    expect text.contains("the fewest possible") == from_zero.contains("the fewest possible")

    places = read_map(text, stages[0], outputs)
    for number, place in read_map(from_zero, stages[0], outputs) {
      expect places[number] == Place { ..place, slot: place.slot + reserved }
    }
  })
}

test "a long name doesn't pad the other lines, in the maps or in a shortage" (seed: u64)
    with scenarios {
  var rng = random.new(seed)
  outputs = draw_outputs(edit rng, 2 + rng.below(8), 4)
    .map(each => Output { ..each, name: each.name + "x".repeat([0, 0, 30, 75, 500][rng.below(5)]) })
  input = input_for(outputs, edit rng)
  with_tool(() => {
    maps = run_command("--slots 200", input: input).stdout
    check_maps(maps, outputs, 200)

    message = run_command("--slots 0", input: input).stderr
    too_wide = " ".repeat(100)
    expect not maps.contains(too_wide) and not message.contains(too_wide)
  })
}

// Gives each line its own indent, comment and ending, and some of them a byte-order mark.
fn restyled(input: Str, edit rng: random.Rng) -> Text {
  var text = ""
  for line in input.lines() {
    text.add(["", "\u{feff}"][rng.below(2)])
    text.add(["", " ", "\t", "\t  "][rng.below(4)])
    text.add(line)
    text.add(["", "#", " # in v0 float", "\t# é # é"][rng.below(4)])
    text.add(["\n", "\r\n", "\r"][rng.below(3)])
  }

  text
}

test "comments, marks and line endings change neither the maps nor a mistake's line" (seed: u64)
    with scenarios {
  var rng = random.new(seed)
  input = input_for(draw_outputs(edit rng, 5, 4), edit rng) + each("", "in missing float\n")
  with_tool(() => {
    expect run_command("--slots 200", input: restyled(input, edit rng))
      == run_command("--slots 200", input: input)
  })
}

// Shares out the stages among files, some of which may get none.
fn in_files(input: Str, edit rng: random.Rng) -> List<Text> {
  var files = List.filled(1 + rng.below(4), Text("")), at = 0
  for line in input.lines() {
    if stages.has(line) { at = rng.below(files.size) }
    files[at].add("{line}\n")
  }

  files.map(text => restyled(["", "\n", "# consumer c\n"][rng.below(3)] + text, edit rng))
}

fn run_by_name(files: [Text]) -> CommandResult {
  var arguments = "--slots 200"
  for at, text in files {
    write_file("file{at}", text)
    arguments.add(" file{at}")
  }

  run_command(arguments)
}

test "there are maps just if every file has a stage among them" (seed: u64) with scenarios {
  var rng = random.new(seed)
  outputs = draw_outputs(edit rng, 5, 4)
  files = in_files(input_for(outputs, edit rng), edit rng)
  with_tool(() => {
    result = run_by_name(files)
    if files.find_where(text => not stages.any(heading => text.contains(heading))) is some(at) {
      stderr = "slotpack: file{at}: this file declares no stage\n"
      expect result == CommandResult { exit_code: 2, stderr }
    } else {
      check_maps(result.stdout, outputs, 200)
    }
  })
}

test "files that are accepted by name give the same maps when they're joined" (seed: u64)
    with scenarios {
  var rng = random.new(seed)
  files = in_files(input_for(draw_outputs(edit rng, 5, 4), edit rng), edit rng)
    .filter(text => stages.any(heading => text.contains(heading)))
    .map(text => ["", "", "\n", "\u{feff}"][rng.below(4)] + text)
  with_tool(() => {
    named = run_by_name(files)
    expect (named.exit_code == 0) == files.all(text => not text.starts_with("\u{feff}\u{feff}"))
    if named.exit_code == 0 {
      expect run_command("--slots 200", input: files.join("")) == named
    }
  })
}

type OutsideAscii = Char where Int(it) > 127

test "any character outside ASCII is named before its line's other mistakes, unless in a comment" (
  seed: u64,
  char: OutsideAscii,
) with scenarios {
  var rng = random.new(seed)
  input = input_for(draw_outputs(edit rng, 5, 4), edit rng)
  lines = input.lines()
  at = rng.below(lines.size)
  line = " {lines[at]}"
  cut = 1 + rng.below(line.size)
  damaged = "{line[..cut]}{char}{["", "é", " ?"][rng.below(3)]}{line[cut..]}"
  with_damage = List.filled_by(lines.size, i => if i == at { damaged } else { Text(lines[i]) })
  with_tool(() => {
    refused = run_command("", input: restyled(with_damage.join("\n"), edit rng))
    expect refused.exit_code == 2 and refused.stdout == ""
    (origin, some(rest)) = refused.stderr.cut_text(" U+") else panic("there's no code")
    code = rest.cut(' ').0
    expect origin == "slotpack: <stdin>:{at + 1}:"
    expect code.size >= 4 and code == code.upper_ascii() and code.parse_digits(16) == Int(char)

    expect run_command("--slots 200", input: input.replace("\n", "#{damaged}\n"))
      == run_command("--slots 200", input: input)
  })
}

test "damaged input is refused or packed, and never causes a panic" (seed: u64, byte: u8)
    with scenarios {
  var rng = random.new(seed)
  var input = input_for(draw_outputs(edit rng, 5, 4), edit rng).into_bytes()
  input[rng.below(input.size)] = byte
  with_tool(files: [("in", input[..])], () => {
    expect run_command("--steps 1000 in").exit_code <= 3
  })
}
