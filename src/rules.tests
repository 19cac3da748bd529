// Checks the rules in NOTES.md against what the command prints for generated pipelines. It reads
// the maps as a shader's author would, and uses none of the program's code but main.
import random
import server/scenarios { run_command }
import ./drawn { Output, blends, draw_outputs, input_for, merged, plain_slots, stages }
import ./helpers { number_in }
import ./main

// A name, an element, a column and a row.
type Number = (Text, Int, Int, Int)

type Place { slot: Int, part: Int, blend: Text }

fn letters_in(text: Str) -> List<Int> {
  text.bytes.map(letter => "xyzw".find(letter) else panic("bad part"))
}

// Follows lines such as `v1[i][0].xy  slot[3+2*i].zw  smooth`.
fn read_map(printed: Str, heading: Str, outputs: [Output]) -> Map<Number, Place> {
  section = printed.split_text("\n\n").first_where(text => text.starts_with(heading))
    else panic("a map is missing")
  var places = Map<Number, Place>()
  for line in section.lines()[1..] {
    [value, place, blend] = line.words().list() else panic("a line has three words")
    (path, swizzle) = value.cut('.')
    indexes = path.split('[').map(each => each.trim_suffix("]"))
    output = outputs.first_where(each => each.name == indexes[0]) else panic("an unknown name")
    element = if output.length is none { "0" } else { indexes[1] }
    column = if output.columns == 1 { 0 } else { number_in(indexes[indexes.size - 1]) }
    rows = letters_in(swizzle else "xyzw"[..output.rows])

    (formula, some(part_letters)) = place.trim_prefix("slot[").cut_text("].") else panic("no parts")
    (base, step) = formula.cut('+')
    stride = match step {
      none => 0
      some("i") => 1
      some(text) => number_in(text.trim_suffix("*i"))
    }

    parts = letters_in(part_letters)
    expect parts.size == rows.size

    elements = if element == "i" {
      List.filled_by(output.length else 1, i => i)
    } else {
      [number_in(element)]
    }

    for i in elements {
      for at, row in rows {
        number: Number = (output.name, i, column, row)
        expect not places.has(number)
        places[number] = Place { slot: number_in(base) + stride * i, part: parts[at], blend }
      }
    }
  }

  places
}

fn check_maps(printed: Str, outputs: [Output], slots: Int) {
  maps = stages.map(heading => read_map(printed, heading, outputs))
  var data_at = Map<(Int, Int), (Int, Int, Int, Int)>(), blend_of = Map<Int, Text>()
  var counts = [0; 3]
  for output in outputs.filter(each => each.is_read()) {
    group = merged(outputs).first_where(each => each.group == output.group) else panic("no group")
    at = Finder { map: maps[0], name: output.name }
    for element in 0..(output.length else 1) {
      for column in 0..output.columns {
        for row in 0..output.rows {
          place = at.get(element, column, row)
          for stage, map in maps {
            if not output.is_in[stage] { continue }
            expect map[(output.name, element, column, row)] == place
            counts[stage] += 1
          }

          expect place == maps[0][(group.name, element, column, row)]
          expect 0 <= place.slot < slots and place.blend == output.blend
          expect blend_of.get_or_insert(place.slot, output.blend) == output.blend
          held = (output.group, element, column, row)
          expect data_at.get_or_insert((place.slot, place.part), held) == held

          if group.is_indexed() and element > 0 {
            first = at.get(0, column, row)
            expect place.part == first.part
            expect place.slot - first.slot == element * (at.get(1, column, row).slot - first.slot)
          }

          if not group.may_split {
            corner = at.get(element, 0, 0)
            expect (place.slot, place.part) == (corner.slot + column, corner.part + row)
          }
        }
      }
    }
  }

  // The maps have nothing else, and the summary counts the slots that they use.
  for stage, map in maps { expect map.size == counts[stage] }
  expect printed.starts_with("Used {blend_of.size} of ")

  // Each blending mode has one run of slots, in a fixed order.
  expect List.filled_by(blend_of.size, slot => blends.find(blend_of[slot]) else -1).is_sorted()
}

type Finder { map: read Map<Number, Place>, name: Str }

fn Finder.get(self, element: Int, column: Int, row: Int) -> Place {
  @map[(Text(@name), element, column, row)]
}

test "the drawn pipelines have every blending mode, and every kind of number" {
  var rng = random.new(1), outputs = List<Output>()
  for _ in 0..50 { outputs.append(merged(draw_outputs(edit rng, 6, 4))) }
  expect Set.of(outputs.map(each => each.blend)).size == 7
  expect Set.of(outputs.map(each => each.scalar)).size == 3
}

test "the printed maps keep every rule, however short the search is" (seed: u64) with scenarios {
  var rng = random.new(seed)
  outputs = draw_outputs(edit rng, 1 + rng.below(12), 4)
  arguments = "--slots 200 --steps {[0, 3, 1000][rng.below(3)]}"
  (input, reordered) = (input_for(outputs, edit rng), input_for(outputs, edit rng))
  scenarios.run(main.main, autostart: false, () => {
    printed = run_command(arguments, input: input).stdout
    check_maps(printed, outputs, 200)

    // Only the consumers' order can differ.
    again = run_command(arguments, input: reordered).stdout
    expect again.lines().sorted() == printed.lines().sorted()
  })
}

test "there's a shortage just when the plain version finds one" (seed: u64) with scenarios {
  var rng = random.new(seed)
  outputs = draw_outputs(edit rng, 1 + rng.below(4), 2)
  input = input_for(outputs, edit rng)
  slots = plain_slots(outputs)
  scenarios.run(main.main, autostart: false, () => {
    check_maps(run_command("--slots {slots}", input: input).stdout, outputs, slots)
    if slots > 0 {
      expect run_command("--slots {slots - 1}", input: input).exit_code == 1
    }
  })
}

test "damaged input is refused or packed, and never causes a panic" (seed: u64, byte: u8)
    with scenarios {
  var rng = random.new(seed)
  var input = input_for(draw_outputs(edit rng, 5, 4), edit rng).into_bytes()
  input[rng.below(input.size)] = byte
  scenarios.run(main.main, autostart: false, files: [("in", input[..])], () => {
    expect run_command("--steps 1000 in").exit_code <= 3
  })
}
