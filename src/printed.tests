// Reads the printed maps as a shader's author would. It uses none of the program's code.
import ./drawn { Output, merged, stages }
import ./helpers { number_in }

// A name, an element, a column and a row.
pub type Number = (Text, Int, Int, Int)

pub data Place { slot: Int, part: Int, blend: Text }

fn letters_in(text: Str) -> List<Int> {
  text.bytes.map(letter => "xyzw".find(letter) else panic("bad part"))
}

// Follows lines such as `v1[i][0].xy  slot[3+2*i].zw  smooth`.
pub fn read_map(printed: Str, heading: Str, outputs: [Output]) -> Map<Number, Place> {
  section = printed.split_text("\n\n").first_where(text => text.starts_with(heading))
    else panic("a map is missing")
  var places = Map<Number, Place>()
  for line in section.lines()[1..] {
    [value, place, blend] = line.words().list() else panic("a line has three words")
    (path, swizzle) = value.cut('.')
    indexes = path.split('[').map(each => each.trim_suffix("]"))
    output = outputs.first_where(each => each.name == indexes[0]) else panic("an unknown name")
    element = if output.length is none { "0" } else { indexes[1] }
    column = if output.columns == 1 { 0 } else { number_in(indexes[indexes.size - 1]) }
    rows = letters_in(swizzle else "xyzw"[..output.rows])

    (formula, some(part_letters)) = place.trim_prefix("slot[").cut_text("].") else panic("no parts")
    (base, step) = formula.cut('+')
    stride = match step {
      none => 0
      some("i") => 1
      some(text) => number_in(text.trim_suffix("*i"))
    }

    parts = letters_in(part_letters)
    expect parts.size == rows.size

    elements = if element == "i" {
      List.filled_by(output.length else 1, i => i)
    } else {
      [number_in(element)]
    }

    for i in elements {
      for at, row in rows {
        number: Number = (output.name, i, column, row)
        expect not places.has(number)
        places[number] = Place { slot: number_in(base) + stride * i, part: parts[at], blend }
      }
    }
  }

  places
}

pub data Finder { map: read Map<Number, Place>, name: Str }

pub fn Finder.get(self, element: Int, column: Int, row: Int) -> Place {
  @map[(Text(@name), element, column, row)]
}

// Checks the rules that must always hold, and returns the blending mode of each slot that's used.
pub fn check_rules(text: Str, outputs: [Output], slots: Int, reserved: Int = 0) -> Map<Int, Text> {
  maps = stages.map(heading => read_map(text, heading, outputs))
  var data_at = Map<(Int, Int), (Int, Int, Int, Int)>(), blend_of = Map<Int, Text>()
  var counts = [0; 3]
  for output in outputs.filter(each => each.is_read()) {
    group = merged(outputs).first_where(each => each.group == output.group) else panic("no group")
    at = Finder { map: maps[0], name: output.name }
    for element in 0..(output.length else 1) {
      for column in 0..output.columns {
        for row in 0..output.rows {
          place = at.get(element, column, row)
          for stage, map in maps {
            if not output.is_in[stage] { continue }
            expect map[(output.name, element, column, row)] == place
            counts[stage] += 1
          }

          expect place == maps[0][(group.name, element, column, row)]
          expect reserved <= place.slot < slots and place.blend == output.blend
          expect blend_of.get_or_insert(place.slot, output.blend) == output.blend
          held = (output.group, element, column, row)
          expect data_at.get_or_insert((place.slot, place.part), held) == held

          if group.is_indexed() and element > 0 {
            first = at.get(0, column, row)
            expect place.part == first.part
            expect place.slot - first.slot == element * (at.get(1, column, row).slot - first.slot)
          }

          if not group.may_split {
            corner = at.get(element, 0, 0)
            expect (place.slot, place.part) == (corner.slot + column, corner.part + row)
          }
        }
      }
    }
  }

  // The maps have nothing else.
  for stage, map in maps { expect map.size == counts[stage] }
  blend_of
}
