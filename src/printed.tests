// Reads the printed maps as a shader's author would. It uses none of the program's code.
import ./drawn { Output }
import ./helpers { number_in }

// A name, an element, a column and a row.
pub type Number = (Text, Int, Int, Int)

pub data Place { slot: Int, part: Int, blend: Text }

fn letters_in(text: Str) -> List<Int> {
  text.bytes.map(letter => "xyzw".find(letter) else panic("bad part"))
}

// Follows lines such as `v1[i][0].xy  slot[3+2*i].zw  smooth`.
pub fn read_map(printed: Str, heading: Str, outputs: [Output]) -> Map<Number, Place> {
  section = printed.split_text("\n\n").first_where(text => text.starts_with(heading))
    else panic("a map is missing")
  var places = Map<Number, Place>()
  for line in section.lines()[1..] {
    [value, place, blend] = line.words().list() else panic("a line has three words")
    (path, swizzle) = value.cut('.')
    indexes = path.split('[').map(each => each.trim_suffix("]"))
    output = outputs.first_where(each => each.name == indexes[0]) else panic("an unknown name")
    element = if output.length is none { "0" } else { indexes[1] }
    column = if output.columns == 1 { 0 } else { number_in(indexes[indexes.size - 1]) }
    rows = letters_in(swizzle else "xyzw"[..output.rows])

    (formula, some(part_letters)) = place.trim_prefix("slot[").cut_text("].") else panic("no parts")
    (base, step) = formula.cut('+')
    stride = match step {
      none => 0
      some("i") => 1
      some(text) => number_in(text.trim_suffix("*i"))
    }

    parts = letters_in(part_letters)
    expect parts.size == rows.size

    elements = if element == "i" {
      List.filled_by(output.length else 1, i => i)
    } else {
      [number_in(element)]
    }

    for i in elements {
      for at, row in rows {
        number: Number = (output.name, i, column, row)
        expect not places.has(number)
        places[number] = Place { slot: number_in(base) + stride * i, part: parts[at], blend }
      }
    }
  }

  places
}

pub data Finder { map: read Map<Number, Place>, name: Str }

pub fn Finder.get(self, element: Int, column: Int, row: Int) -> Place {
  @map[(Text(@name), element, column, row)]
}
