// Reads the files that declare what each stage writes or reads. README.md gives the format.
import ./value { Blend, ValueType }

// A file that was named, or else standard input.
pub data Source { name: Text, text: Text, is_stdin: Bool = false }

// Where something was declared.
pub data Origin { file: Text, line: Int }

// One value, as one stage sees it.
pub data Declaration {
  name: Text,
  value_type: ValueType,
  blend: Blend,
  is_indexed: Bool,
  may_split: Bool,
  origin: Origin,
}

pub data Stage { name: Text, values: Map<Text, Declaration> = Map(), origin: Origin }

// Outputs that always hold the same data.
pub data Duplicates { names: List<Text>, origin: Origin }

pub data Pipeline { producer: Stage, consumers: List<Stage>, duplicates: List<Duplicates> }

pub data Mistake { origin: Origin?, message: Text }

pub fn Origin.text(self) -> Text { "{@file}:{@line}" }

pub fn Mistake.text(self) -> Text {
  if @origin is some(origin) { "{origin.text()}: {@message}" } else { @message }
}

type Role = producer | consumer

type Reader {
  producer: Stage? = none,
  consumers: List<Stage> = [],
  duplicates: List<Duplicates> = [],
  stage_origins: Map<Text, Origin> = Map(),
  // The role of the latest stage in this file, which the next lines belong to.
  role: Role? = none,
}

spec fn has_stage_from(file: Text, producer: Stage?, consumers: [Stage]) -> Bool {
  (producer is some(stage) and stage.origin.file == file)
    or any consumer in consumers { consumer.origin.file == file }
}

spec fn Reader.has_stage_from(self, file: Text) -> Bool {
  has_stage_from(file, @producer, @consumers)
}

pub fn parse(sources: [Source]) -> Pipeline {
  // No file that was named goes without a stage.
  claim if succeeds {
    every source in sources {
      source.is_stdin or has_stage_from(source.name, result.producer, result.consumers)
    }
  }

  var reader = Reader {}
  for at, source in sources {
    reader.role = none

    // This avoids `lines`, which would let the first line have a second byte-order mark.
    text = with_line_feeds(source.text)
    for index, line in text.split('\n').list() {
      invariant every done in sources[..at] { done.is_stdin or reader.has_stage_from(done.name) }
      invariant reader.role is none or reader.has_stage_from(source.name)

      origin = Origin { file: source.name, line: index + 1 }
      reader.read_line(words_of(line, origin), origin)
    }

    if reader.role is none and not source.is_stdin {
      fail Mistake { origin: none, message: "{source.name}: this file declares no stage" }
    }
  }

  producer = reader.producer else fail Mistake { origin: none, message: "there's no producer" }
  if reader.consumers.is_empty() {
    fail Mistake { origin: none, message: "there's no consumer" }
  }

  Pipeline { producer, consumers: reader.consumers, duplicates: reader.duplicates }
}

// Ends each line with LF. As in GLSL, a CR ends a line by itself too.
pub fn with_line_feeds(text: Str) -> Text { text.replace("\r\n", "\n").replace("\r", "\n") }

// The words before any comment. Any line may begin with a byte-order mark, since a file that was
// joined to another may begin there.
fn words_of(line: Str, origin: Origin) -> List<Str> {
  (content, _) = line.trim_prefix("\u{feff}").cut('#')
  for char in content.chars {
    if Int(char) > 127 {
      code = Int(char).hex(4).upper_ascii()
      refuse(origin, "U+{code} isn't ASCII, so it can only be in a comment")
    }
  }

  content.words().list()
}

fn Reader.read_line(edit self, words: [Str], origin: Origin) {
  keyword = words.first() else return
  match keyword {
    "producer" => @begin_stage(:producer, words[1..], origin)
    "consumer" => @begin_stage(:consumer, words[1..], origin)
    "out" => {
      if @role is not some(:producer) { refuse(origin, "`out` belongs under the producer") }
      edit producer = @producer else panic("the producer has begun")
      producer.declare(parse_declaration(words[1..], origin))
    }
    "in" => {
      if @role is not some(:consumer) { refuse(origin, "`in` belongs under a consumer") }
      input = parse_declaration(words[1..], origin)
      if input.may_split {
        refuse(origin, "`split` belongs on the producer's `out` line")
      }

      @consumers[@consumers.size - 1].declare(input)
    }
    "same" => {
      if @role is not some(:producer) { refuse(origin, "`same` belongs under the producer") }
      if words.size < 3 {
        refuse(origin, "`same` needs the names of two or more outputs")
      }

      @duplicates.push(Duplicates { names: words[1..].map(word => Text(word)), origin })
    }
    else => refuse(origin, "expected producer, consumer, out, in or same, but found `{keyword}`")
  }
}

fn Reader.begin_stage(edit self, role: Role, words: [Str], origin: Origin) {
  [name] = words else refuse(origin, "expected one name after `{role.name}`")
  if not is_stage_name(name) {
    refuse(origin, "a stage's name may only have letters, digits, `_`, `-` and `.`")
  }

  if @stage_origins.get(name) is some(earlier) {
    refuse(origin, "there's already a stage named `{name}`, at {earlier.text()}")
  }

  match role {
    :producer => {
      if @producer is some(first) {
        refuse(origin, "there's already a producer, at {first.origin.text()}")
      }

      @producer = Stage { name, origin }
    }
    :consumer => @consumers.push(Stage { name, origin })
  }

  @stage_origins[name] = origin
  @role = role
}

fn Stage.declare(edit self, take value: Declaration) {
  if @values.get(value.name) is some(earlier) {
    refuse(value.origin, "`{value.name}` is already declared, at {earlier.origin.text()}")
  }

  @values[copy value.name] = value
}

// Reads NAME TYPE, and then a blending mode, `indexed` and `split`, each of which is optional.
fn parse_declaration(words: [Str], origin: Origin) -> Declaration {
  [name, type_word, ..] = words else refuse(origin, "expected a name and a type")
  if not is_identifier(name) { refuse(origin, "`{name}` isn't a valid name for a value") }
  value_type = ValueType.parse(type_word)
    else refuse(origin, "`{type_word}` isn't a type such as float, ivec2, mat3x4 or vec3[8]")

  var chosen: Blend? = none, is_indexed = false, may_split = false
  for word in words[2..] {
    match word {
      "indexed" => is_indexed = true
      "split" => may_split = true
      else => {
        mode = Blend.parse(word)
          else refuse(origin, "expected a blending mode, `indexed` or `split`, but found `{word}`")
        if chosen is not none { refuse(origin, "`{name}` has more than one blending mode") }
        chosen = mode
      }
    }
  }

  can_blend = value_type.scalar == :float
  blend: Blend = chosen else if can_blend { :smooth } else { :flat }
  if blend != :flat and not can_blend {
    refuse(origin, "`{name}` holds whole numbers, so it has to be flat")
  }

  if is_indexed and value_type.length is none {
    refuse(origin, "`{name}` isn't an array, so it can't be `indexed`")
  }

  Declaration { name, value_type, blend, is_indexed, may_split, origin }
}

const identifier_bytes = ascii_set_where(c => c is 'a'..='z' | 'A'..='Z' | '0'..='9' | '_')

const stage_name_bytes = ascii_set_where(c => identifier_bytes.has(c) or c is '-' | '.')

pub fn is_stage_name(word: Str) -> Bool { word.bytes.skip(0, stage_name_bytes) == word.size }

pub fn is_identifier(word: Str) -> Bool {
  word.size > 0 and not word[0].is_digit() and word.bytes.skip(0, identifier_bytes) == word.size
}

pub fn refuse(origin: Origin, message: Str) -> never { fail Mistake { origin, message } }
