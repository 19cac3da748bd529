// What the searches have in common.
import ./blocks { Blocks, Shape }

// `impossible` is certain. After `gave_up`, a search with more steps might still find an answer.
pub type Outcome<T> = found(T) | impossible | gave_up

pub fn Outcome.map<T, U>(take self, f: fn(take T) -> U) -> Outcome<U> {
  match take self {
    :found(answer) => :found(f(answer))
    :impossible => :impossible
    :gave_up => :gave_up
  }
}

// The blocks of one shape that aren't placed yet.
pub data Kind { shape: Shape, left: Size, weight: Int }

// Adding up `left * weight` over the kinds gives a code that no other choice of blocks has, which a
// search remembers its dead ends by. If a code could overflow, there are none, and each weight
// is 0.
pub data Kinds { kinds: List<Kind>, has_codes: Bool }

// There's a kind for each shape that has any blocks. They go by width, then blending mode, then
// height. Small blocks come last, since they're the best at evening out what the others leave.
pub fn Kinds.of(blocks: Blocks) -> Kinds {
  var kinds = blocks.counts.filter_map((shape, count) => {
    if count > 0 { Kind { shape, left: count, weight: 0 } } else { none }
  })

  kinds.sort_by(kind => (-kind.shape.width, Int(kind.shape.blend), -kind.shape.height))

  var choices: Int? = 1
  for kind in kinds { choices = choices?.checked_mul(kind.left + 1) }
  if choices is none { return Kinds { kinds, has_codes: false } }

  var weight = 1
  for edit kind in kinds {
    kind.weight = weight
    weight *= kind.left + 1
  }

  Kinds { kinds, has_codes: true }
}
