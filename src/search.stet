// What the searches have in common.

// `impossible` is certain. After `gave_up`, a search with more steps might still find an answer.
pub type Outcome<T> = found(T) | impossible | gave_up

pub fn Outcome.map<T, U>(take self, f: fn(take T) -> U) -> Outcome<U> {
  match take self {
    :found(answer) => :found(f(answer))
    :impossible => :impossible
    :gave_up => :gave_up
  }
}
