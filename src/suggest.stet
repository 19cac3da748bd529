// Searches for values that would end a shortage if they could be split.
import ./earlier { Earlier }
import ./keep
import ./link { Varying }
import ./pack { Limits }
import ./search { Outcome }

// Returns the indexes of those varyings. The list has been packed, so following the advice always
// works.
pub fn splits(varyings: [Varying], limits: Limits, earlier: Earlier) -> Outcome<List<Int>> {
  problem = Problem { varyings, limits, earlier }
  problem.permit_enough().map(enough => {
    shorter = problem.shortest_prefix(enough)
    needed = problem.without_needless(shorter)
    if needed.size < shorter.size and problem.fits_with(needed) { needed } else { shorter }
  })
}

// The varyings don't fit as they're declared.
type Problem { varyings: [Varying], limits: Limits, earlier: read Earlier }

// Varyings that it's enough to permit splitting, and those of them that are then split.
data Enough { permitted: List<Int>, split: List<Int> }

// A series of tries shares one search's steps. A try can take long even if its search takes back no
// move, so it also pays a fee.
type Budget { steps: Size, fee: Size }

// Returns false, and pays nothing, if there aren't enough steps.
fn Budget.pay_for_try(edit self) -> Bool {
  if @steps < @fee { return false }
  @steps -= @fee
  true
}

// It's usually best to permit every split. But a permission can hurt, if it brings a value back to
// its earlier place.
fn Problem.permit_enough(self) -> Outcome<Enough> {
  all = List.filled_by(@varyings.size, index => index)
  whole = all.filter(index => not @varyings[index].may_split)
  freest = @pack_with(whole)
  if freest is :found(_) { return freest }

  returning = whole.filter(index => @could_return(@varyings[index]))
  if returning.is_empty() { return freest }
  @try_withholding(whole, returning, freest is :impossible)
}

// Permits splitting the `whole` varyings, apart from each choice of the `returning` ones among
// them. Withholding none has been tried, and `was_ruled_out` says whether its shortage was certain.
fn Problem.try_withholding(
  self,
  whole: [Int],
  returning: [Int],
  was_ruled_out: Bool,
) -> Outcome<Enough> {
  var budget = Budget { steps: @limits.steps, fee: @limits.unreserved() + @varyings.size }
  var trial = @permitting(whole), are_all_ruled_out = was_ruled_out

  // No choice can beat having nothing kept and every split permitted.
  if pack.find_room(trial, @limits, Earlier {}, edit budget.steps) is :impossible {
    return :impossible
  }

  for index in returning { trial[index].may_split = false }
  loop {
    match pack.find_room(trial, @limits, @earlier, edit budget.steps) {
      :found(_) => {
        packed = @pack_with(whole.filter(index => trial[index].may_split))
        return if packed is :found(_) { packed } else { :gave_up }
      }
      :impossible => {}
      :gave_up => are_all_ruled_out = false
    }

    permit_next_choice(edit trial, returning)
    if returning.all(index => trial[index].may_split) { break }
    if not budget.pay_for_try() { return :gave_up }
  }

  if are_all_ruled_out { :impossible } else { :gave_up }
}

// Permits the first of these varyings that's withheld, and withholds those before it. Starting with
// none permitted, that goes through every choice, and ends with all.
fn permit_next_choice(edit trial: List<Varying>, indexes: [Int]) {
  first =
    indexes.find_where(index => not trial[index].may_split) else panic("one is still withheld")
  trial[indexes[first]].may_split = true
  for index in indexes[..first] { trial[index].may_split = false }
}

// Of the varyings that the packing did split, a binary search finds how many of the first are
// enough. If no number is, they all keep their permission.
fn Problem.shortest_prefix(self, enough: Enough) -> List<Int> {
  Enough { permitted, split } = enough
  var low = 1, high = split.size + 1
  while low < high {
    middle = (low + high) / 2
    if @fits_with(split[..middle]) { high = middle } else { low = middle + 1 }
  }

  if high <= split.size { copy split[..high] } else { copy permitted }
}

// Leaves out each varying that the rest fit without splitting, from the last to the first. A try
// may fill every unreserved slot, so that's its fee, and a very long list doesn't take quadratic
// time.
fn Problem.without_needless(self, permitted: [Int]) -> List<Int> {
  var budget = Budget { steps: @limits.steps, fee: @limits.unreserved() }
  var trial = @permitting(permitted), is_settled = false
  while not is_settled {
    is_settled = true
    for index in reverse permitted {
      if not trial[index].may_split { continue }
      if not budget.pay_for_try() { break }
      trial[index].may_split = false
      if pack.find_room(trial, @limits, @earlier, edit budget.steps) is not :found(_) {
        trial[index].may_split = true
      } else if @could_return(trial[index]) {
        is_settled = false  // Its earlier place is free now, so the others get another try.
      }
    }
  }

  permitted.filter(index => trial[index].may_split)
}

fn Problem.could_return(self, varying: Varying) -> Bool {
  keep.could_return(varying, @earlier, @limits.reserved)
}

fn Problem.permitting(self, indexes: [Int]) -> List<Varying> {
  var changed = copy @varyings
  for index in indexes { changed[index].may_split = true }
  changed
}

fn Problem.pack_with(self, permitted: [Int]) -> Outcome<Enough> {
  packing = pack.pack(@permitting(permitted), @limits, @earlier) catch shortage {
    return if shortage.is_certain(@limits) { :impossible } else { :gave_up }
  }

  :found(Enough { permitted, split: permitted.filter(index => packing.layout.is_split(index)) })
}

fn Problem.fits_with(self, permitted: [Int]) -> Bool {
  pack.fits(@permitting(permitted), @limits, @earlier)
}
