// explain.tests and shortage.tests check the suggestions themselves, as they're printed.
import ./helpers { varyings_of }

test "every choice of permissions comes once, and the other varyings are left alone" {
  var trial = varyings_of("a vec2; b vec2 split; c vec2; d vec2"), choices = List<Text>()
  for _ in 0..7 {
    permit_next_choice(edit trial, [0, 2, 3])
    choices.push(trial.filter(each => each.may_split).map(each => each.name()).join(""))
  }

  expect choices == ["ab", "bc", "abc", "bd", "abd", "bcd", "abcd"]
}

test "a try is only paid for if there are steps for all of its fee" {
  var budget = Budget { steps: 7, fee: 3 }
  expect budget.pay_for_try() and budget.pay_for_try()
  expect not budget.pay_for_try() and budget.steps == 1
}
