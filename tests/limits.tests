// Calls at the limits of what the package accepts.

import unify { Solver, Term, parse }
import ./generated { Expression, NoSolution }

const largest_index = Int.max_value() - 1

test "a variable that can't go under another function is too deep" {
  var solver = Solver<Text>.new()
  expect solver.unify(Term.variable(largest_index), parse(`\x. a`)) fails TooDeep {}
}

test "an unknown that recurs under the largest variable is refused" {
  variable = Expression.variable(largest_index)
  right = variable.applied_to([parse(`\x. c x (\y. ?F x)`)])
  var solver = Solver<Text>.new()
  expect solver.unify(parse("?F").applied_to([variable]), right) fails NoSolution {
    reason: :contains_itself,
    ..,
  }
}
