// Calls at the limits of what the package accepts.

import random
import unify { Equation, OutOfSteps, Solver, Term, Unknown, parse, solve }
import ./generators { Mix, any_term }
import ./helpers { Expression, NoSolution }

const largest_index = Int.max_value() - 1

test "a variable that can't go under another function is too deep" {
  var solver = Solver<Text>.new()
  expect solver.unify(Term.variable(largest_index), parse(`\x. a`)) fails TooDeep {}
}

test "an unknown that recurs under the largest variable is refused" {
  variable = Expression.variable(largest_index)
  right = variable.applied_to([parse(`\x. c x (\y. ?F x)`)])
  var solver = Solver<Text>.new()
  expect solver.unify(parse("?F").applied_to([variable]), right) fails NoSolution {
    reason: :contains_itself,
    ..,
  }
}

// Renumbers the variables from outside the term, down from `top`.
fn counted_down(term: Expression, top: Int, depth: Int = 0) -> Expression {
  match term.shape {
    :variable(index) if index >= depth => Term.variable(top - (index - depth))
    :function(body) => Term.function(counted_down(body, top, depth + 1))
    :application(function, argument) =>
      Term.application(counted_down(function, top, depth), counted_down(argument, top, depth))
    else => term
  }
}

fn summary(left: Expression, right: Expression) -> Text {
  var solver = Solver<Text>.new(max_steps: 10_000)
  _ = solver.unify(left, right) catch NoSolution(conflict) { return conflict.reason.name }
  "{solver.solutions()}, and {solver.waiting().size} wait"
}

test "the largest variables are treated as small ones are, unless that's too deep" {
  mix = Mix { oddness: 0.3, arity: each(1, 2) }
  var rng = random.new(9), same = 0, too_deep = 0
  for _ in 0..5_000 {
    (left, right) = (any_term(edit rng, 3, 2, mix), any_term(edit rng, 3, 2, mix))
    expected = summary(counted_down(left, 100), counted_down(right, 100))
    top = largest_index - rng.below(4)
    actual = summary(counted_down(left, top), counted_down(right, top)) catch TooDeep(_) {
      too_deep += 1
      continue
    }

    expect actual == expected
    same += 1
  }

  expect same > 4_000 and too_deep > 100
}

fn with_arguments(head: Str, count: Size) -> Text { head + " a".repeat(count) }

test "solve takes as many steps as its caller allows" {
  equations = [Equation { left: parse("?X"), right: parse(with_arguments("f", 2_000)) }]
  expect solve(equations, max_steps: 1_000) fails OutOfSteps { max_steps: 1_000 }
  expect solve(equations, max_steps: 50_000) succeeds
}

test "a solver's limit covers the calls that read it, and can be changed" {
  var solver = Solver<Text>.new()
  _ = solver.unify(parse("?X"), parse(with_arguments("f", 100)))
  _ = solver.unify(parse("?F a"), parse("?X"))

  solver.max_steps = 50
  expect solver.apply(parse("?X")) fails OutOfSteps { max_steps: 50 }
  expect solver.solution(Unknown.named("X")) fails OutOfSteps { max_steps: 50 }
  expect solver.solutions() fails OutOfSteps { max_steps: 50 }
  expect solver.waiting() fails OutOfSteps { max_steps: 50 }

  solver.max_steps = 1_000
  expect solver.solutions().size == 1 and solver.waiting().size == 1
}

test "too many arguments are too deep to compare or to put in a solution" {
  (left, right) = (each("?X", with_arguments("?F", 5_000)), with_arguments("?F", 5_000))
  var solver = Solver<Text>.new()
  expect solver.unify(parse(left), parse(right)) fails TooDeep {}
}
