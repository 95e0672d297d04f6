// Large inputs. A small `max_steps` shows that a call's work doesn't grow with the solver.

import unify { OutOfSteps, Solver, Term, Unknown, parse }

type Expression = Term<Text>

const count = 10_000

fn unknown(number: Int) -> Expression { Term.unknown(Unknown.named("X{number}")) }

fn nested(depth: Int, inner: Expression) -> Expression {
  var term = inner
  for _ in 0..depth { term = Term.application(Term.constant("s"), term) }
  term
}

type Order = forward | backward | from_first | to_first

test "unknowns that are all equal don't form a long chain" {
  order = each(Order.all)
  var solver = Solver<Text>.new(max_steps: 100)
  for i in 1..count {
    (left, right) = match order {
      :forward => (i - 1, i)
      :backward => (i, i - 1)
      :from_first => (0, i)
      :to_first => (i, 0)
    }

    _ = solver.unify(unknown(left), unknown(right))
  }

  _ = solver.unify(unknown(0), parse("a"))
  expect solver.solutions().values() == List.filled(count, parse("a"))
}

test "one equation can wake a long line of others, each of them once" {
  identity = parse(`\x. x`)
  var solver = Solver<Text>.new(max_steps: 50 * count)
  for i in reverse 0..count {
    _ = solver.unify(unknown(i).applied_to([unknown(i + 1)]), identity)
  }

  expect solver.waiting().size == count

  _ = solver.unify(unknown(0), identity)
  expect solver.waiting().is_empty() and solver.apply(unknown(count)) == identity
}

test "an unknown can have a thousand arguments" {
  variables = List.filled_by(1_000, index => Expression.variable(index))
  var solver = Solver<Text>.new()
  (left, right) = (unknown(0).applied_to(variables[1..]), unknown(1).applied_to(variables[..999]))
  expect solver.is_solved(solver.unify(left, right)) and solver.apply(left) == solver.apply(right)
}

test "rigid terms can be of any depth" {
  var solver = Solver<Text>.new()
  _ = solver.unify(nested(100_000, unknown(0)), nested(100_000, parse("z")))
  expect solver.apply(unknown(0)) == parse("z")
}

test "a solution can be thousands deep, and a deeper one is refused" {
  var solver = Solver<Text>.new()
  _ = solver.unify(unknown(0), nested(4_000, parse("z")))
  expect solver.apply(unknown(0)) == nested(4_000, parse("z"))
  expect solver.unify(unknown(1), nested(100_000, parse("z"))) fails TooDeep {}
}

test "the stack holds a shift inside a substitution inside a reduction, each at its deepest" {
  function = Term.functions(2, nested(4_090, Term.variable(1)))
  term = nested(4_090, Term.application(function, nested(4_090, Term.variable(0))))
  expect Solver<Text>.new().apply(term) fails TooDeep {}
}

test "a term whose shared parts make it huge is given up on" {
  var term = parse("a")
  for _ in 0..100 { term = Expression.constant("f").applied_to([term, term]) }
  var solver = Solver<Text>.new(max_steps: 100_000)
  expect solver.unify(unknown(0), term) fails OutOfSteps { .. }
}
