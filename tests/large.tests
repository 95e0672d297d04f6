// Large inputs. A small `max_steps` shows that a call's work doesn't grow with the solver.

import unify { Definitions, OutOfSteps, Solver, Term, Unknown, parse }
import ./helpers { Expression, nested }

const count = 10_000

fn unknown(number: Int) -> Expression { Term.unknown(Unknown.named("X{number}")) }

type Order = forward | backward | from_first | to_first

test "unknowns that are all equal don't form a long chain" {
  order = each(Order.all)
  var solver = Solver<Text>.new(max_steps: 100)
  for i in 1..count {
    (left, right) = match order {
      :forward => (i - 1, i)
      :backward => (i, i - 1)
      :from_first => (0, i)
      :to_first => (i, 0)
    }

    _ = solver.unify(unknown(left), unknown(right))
  }

  _ = solver.unify(unknown(0), parse("a"))
  expect solver.solutions().values() == List.filled(count, parse("a"))
}

test "one equation can wake a long line of others, each of them once" {
  identity = parse(`\x. x`)
  var solver = Solver<Text>.new(max_steps: 50 * count)
  for i in reverse 0..count {
    _ = solver.unify(unknown(i).applied_to([unknown(i + 1)]), identity)
  }

  expect solver.waiting().size == count

  _ = solver.unify(unknown(0), identity)
  expect solver.waiting().is_empty() and solver.apply(unknown(count)) == identity
}

test "an unknown can have a thousand arguments" {
  variables = List.filled_by(1_000, index => Expression.variable(index))
  var solver = Solver<Text>.new()
  (left, right) = (unknown(0).applied_to(variables[1..]), unknown(1).applied_to(variables[..999]))
  expect solver.is_solved(solver.unify(left, right)) and solver.apply(left) == solver.apply(right)
}

test "rigid terms can be of any depth" {
  var solver = Solver<Text>.new()
  _ = solver.unify(nested(100_000, unknown(0)), nested(100_000, parse("z")))
  expect solver.apply(unknown(0)) == parse("z")
}

test "a solution can be thousands deep, and a deeper one is refused" {
  var solver = Solver<Text>.new()
  _ = solver.unify(unknown(0), nested(4_000, parse("z")))
  expect solver.apply(unknown(0)) == nested(4_000, parse("z"))
  expect solver.unify(unknown(1), nested(100_000, parse("z"))) fails TooDeep {}
}

test "a shift in a substitution in a reduction, each at its deepest, is too deep in all" {
  function = Term.functions(2, nested(4_090, Term.variable(1)))
  term = nested(4_090, Term.application(function, nested(4_090, Term.variable(0))))
  expect Solver<Text>.new().apply(term) fails TooDeep {}
}

test "a term whose shared parts make it huge is given up on" {
  var term = parse("a")
  for _ in 0..100 { term = Expression.constant("f").applied_to([term, term]) }
  var solver = Solver<Text>.new(max_steps: 100_000)
  expect solver.unify(unknown(0), term) fails OutOfSteps { .. }
}

// Defines `a0` as `\x. s x`, and then a long chain in which each name stands for the last.
fn aliases() -> Definitions<Text> {
  var definitions = Definitions<Text>.new()
  definitions.define("a0", parse(`\x. s x`))
  for i in 1..=count { definitions.define("a{i}", parse("a{i - 1}")) }

  definitions
}

test "a long chain of names costs steps, but not depth" {
  var solver = Solver<Text>.new(max_steps: 1_000, definitions: aliases())
  (left, right) = (parse(each("s ?X", "?F #0")), parse("a{count} (?G #0 #1)"))
  expect solver.unify(left, right) fails OutOfSteps { max_steps: 1_000 }

  solver.max_steps = 100 * count
  expect solver.is_solved(solver.unify(left, right))
  expect solver.apply_unfolded(left) == solver.apply_unfolded(right)
}

// Looking down the whole chain each time would exceed the limit on a test's steps.
test "names that meet at once don't look further for a hidden unknown" {
  var solver = Solver<Text>.new(max_steps: 100, definitions: aliases())
  (left, right) = (parse("a{count} ?X"), parse("a{count - 1} ?X"))
  for _ in 0..5 * count { expect solver.is_solved(solver.unify(left, right)) }
}

test "a long chain of names can't look at a wide argument for free" {
  var solver = Solver<Text>.new(max_steps: 1_000_000, definitions: aliases())
  wide = parse("f").applied_to(List.filled(100_000, parse("a")))
  left = parse(each("a0", "a{count}")).applied_to([wide])
  expect solver.unify(left, parse("a{count} b")) fails OutOfSteps { .. }
}

test "a name is equal to itself with arguments of any depth, and huge ones are given up on" {
  var solver = Solver<Text>.new(definitions: aliases())
  deep = parse("a0").applied_to([nested(100_000, parse("z"))])
  expect solver.is_solved(solver.unify(deep, deep))

  var huge = parse("a")
  for _ in 0..100 { huge = parse("a0").applied_to([huge, huge]) }
  solver.max_steps = 100_000
  expect solver.unify(huge, huge) fails OutOfSteps { .. }
}

test "unfolding counts toward the limit on depth" {
  var definitions = Definitions<Text>.new()
  definitions.define("deep", Term.function(nested(4_090, Term.variable(0))))
  function = Term.functions(2, nested(4_090, Term.variable(1)))
  definitions.define(
    "deeper",
    Term.function(nested(4_090, Term.application(function, nested(4_090, Term.variable(0))))),
  )

  var solver = Solver<Text>.new(definitions: definitions)
  expect solver.apply_unfolded(parse("deep (deep z)")) fails TooDeep {}
  expect solver.unify(unknown(0), parse("deep (deep #0)")) fails TooDeep {}
  expect solver.unify(unknown(0), nested(4_090, parse("deeper #0"))) fails TooDeep {}
  expect solver.is_solved(solver.unify(unknown(0), parse("deep (deeper z)")))
}
