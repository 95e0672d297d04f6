// Examples of solving with definitions.

import unify { Definitions, OutOfSteps, Solver, parse }
import ./defining { basics }

// Adds `loop`, and `t0` to `t100`, each of which uses the last one twice.
fn examples() -> Definitions<Text> {
  var definitions = basics()
  definitions.define("loop", parse(`(\x. x x) (\x. x x)`))
  definitions.define("t0", parse("a"))
  for i in 1..=100 { definitions.define("t{i}", parse("pair t{i - 1} t{i - 1}")) }

  definitions
}

// Adds an equation that's written as "left = right".
fn add(edit solver: Solver<Text>, equation: Str) {
  (left, right) = equation.cut('=')
  _ = solver.unify(parse(left), parse(right else panic("an equation has two sides")))
}

// The equations are separated by semicolons.
fn solver_for(equations: Str) -> Solver<Text> {
  var solver = Solver<Text>.new(definitions: examples())
  for equation in equations.split(';') { add(edit solver, equation) }
  solver
}

test "one way of applying keeps names, and the other unfolds them" {
  solver = solver_for("?X = pair nats (twice s z)")
  expect solver.apply(parse("?X")) == parse("pair nats (twice s z)")
  expect solver.apply_unfolded(parse("?X")) == parse("pair (list nat) (s (s z))")

  term = parse(`\x. twice ((\y. y) s) x`)
  expect solver.apply(term) == parse("twice s")
  expect solver.apply_unfolded(term) == parse(`\x. s (s x)`)
  expect solver.apply_unfolded(parse(`\x. first f t100 (id x)`)) == parse("f")
}

test "unfolding everything can run out of steps" {
  solver = Solver<Text>.new(definitions: examples())
  term = parse(each("t100", "loop"))
  expect solver.apply(term) == term
  expect solver.apply_unfolded(term) fails OutOfSteps { max_steps: 10_000_000 }
}
