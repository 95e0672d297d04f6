// A name is equal to itself, without being unfolded, if its arguments are identical.

import ./definitions { add, describe, outcome, solver_for }

// Adds the equation after the earlier ones, and checks that it's solved at once with nothing
// filled.
fn expect_holds(earlier: Str, equation: Str) {
  var solver = solver_for(earlier)
  before = describe(solver)
  solver.max_steps = 10_000
  add(edit solver, equation)
  expect describe(solver) == before
}

test "a solution that was found under a function is identical to the one that's shown" {
  expect_holds(`\x. ?F x = \x. s x`, each("p18 ?F = p18 s", "p100 ?F = p100 s", "loop ?F = loop s"))
  expect_holds("?F #0 = ?G #0", "p100 ?F = p100 ?G")
}

expect outcome(`\x. ?F x = \x. s x; p100 ?F = p100 t`).starts_with("mismatch")

test "arguments that are written identically aren't reduced" {
  expect_holds(`?G = \x. x x`, "first a (?G ?G) = first a (?G ?G)")
}
