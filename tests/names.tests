// A name is kept when the other side unfolds to an unknown, whatever the order of the definitions.

import unify { Definitions, Solver, parse }
import ./definitions { add, describe }

// None of these mentions another, so they can be defined in any order.
const unrelated: List<(Text, Text)> = [
  ("id", `\x. x`),
  ("first", `\x y. x`),
  ("dup", `\x. pair x x`),
  ("loop", `(\x. x x) (\x. x x)`),
]

// The equations are separated by semicolons.
fn outcome(in_order: [(Text, Text)], equations: Str) -> Text {
  var definitions = Definitions<Text>.new()
  for (name, term) in in_order { definitions.define(name, parse(term)) }

  var solver = Solver<Text>.new(definitions: definitions)
  for equation in equations.split(';') { add(edit solver, equation) }
  describe(solver)
}

test "a name is kept, whether it's defined before or after those that hide the unknown" {
  order = each(copy unrelated, unrelated.reversed())
  expect outcome(order, "id (id ?X) = dup") == "?X := dup"
  expect outcome(order, "dup = id (id ?X)") == "?X := dup"
  expect outcome(order, "id (first ?X a) = dup") == "?X := dup"
  expect outcome(order, "id (id ?X) = loop") == "?X := loop"
  expect outcome(order, "id (id (?F a)) = dup") == "?F a = dup waits for [?F]"
  expect outcome(order, "first ?X b = first a c") == "?X := a"
}
