// A name is kept when the other side unfolds to an unknown, whatever the order of the definitions.

import random
import unify { Definitions, Solver, parse }
import ./definitions { add, describe }

// None of these mentions another, so they can be defined in any order.
const unrelated: List<(Text, Text)> = [
  ("id", `\x. x`),
  ("first", `\x y. x`),
  ("dup", `\x. pair x x`),
  ("loop", `(\x. x x) (\x. x x)`),
  ("call", `\f x. f x`),
  ("late", `(\x y. y) a`),
  ("nats", "list nat"),
  ("keep", `\x y z. y`),
]

// The equations are separated by semicolons.
fn solver_for(in_order: [(Text, Text)], equations: Str) -> Solver<Text> {
  var definitions = Definitions<Text>.new()
  for (name, term) in in_order { definitions.define(name, parse(term)) }

  var solver = Solver<Text>.new(definitions: definitions)
  for equation in equations.split(';') { add(edit solver, equation) }
  solver
}

fn outcome(order: [(Text, Text)], equations: Str) -> Text { describe(solver_for(order, equations)) }

test "a name is kept, whether it's defined before or after those that hide the unknown" {
  order = each(copy unrelated, unrelated.reversed())
  expect outcome(order, "id (id ?X) = dup") == "?X := dup"
  expect outcome(order, "dup = id (id ?X)") == "?X := dup"
  expect outcome(order, "id (first ?X a) = dup") == "?X := dup"
  expect outcome(order, "id (id ?X) = loop") == "?X := loop"
  expect outcome(order, "id (id (?F a)) = dup") == "?F a = dup waits for [?F]"
  expect outcome(order, "first ?X b = first a c") == "?X := a"
}

// Each equals the term that's put in place of the underscore. ?K is solved as `\x. x`.
const disguises = [
  "id _", "first _ loop", "call _", "call id _", "late _", "id (?K _)", "id (\\y. _ y)",
]

// None of these unfolds to an unknown, or starts with a name that a disguise does.
const kept = ["dup", "loop", "nats", "dup nats", "keep", "keep a dup", "keep loop loop a", "loop a"]

// Returns equations that solve ?K, and then equate the name with the unknown in some disguises.
fn disguised_equation(edit rng: random.Rng, unknown: Str, name: Str) -> Text {
  var hidden: Text = unknown
  for _ in 0..=rng.below(4) {
    hidden = disguises[rng.below(disguises.size)].replace("_", "({hidden})")
  }

  "?K = \\x. x; {if rng.chance(0.5) { "{hidden} = {name}" } else { "{name} = {hidden}" }}"
}

test "an unknown in any disguise gets the other side as it's written" (seed: u32) {
  var rng = random.new(seed), order = copy unrelated
  for _ in 0..20 {
    rng.shuffle(edit order)
    (unknown, name) = (["?X", "?F #0", "?F a"][rng.below(3)], kept[rng.below(kept.size)])
    equation = disguised_equation(edit rng, unknown, name)
    solver = solver_for(order, equation)
    if unknown != "?F a" {
      expect solver.apply(parse(unknown)) == parse(name)
      continue
    }

    [part] = solver.waiting() else panic("{equation} should wait as one part")
    expect [part.left, part.right].has(parse(name)) and "{part.blockers}" == "[?F]"
  }
}

test "a name that unfolds to a function of another unknown is kept too" (seed: u32) {
  var rng = random.new(seed), order = copy unrelated
  for _ in 0..20 {
    rng.shuffle(edit order)
    (unknown, name) = (["?X", "?F #0"][rng.below(2)], ["keep a ?Y", "keep a (?Y a)"][rng.below(2)])
    expect solver_for(order, disguised_equation(edit rng, unknown, name)).apply(parse(unknown))
      == parse(name)
  }
}

test "a name is kept if its rival takes under ten thousand steps to show an unknown" {
  var order: List<(Text, Text)> = [("i0", `\x. x`)]
  for i in 1..=20_000 { order.push(("i{i}", "i{i - 1}")) }

  order.extend(unrelated)
  expect outcome(order, "i9000 (id ?X) = loop") == "?X := loop"
  expect outcome(order, "i9000 (i0 ?X) = dup") == "?X := dup"
  expect outcome(order, "i20000 (i0 ?X) = dup") == `?X := \x. pair x x`
}
