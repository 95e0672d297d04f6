// A name is kept when the other side unfolds to an unknown, whatever the order of the definitions.

import random
import unify { parse }
import ./helpers { definitions_of, outcome, solver_for }

// None of these mentions another, so they can be defined in any order.
const unrelated: List<(Text, Text)> = [
  ("id", `\x. x`),
  ("first", `\x y. x`),
  ("dup", `\x. pair x x`),
  ("loop", `(\x. x x) (\x. x x)`),
  ("call", `\f x. f x`),
  ("late", `(\x y. y) a`),
  ("nats", "list nat"),
  ("keep", `\x y z. y`),
]

test "a name is kept, whether it's defined before or after those that hide the unknown" {
  definitions = definitions_of(each(copy unrelated, unrelated.reversed()))
  expect outcome("id (id ?X) = dup", definitions) == "?X := dup"
  expect outcome("dup = id (id ?X)", definitions) == "?X := dup"
  expect outcome("id (first ?X a) = dup", definitions) == "?X := dup"
  expect outcome("id (id ?X) = loop", definitions) == "?X := loop"
  expect outcome("id (id (?F a)) = dup", definitions) == "0: ?F a = dup waits for [?F]"
  expect outcome("first ?X b = first a c", definitions) == "?X := a"
}

test "a name at both heads is unfolded first, and a bare unknown is solved before a wrapped one" {
  definitions = definitions_of(each(copy unrelated, unrelated.reversed()))
  expect outcome("id ?X = id nats", definitions) == "?X := nats"
  expect outcome("id ?X = first ?Y", definitions) == "?X := first ?Y"
}

// Callers aren't promised this, but `urgency` describes it.
test "if both sides hide a bare unknown, that of the later name is solved" {
  order: List<(Text, Text)> = [("id", `\x. x`), ("second", `\x y. y`)]
  expect outcome("id ?X = second a ?Y", definitions_of(order)) == "?Y := id ?X"
  expect outcome("id ?X = second a ?Y", definitions_of(order.reversed())) == "?X := second a ?Y"
}

// Each equals the term that's put in place of the underscore. ?K is solved as `\x. x`.
const disguises = [
  "id _", "first _ loop", "call _", "call id _", "late _", "id (?K _)", "id (\\y. _ y)",
]

// None of these unfolds to an unknown, or starts with a name that a disguise does.
const kept = ["dup", "loop", "nats", "dup nats", "keep", "keep a dup", "keep loop loop a", "loop a"]

// Returns equations that solve ?K, and then equate the name with the unknown in some disguises.
fn disguised_equation(edit rng: random.Rng, unknown: Str, name: Str) -> Text {
  var hidden: Text = unknown
  for _ in 0..=rng.below(4) {
    hidden = disguises[rng.below(disguises.size)].replace("_", "({hidden})")
  }

  "?K = \\x. x; {if rng.chance(0.5) { "{hidden} = {name}" } else { "{name} = {hidden}" }}"
}

test "an unknown in any disguise gets the other side as it's written" (seed: u32) {
  var rng = random.new(seed), order = copy unrelated
  for _ in 0..20 {
    rng.shuffle(edit order)
    (unknown, name) = (["?X", "?F #0", "?F a"][rng.below(3)], kept[rng.below(kept.size)])
    equation = disguised_equation(edit rng, unknown, name)
    solver = solver_for(equation, definitions_of(order))
    if unknown != "?F a" {
      expect solver.apply(parse(unknown)) == parse(name)
      continue
    }

    [part] = solver.waiting() else panic("{equation} should wait as one part")
    expect [part.left, part.right].has(parse(name)) and "{part.blockers}" == "[?F]"
  }
}

test "a name that unfolds to a function of another unknown is kept too" (seed: u32) {
  var rng = random.new(seed), order = copy unrelated
  for _ in 0..20 {
    rng.shuffle(edit order)
    (unknown, name) = (["?X", "?F #0"][rng.below(2)], ["keep a ?Y", "keep a (?Y a)"][rng.below(2)])
    solver = solver_for(disguised_equation(edit rng, unknown, name), definitions_of(order))
    expect solver.apply(parse(unknown)) == parse(name)
  }
}

test "a name is kept if its rival takes under ten thousand steps to show an unknown" {
  var order: List<(Text, Text)> = [("i0", `\x. x`)]
  for i in 1..=20_000 { order.push(("i{i}", "i{i - 1}")) }

  order.extend(unrelated)
  definitions = definitions_of(order)
  expect outcome("i9000 (id ?X) = loop", definitions) == "?X := loop"
  expect outcome("i9000 (i0 ?X) = dup", definitions) == "?X := dup"
  expect outcome("i20000 (i0 ?X) = dup", definitions) == `?X := \x. pair x x`
}
