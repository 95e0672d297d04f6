// Examples of giving a definition to a solver that's already running.

import unify { DefinitionReason, Definitions, OutOfSteps, Solver, Unknown, parse }
import ./helpers { BadDefinition, NoSolution, add, definitions_of, describe, nested }

fn just_nats() -> Definitions<Text> { definitions_of([("nats", "list nat")]) }

fn new_solver() -> Solver<Text> { Solver.new(definitions: just_nats()) }

fn refusal(edit solver: Solver<Text>, name: Text, term: Str) -> DefinitionReason? {
  before = (describe(solver), solver.equation_count)
  solver.define(name, parse(term)) catch BadDefinition(bad) {
    expect bad.constant == name and (describe(solver), solver.equation_count) == before
    return bad.reason
  }

  none
}

test "later equations and both ways of applying see a definition, which takes no number" {
  var solver = new_solver()
  expect solver.unify(parse("?A"), parse("nats")) == 0
  solver.define("table", parse("list nats"))
  expect solver.unify(parse("table"), parse("list ?B")) == 1
  add(edit solver, "?C = pair table ?A")
  expect describe(solver) == "?A := nats; ?B := nats; ?C := pair table nats"
  expect solver.apply(parse("?C")) == parse("pair table nats")
  expect solver.apply_unfolded(parse("?C")) == parse("pair (list (list nat)) (list nat)")
}

test "a part that waits can be solved by a name that was defined after it" {
  var solver = new_solver()
  add(edit solver, "?F a = pair a a")
  solver.define("dup", parse(`\x. pair x x`))
  expect describe(solver) == "0: ?F a = pair a a waits for [?F]"
  add(edit solver, "?F = dup")
  expect describe(solver) == "?F := dup"
}

test "a solver that began with no definitions can be given one" {
  var solver = Solver<Text>.new()
  add(edit solver, "?X = s z")
  solver.define("two", parse("s (s z)"))
  expect solver.is_solved(solver.unify(parse("two"), parse("s ?X")))
  expect describe(solver) == "?X := s z"
  expect add(edit solver, "two = z") fails NoSolution { reason: :mismatch, .. }
}

test "a solver refuses what a set would" {
  var solver = new_solver()
  add(edit solver, "?X = a")
  expect refusal(edit solver, "nats", "b") == :already_defined
  expect refusal(edit solver, "nat", "b") == :already_mentioned
  expect refusal(edit solver, "c", "s c") == :already_mentioned
  expect refusal(edit solver, "c", "#0") == :has_outside_variable
  expect refusal(edit solver, "c", "s ?X") == :has_unknown
  expect refusal(edit solver, "c", "s b") is none
  expect refusal(edit solver, "b", "z") == :already_mentioned
  expect solver.unify(parse("a"), parse("a")) == 1
}

test "a definition changes no earlier copy and no set" {
  var definitions = just_nats()
  var first = Solver<Text>.new(definitions: definitions), second = copy first
  first.define("c", parse("a"))
  second.define("c", parse("b"))

  var later = copy first, another = Solver<Text>.new(definitions: definitions)
  expect first.is_solved(first.unify(parse("c"), parse("a")))
  expect later.is_solved(later.unify(parse("c"), parse("a")))
  expect second.is_solved(second.unify(parse("c"), parse("b")))
  expect add(edit first, "c = b") fails NoSolution { reason: :mismatch, .. }
  expect add(edit second, "c = a") fails NoSolution { reason: :mismatch, .. }
  expect add(edit another, each("c = a", "c = b")) fails NoSolution { reason: :mismatch, .. }
  definitions.define("c", parse("z"))
}

test "defining reduces nothing, and reads its term within the solver's limit" {
  var solver = Solver<Text>.new(100, just_nats())
  solver.define("loop", parse(`(\x. x x) (\x. x x)`))
  expect solver.is_solved(solver.unify(parse("loop"), parse("loop")))

  large = nested(1_000, parse("z"))
  expect solver.define("c", large) fails OutOfSteps { max_steps: 100 }
  expect refusal(edit solver, "c", "z") is none
  expect refusal(edit solver, "s", "a") is none
}

test "ten thousand definitions and equations can take turns" {
  var solver = new_solver()
  for i in 1..=10_000 {
    solver.define("d{i}", parse("list d{i - 1}"))
    add(edit solver, "d{i} = list ?E{i}")
  }

  for i in 1..=10_000 {
    expect solver.solution(Unknown.named("E{i}")) == parse("d{i - 1}")
  }
}

// Each line has equations, and a term for c that would make what the solver did with them wrong.
const relying: List<(Text, Text)> = [
  ("c ?X = c a", `\x. z`),
  ("?F (c #0) = a", `\x. x`),
  ("?F c = ?F a", "a"),
  ("?F #0 = c (?G #0 #1)", `\x. z`),
  ("?X = c; ?X ?Y = ?X a", `\x. z`),
  ("?F a = c ?Y; ?F = c", `\x. z`),
  (`?F c = ?G; ?F = \f. pair (f ?X) (f a); ?G = pair ?Y ?Y`, `\x. z`),
]

test "a constant can't be defined once an equation that filled or waited has mentioned it" {
  (equations, term) = relying[each(0..relying.size)]
  var solver = each(new_solver(), Solver<Text>.new())
  add(edit solver, equations)
  if each(true, false) { solver.define("other", parse("z")) }
  expect refusal(edit solver, "c", term) == :used_in_equation
  expect refusal(edit solver, "c", term) == :used_in_equation
  expect solver.apply_unfolded(parse("c")) == parse("c")
  expect refusal(edit solver, "unused", "c") is none
}

test "a constant that reduction drops is still ruled out, though not for an earlier copy" {
  var solver = Solver<Text>.new(), earlier = copy solver
  add(edit solver, `?Z = (\x. a) c`)
  expect describe(solver) == "?Z := a"
  expect refusal(edit solver, "c", "b") == :used_in_equation
  expect refusal(edit earlier, "c", "b") is none
}

test "a refusal says so when it's an equation that mentions the constant" {
  var solver = Solver<Text>.new()
  add(edit solver, each("?X = c", "?F a = c"))
  solver.define("c", parse("a")) catch problem {
    expect "{problem}" == "c can't be defined, since an earlier equation mentions it"
    return
  }

  panic("it wasn't refused")
}

test "with no definitions, a constant is refused for the first reason that's true of it" {
  var solver = Solver<Text>.new()
  add(edit solver, "?X = c; ?F a = g; e = e")
  expect refusal(edit solver, "c", "a") == :used_in_equation
  expect refusal(edit solver, "c", "s c") == :already_mentioned
  expect refusal(edit solver, "c", "#0") == :has_outside_variable
  expect refusal(edit solver, "c", "s ?X") == :has_unknown
  expect refusal(edit solver, "g", "a") == :used_in_equation
  expect refusal(edit solver, "e", "a") is none
}

test "a set's reason comes before an equation's mention" {
  var solver = new_solver()
  add(edit solver, "?X = pair c nats")
  expect refusal(edit solver, "nats", "a") == :already_defined
  expect refusal(edit solver, "c", "#0") == :has_outside_variable
  expect refusal(edit solver, "c", "?X") == :has_unknown
  expect refusal(edit solver, "c", "s c") == :already_mentioned
  expect refusal(edit solver, "c", "s b") == :used_in_equation
  expect refusal(edit solver, "b", "z") is none

  solver.max_steps = 2
  expect solver.define("c", parse("s z")) fails OutOfSteps { max_steps: 2 }
}

test "an equation that failed or held already doesn't stop a definition, and nor does applying" {
  var solver = new_solver()
  add(edit solver, "?G a = a")
  earlier = copy solver
  expect add(edit solver, "pair ?X a = pair c b") fails NoSolution { .. }
  expect add(edit solver, `pair ?X a = pair c ((\x. x x) (\x. x x))`) fails OutOfSteps { .. }
  add(edit solver, `c (?F a) = (\x. c x) (?F a)`)
  expect solver.apply(parse("c")) == parse("c")

  // An equation that's given to a copy doesn't either.
  var other = copy solver
  add(edit other, "?X = c")

  expect refusal(edit solver, "c", `\x. z`) is none
  expect solver.is_solved(1) and describe(solver) == describe(earlier)
}

test "looking through the equations costs no steps, and isn't repeated for each refusal" {
  var solver = Solver<Text>.new(max_steps: 100)
  for i in 0..10_000 { add(edit solver, "?X{i} = list c{i}") }

  for i in 0..10_000 {
    expect solver.define("c{i}", parse("a")) fails BadDefinition { reason: :used_in_equation, .. }
  }

  solver.define("d", parse("a"))
}
