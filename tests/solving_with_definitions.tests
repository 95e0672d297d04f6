// Examples of solving with definitions.

import unify { Definitions, Equation, OutOfSteps, Solver, Term, Unknown, parse, solve }
import ./helpers { NoSolution, add, basics, describe, examples, outcome, solver_for }

test "one way of applying keeps names, and the other unfolds them" {
  solver = solver_for("?X = pair nats (twice s z)", examples())
  expect solver.apply(parse("?X")) == parse("pair nats (twice s z)")
  expect solver.apply_unfolded(parse("?X")) == parse("pair (list nat) (s (s z))")

  term = parse(`\x. twice ((\y. y) s) x`)
  expect solver.apply(term) == parse("twice s")
  expect solver.apply_unfolded(term) == parse(`\x. s (s x)`)
  expect solver.apply_unfolded(parse(`\x. first f t100 (id x)`)) == parse("f")
}

test "unfolding everything can run out of steps" {
  solver = Solver<Text>.new(definitions: examples())
  term = parse(each("t100", "loop"))
  expect solver.apply(term) == term
  expect solver.apply_unfolded(term) fails OutOfSteps { max_steps: 10_000_000 }
}

test "a defined constant equals its term" {
  expect outcome("nats = list ?E", examples()) == "?E := nat"
  expect outcome("twice s z = s ?N", examples()) == "?N := s z"
  expect outcome("nats = list bool", examples()) == "mismatch in nat = bool"
  expect outcome(`id = \x. x; twice id = id; first id = \x y. y`, examples()) == ""
  expect outcome("pair nats a = pair nats", examples()) == "mismatch in pair nats a = pair nats"
}

test "two uses of a name can be equal though their arguments differ" {
  expect outcome("first a ?X = first a b", examples()) == ""
  expect outcome("first a ?X = first a b; ?X = c", examples()) == "?X := c"
  expect outcome("first ?X b = first a c", examples()) == "?X := a"
  expect outcome(`first a ((\x. x x) (\x. x x)) = first a b`, examples()) == ""
  expect outcome("first a c = first b c", examples()) == "mismatch in a = b"
}

test "a side that unfolds to an unknown is solved by the other side's name" {
  name = each("nats", "t100", "loop", "twice s z", "first")
  expect outcome("id ?X = {name}", examples()) == "?X := {name}"
  expect outcome("{name} = p0 ?X", examples()) == "?X := {name}"
  expect outcome("p0 (p0 ?X) = {name}", examples()) == "?X := {name}"
  expect outcome("{name} = p0 (p0 ?X)", examples()) == "?X := {name}"
}

test "only what's needed is unfolded" {
  expect outcome("t100 = t100; loop = loop; t100 = pair t99 t99", examples()) == ""
  expect outcome("list t100 = list ?Y", examples()) == "?Y := t100"
  expect outcome("t100 = pair ?A ?B", examples()) == "?A := t99; ?B := t99"
  expect outcome("t100 = b", examples()) == "mismatch in pair t99 t99 = b"
  expect outcome("t100 = t99", examples()) == "mismatch in pair t0 t0 = a"
  expect outcome("id loop = loop; loop = first loop a; first t100 a = first t100 b", examples())
    == ""
  expect outcome("p100 ?X = p100 t100", examples()) == "?X := t100"
  expect outcome(`loop ((\x. x x) (\x. x x)) = loop ((\x. x x) (\x. x x))`, examples()) == ""
}

test "a name that unfolds forever runs out of steps, and leaves the solver as it was" {
  var solver = solver_for("?X = a; ?F a = b", examples())
  before = describe(solver)
  expect add(edit solver, each("loop = a", "pair ?Y loop = pair a a")) fails OutOfSteps { .. }
  expect describe(solver) == before and solver.equation_count == 2
}

test "the arguments of a name that's kept are reduced, but not unfolded" {
  var solver = Solver<Text>.new(definitions: examples())
  expect add(edit solver, `?X = first a ((\x. x x) (\x. x x))`) fails OutOfSteps { .. }
  expect solver.unify(parse("?X"), parse("first a loop")) == 0
  expect describe(solver) == "?X := first a loop"
}

test "a solver keeps the definitions that it began with" {
  var definitions = basics()
  var earlier = Solver<Text>.new(definitions: definitions)
  definitions.define("b", parse("z"))
  definitions.define("c", parse("s b"))

  var later = Solver<Text>.new(definitions: definitions)
  expect later.is_solved(later.unify(parse("c"), parse("s z")))
  expect add(edit earlier, "c = s z") fails NoSolution { reason: :mismatch, .. }
}

test "solve takes definitions too" {
  equations = [Equation { left: parse("nats"), right: parse("list ?E") }]
  expect solve(equations, definitions: basics()).solutions.values() == [parse("nat")]
  expect solve(equations) fails NoSolution { reason: :mismatch, .. }
}

test "a set that grows to ten thousand serves a new solver after each, and they all stay alive" {
  var definitions = Definitions<Text>.new(), solvers = List<Solver<Text>>()
  for i in 1..=10_000 {
    definitions.define("d{i}", parse("list d{i - 1}"))
    var solver = Solver<Text>.new(max_steps: 100, definitions: definitions)
    add(edit solver, "d{i} = list ?E")
    solvers.push(solver)
  }

  for i, solver in solvers {
    expect solver.solution(Unknown.named("E")) == Term.constant("d{i}")
  }
}

test "an argument that unfolds to a variable is a variable" {
  expect outcome(`\x. ?F (id x) = \x. pair x nats`, examples()) == `?F := \x. pair x nats`
  expect outcome(`?F (first #1 loop) (\z. twice id #0 (id z)) = f #0 #1`, examples())
    == `?F := \x y. f y x`
  expect outcome("?F (id #0) #0 = a", examples()) == "0: ?F (id #0) #0 = a waits for [?F]"
  expect outcome("?F (twice #0) = a", examples()) == "0: ?F (twice #0) = a waits for [?F]"
  expect outcome("?F (p100 #0) loop = a", examples()) == "0: ?F (p100 #0) loop = a waits for [?F]"
  expect outcome("?F (id #1) #0 = ?F #1 (id #2)", examples()) == `?F := \x y. ?#0 x`
}

test "sides that unfold to the same term are solved with nothing filled" {
  expect outcome(
    "?F (id a) = ?F a; ?F (id #0) = ?F #0; ?F t100 = ?F (pair t99 (id t99))",
    examples(),
  ) == ""
  expect outcome(`?F (first a ?X) id = ?F (first a ?Y) (\x. x)`, examples()) == ""
  expect outcome("?F t100 = ?F t99", examples()) == "0: ?F t100 = ?F t99 waits for [?F]"
}

test "a solution only loses the names whose arguments it can't contain" {
  expect outcome("?F = pair nats (first a #0)", examples()) == "?F := pair nats a"
  expect outcome("?X = first a ?X", examples()) == "?X := a"
  expect outcome("?X = first loop ?X; ?F = first (twice s t100) #0", examples())
    == "?X := loop; ?F := twice s t100"
  expect outcome("?F #0 = pair (id #0) (?G (first nats #1))", examples())
    == `?F := \x. pair (id x) (?G nats)`
  expect outcome("?X = loop; ?F = id; ?Y = id ?Z", examples())
    == "?X := loop; ?F := id; ?Y := id ?Z"
}

test "an unknown in an ignored argument can be solved by the one that mentions it" {
  solver = solver_for("?X = first a ?Y; ?Y = s ?X", examples())
  expect describe(solver) == "?X := first a (s a); ?Y := s a"
  expect solver.apply_unfolded(parse("?X")) == parse("a")
  expect solver.apply_unfolded(parse("?Y")) == parse("s a")
}

test "an argument that a name uses is pruned, and one that it ignores isn't" {
  expect outcome(`\x y. ?F x = \x y. s (first x (?G x y))`, examples()) == "?F := s"
  expect outcome(`\x y. ?F x = \x y. s (p100 (?G x y))`, examples())
    == `?G := \x y. ?#0 x; ?F := \x. s (p100 (?#0 x))`
  expect outcome(`\x y. ?F x = \x y. pair (?G (id x) y) t100`, examples())
    == `?G := \x y. ?#0 x; ?F := \x. pair (?#0 (id x)) t100`
}

test "what a name uses can't leave its scope or contain itself" {
  expect outcome("?F = pair t100 (p100 #0)", examples())
    == "out_of_scope in ?F = pair t100 (p100 #0)"
  expect outcome("?X = pair t100 (p100 ?X)", examples())
    == "contains_itself in ?X = pair t100 (p100 ?X)"
  expect outcome("?F #1 #0 = #1 (id (?F (id #0)))", examples()) == `?F := \x. x`
}

test "a name that's equated with an unknown is judged by what it unfolds to" {
  expect outcome("?X = id ?X; twice id ?Y = ?Y; ?F = twice id ?F", examples()) == ""
  expect outcome("?F = id #0", examples()) == "out_of_scope in ?F = id #0"
  expect outcome("?X = id (s ?X)", examples()) == "contains_itself in ?X = id (s ?X)"
  expect outcome("p100 ?X = ?X", examples()) == "contains_itself in p100 ?X = ?X"
  expect outcome("?F = first #0", examples()) == `out_of_scope in \x. ?F x = \x. first #0 x`
  expect outcome(`\x y. ?F x = \x y. twice s (?G x y)`, examples())
    == `?G := \x y. ?#0 x; ?F := \x. twice s (?#0 x)`
  expect outcome("?F nats = id ?X", examples()) == "?X := ?F nats"
  expect outcome("?F #0 = first (?G #0 #1) loop", examples()) == `?G := \x y. ?F x`
}

test "a part that waits keeps its names" {
  expect outcome("?F nats = a", examples()) == "0: ?F nats = a waits for [?F]"
  expect outcome(`?F nats = a; ?F = \x. first a x`, examples()) == "?F := first a"
  expect outcome("?F t100 = t100", examples()) == "0: ?F t100 = t100 waits for [?F]"
  expect outcome("first loop ?X = ?F loop", examples())
    == "0: first loop ?X = ?F loop waits for [?F]"
  expect outcome("?F a = twice s ?X", examples()) == "0: ?F a = twice s ?X waits for [?F]"
  expect outcome(`?F a = twice s ?X; ?F = \x. ?Y`, examples())
    == `?F := \x. twice s ?X; ?Y := twice s ?X`
}

test "0: a part only waits for the unknowns that its names use" {
  expect outcome("?F (first a ?X) (p100 ?Y) = a", examples())
    == "0: ?F (first a ?X) (p100 ?Y) = a waits for [?F, ?Y]"
  expect outcome("?F a = id (?G b)", examples()) == "0: ?F a = id (?G b) waits for [?F, ?G]"
  expect outcome(`?F a = id (?G b); ?G = \x. ?X`, examples()) == `?G := \x. ?F a; ?X := ?F a`
  expect outcome("?F = s (?G (first a #0))", examples()) == "?F := s (?G a)"
}

test "a name that unfolds to an unknown doesn't change which of the waiting parts gets solved" {
  (earlier, link) = (each("", "?V = id ?X; ", "?V = id ?Y; "), each("id ?Y = ?X", "?X = id ?Y"))
  (left, right) = link.cut('=')

  // The parts that wait come either from earlier equations or from the same one.
  waits = each(
    "?X a = ?H a; ?Y a = b; {link}",
    "c (?X a) (?Y a) ({left}) = c (?H a) b ({right else panic("it has two sides")})",
  )
  equations = "{earlier}{waits}; ?X = \\z. ?G"
  (named, plain) =
    (solver_for(equations, examples()), solver_for(equations.replace("id ", ""), examples()))
  expect named.apply_unfolded(parse("?G")) == plain.apply(parse("?G"))
  expect named.waiting() == plain.waiting()
}

test "a name that unfolds to an unknown is kept, and one that unfolds forever is too" {
  expect outcome("id ?Y = ?X; ?Z = loop ?Y", examples()) == "?X := id ?Y; ?Z := loop ?Y"
  expect outcome("?F a = a; ?X = id ?Y; ?Z = loop ?Y; ?G = first ?H", examples())
    == "?X := id ?Y; ?Z := loop ?Y; ?G := first ?H; 0: ?F a = a waits for [?F]"
}

type Symbol = list | number | numbers

test "constants of the caller's own type can be defined" {
  (list, number) = (Term<Symbol>.constant(:list), Term<Symbol>.constant(:number))
  var definitions = Definitions<Symbol>.new()
  definitions.define(:numbers, list.applied_to([number]))

  var solver = Solver<Symbol>.new(definitions: definitions)
  element = Term<Symbol>.unknown(solver.fresh())
  _ = solver.unify(Term.constant(:numbers), list.applied_to([element]))
  expect solver.apply(element) == number
}

test "a program that defines nothing can still have constants that can't be a key" {
  (unknown, half) = (Term<F64>.unknown(Unknown.named("X")), Term<F64>.constant(0.5))
  expect solve([Equation { left: unknown, right: half }]).solutions.values() == [half]
}
