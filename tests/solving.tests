// Examples of solving without definitions, written as a user of the package would write them.

import unify { OutOfSteps, Reason, Solver, Term, Unknown, parse, solve }
import ./helpers { Equation, NoSolution, add, describe, equation, outcome, solver_for }

// Returns the number of the equation that can't hold, and why.
fn refusal(equations: Str) -> (Int, Reason) {
  answer = describe(solver_for(equations)) catch NoSolution(conflict) {
    return (conflict.origin, conflict.reason)
  }

  panic("expected no solution, but got {answer}")
}

test "patterns get their most general solution" {
  expect outcome(`pair ?A b = pair a ?B`) == "?A := a; ?B := b"
  expect outcome(`\p q. ?F q p = \a b. f a (g b)`) == `?F := \x y. f y (g x)`
  expect outcome(`?A = f ?B; ?B = g ?C`) == "?A := f (g ?C); ?B := g ?C"
  expect outcome(`\x. f x = f`) == ""
}

test "arguments that can't be used are removed" {
  expect outcome(`\x y z. ?F x y z = \x y z. ?F y x z`) == `?F := \x y. ?#0`
  expect outcome(`\x y. ?F x = \x y. f (?G y x)`) == `?G := \x. ?#0; ?F := \x. f (?#0 x)`
  expect outcome(`\x y z. ?F x y = \x y z. ?G y z`) == `?F := \x. ?#0; ?G := \x y. ?#0 x`
  expect outcome(`?F = f (?G #0 #1) (?G #1 #2)`) == `?G := \x y. ?#0; ?F := f ?#0 ?#0`
}

test "an equation with no solution is refused, with the reason" {
  expect refusal(`f a = f b`) == (0, :mismatch)
  expect refusal(`\x. ?F = \x. x`) == (0, :out_of_scope)
  expect refusal(`?A = f ?B; ?B = g ?A`) == (1, :contains_itself)
  expect refusal(`?F = \x. ?F`) == (0, :contains_itself)

  message = describe(solver_for(`\x. f (?F x) ?G = \y. f y y`)) catch e { "{e}" }
  expect message
    == `equation 0 has no solution, since a variable would leave its scope in \x. ?G = \x. x`
}

test "an equation outside the pattern waits" {
  (text, blockers) = each(
    ("?F a = a", "?F"),
    ("?F #0 #0 = #0", "?F"),
    ("?F a = ?F b", "?F"),
    ("?F ?X = ?G ?Y", "?F, ?X, ?G, ?Y"),
    ("?F = f (?G ?F)", "?F, ?G"),
  )
  expect outcome(text) == "0: {text} waits for [{blockers}]"
}

test "an equation with two answers waits, and then accepts either" {
  (text, first, second) = each(
    ("?F a = a", `\x. x`, `\x. a`),
    ("?F #0 #0 = #0", `\x y. x`, `\x y. y`),
    ("?F #0 #1 #2 #0 = f #0 #2", `\w x y z. f w y`, `\w x y z. f z y`),
    ("?F #2 #1 #0 (g #0) = g #0", `\w x y z. z`, `\w x y z. g y`),
  )
  expect outcome(text) == "0: {text} waits for [?F]"
  answer = parse(each(first, second))
  expect outcome("{text}; ?F = {answer}") == "?F := {answer}"
}

test "only the part that's outside the pattern waits, in the scope of its equation" {
  expect outcome(`\x. f (?F x a) ?G = \x. f (g #0 x x) b`)
    == `?G := b; 0: \x. ?F x a = \x. g #0 x x waits for [?F]`
}

test "an equation is retried when an unknown is filled" {
  expect outcome(`?F a = f ?X a; ?F = \x. f x x`) == `?F := \x. f x x; ?X := a`
  expect outcome(`?F (?G #0) = f #0 #0; ?G = \x. x`) == `?G := \x. x; ?F := \x. f x x`
  expect outcome(`?F ?X = ?F a; ?X = a`) == "?X := a"
  expect outcome(`?F = f (?G (f #0)); ?G = \x. a`) == `?G := \x. a; ?F := f a`
  expect outcome(`f (?F a) ?F = f (g ?X) g`) == "?F := g; ?X := a"
}

test "pruning wakes an equation too" {
  expect outcome(`?F (?G #0) = ?F (?G #1); ?X = f (?G #0)`) == `?G := \x. ?#0; ?X := f ?#0`
}

test "a retried equation may wait again, or fail" {
  expect outcome(`?F a = b; ?F = \x. ?G x x`) == `?F := \x. ?G x x; 0: ?G a a = b waits for [?G]`
  expect refusal(`?F a = b; ?F = \x. x`) == (0, :mismatch)
}

test "parts that contradict each other both wait, and a solution is refused by the one it breaks" {
  var solver = solver_for("?F a = a; ?F a = b")
  both = "0: ?F a = a waits for [?F]; 1: ?F a = b waits for [?F]"
  expect describe(solver) == both
  expect add(edit solver, `?F = \x. x`) fails NoSolution { origin: 1, reason: :mismatch, .. }
  expect add(edit solver, `?F = \x. b`) fails NoSolution { origin: 0, reason: :mismatch, .. }
  expect describe(solver) == both
}

test "an unknown that isn't a pattern isn't pruned, and its solution is judged when it comes" {
  var solver = solver_for("?F = f (?G #0 #0)")
  expect describe(solver) == "0: ?F = f (?G #0 #0) waits for [?F, ?G]"
  expect add(edit solver, `?G = \x y. x`) fails NoSolution { origin: 0, reason: :out_of_scope, .. }
  add(edit solver, `?G = \x y. a`)
  expect describe(solver) == `?G := \x y. a; ?F := f a`
}

test "a solver says which equations are solved, and what the others wait for" {
  var solver = Solver<Text>.new()
  (f, x) = (Unknown.named("F"), Unknown.named("X"))
  expect solver.unify(parse("?F ?X"), parse("g ?Y")) == 0
  expect solver.unify(parse("?Y"), parse("a")) == 1
  expect not solver.is_solved(0) and solver.is_solved(1) and not solver.is_solved(2)
  expect solver.waiting().map(part => part.blockers) == [[f, x]]
  expect solver.solution(x) is none

  add(edit solver, "?F = g")
  expect solver.is_solved(0) and solver.solution(x) == parse("a")
  expect solver.apply(parse("?F (?F ?Z)")) == parse("g (g ?Z)")
}

test "a term that reduces forever is given up on" {
  var solver = Solver<Text>.new(max_steps: 1_000)
  add(edit solver, "?F ?F = a")
  expect add(edit solver, `?F = \x. x x`) fails OutOfSteps { max_steps: 1_000 }
}

test "running out of steps has a message that gives the limit" {
  var solver = Solver<Text>.new(max_steps: 1_000)
  message = "{solver.unify(parse(`(\x. x x) (\x. x x)`), parse("a"))}" catch e { "{e}" }
  expect message
    == "gave up after 1000 steps: a term may reduce forever, or else max_steps is too low"
}

type Type = number | list | arrow

test "constants can be of the caller's own type" {
  var solver = Solver<Type>.new()
  element = Term<Type>.unknown(solver.fresh())
  (list, number) = (Term<Type>.constant(:list), Term<Type>.constant(:number))
  _ = solver.unify(list.applied_to([element]), list.applied_to([number]))
  expect solver.apply(element).shape is :constant(:number)
}

test "an equation that fails leaves the solver as it was" {
  var solver = Solver<Text>.new(max_steps: 100_000)
  add(edit solver, "?F a = g a")
  add(edit solver, "?G a = a")
  var untouched = copy solver

  // This solves, prunes, postpones and wakes before it gets to the part that fails.
  last = each(`\x. b`, `\x. (\y. y y) (\y. y y)`, `\x. (\f. f f) (\f. s (f f))`)
  _ = add(edit solver, "f ?G ?X (?H a) ?Y ?F = f (\\x. x) (?P #0) b ?F ({last})") catch _ {}
  expect describe(solver) == describe(untouched) and solver.equation_count == 2

  for text in ["?F = g", "?H = ?P #0", "?G = ?Z"] {
    add(edit solver, text)
    add(edit untouched, text)
    expect describe(solver) == describe(untouched)
  }
}

test "an unknown may be on both sides, if eta flattens the inner one to a variable" {
  expect outcome(`?F #0 = \x. #0 (?F x)`) == `?F := \x. x`
  expect outcome(`\x y. ?F x y = \x y. y (\z. ?F z x)`) == `?F := \x y. y x`
  expect outcome(`\x y z. ?F x y z = \x y z. z (\a b. ?F a b x) y`) == `?F := \x y z. z x y`
  expect refusal(`\x. ?F x = \x. x (?F x)`) == (0, :contains_itself)
  expect refusal(`\x y. ?F x y = \x y. x (\z. ?F x z)`) == (0, :contains_itself)
}

test "a list of equations is solved in one call" {
  answer = solve([equation("?F a = g ?X"), equation("?G a = ?X"), equation("?F = g")])
  expect answer.solutions
    == Map.of_pairs([(Unknown.named("F"), parse("g")), (Unknown.named("X"), parse("?G a"))])
  expect answer.waiting.map(part => "{part.origin}: {part.left} = {part.right}") == ["0: a = ?G a"]
  expect solve(List<Equation>()).solutions.is_empty()
}

test "an unknown from an earlier answer isn't confused with a new one" {
  earlier = solve([equation("?F #0 = ?F #1")])
  (pruned, reused) = (
    equation("?G #0 = ?G #1"),
    Equation { left: earlier.solutions.values()[0], right: parse(`\x. a`) },
  )
  answer = solve(each([pruned, reused], [reused, pruned]))
  expect answer.solutions.get(Unknown.named("G")) is some(g) and "{g}" == `\x. ?#1`
}

test "a mismatch is reported without reducing its arguments" {
  message = describe(solver_for(`?X = a; f ?X ((\x. x x) (\x. x x)) = g`)) catch e { "{e}" }
  expect message.ends_with(`the sides differ in f ?X ((\x. x x) (\x. x x)) = g`)
}
