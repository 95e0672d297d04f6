// A name is equal to itself, without being unfolded, if its arguments are identical.

import random
import unify { Solver, Term, parse }
import ../model { normal_form }
import ./generators { Mix, any_term, names }
import ./helpers { Expression, add, describe, examples, outcome, solver_for }
import ./judging { Values }

// Adds the equation after the earlier ones, and checks that it's solved at once with nothing
// filled.
fn expect_holds(earlier: Str, equation: Str) {
  var solver = solver_for(earlier, examples())
  before = describe(solver)
  solver.max_steps = 10_000
  add(edit solver, equation)
  expect describe(solver) == before
}

test "a solution that was found under a function is identical to the one that's shown" {
  expect_holds(`\x. ?F x = \x. s x`, each("p18 ?F = p18 s", "p100 ?F = p100 s", "loop ?F = loop s"))
  expect_holds("?F #0 = ?G #0", "p100 ?F = p100 ?G")
}

expect outcome(`\x. ?F x = \x. s x; p100 ?F = p100 t`, examples()).starts_with("mismatch")

test "arguments that are written identically aren't reduced" {
  expect_holds(`?G = \x. x x`, "first a (?G ?G) = first a (?G ?G)")
}

// Returns a term that's equal to this one once ?Later is `\x. x` and ?Call is `\f. f (\x. x)`.
fn roundabout(edit rng: random.Rng, term: Expression) -> Expression {
  inner = match term.shape {
    :function(body) => Term.function(roundabout(edit rng, body))
    :application(f, a) => Term.application(roundabout(edit rng, f), roundabout(edit rng, a))
    else => term
  }

  match rng.below(12) {
    0 => parse("?Later").applied_to([inner])
    1 => parse(`\t x. t (?Later x)`).applied_to([inner])
    2 => parse(`\t. ?Call (\i. i t)`).applied_to([inner])
    else => inner
  }
}

// Returns a solver in which `loop` can't be unfolded, and whose solutions were reached indirectly.
fn any_solver(edit rng: random.Rng) -> Solver<Text> {
  var solver = Solver<Text>.new(max_steps: 100_000)
  solver.define("loop", parse(`(\x. x x) (\x. x x)`))
  for name in names {
    value = any_term(edit rng, 2, 0, Mix { oddness: 0.5 })
    _ = solver.unify(parse("?{name}"), roundabout(edit rng, value)) catch _ {}
  }

  for equation in [`?Later = \x. x`, `?Call = \f. f (\x. x)`, `?Self = \x. x x`] {
    add(edit solver, equation) catch _ {}
  }

  solver
}

// Puts in some of the solutions, and reduces nothing.
fn partly_filled(edit rng: random.Rng, term: Expression, solutions: Values) -> Expression {
  match term.shape {
    :unknown(unknown) if rng.chance(0.5) => solutions.get(unknown) else term
    :function(body) => Term.function(partly_filled(edit rng, body, solutions))
    :application(f, a) =>
      Term.application(partly_filled(edit rng, f, solutions), partly_filled(edit rng, a, solutions))
    else => term
  }
}

fn expect_same_call(solver: Solver<Text>, left: Expression, right: Expression) {
  var other = copy solver
  number = other.unify(parse("loop").applied_to([left]), parse("loop").applied_to([right]))
  expect other.is_solved(number) and other.solutions() == solver.solutions()
}

test "arguments are identical with any of the solutions put in, however those were reached" {
  var rng = random.new(each(13, 14)), checked = 0
  for _ in 0..500 {
    solver = any_solver(edit rng)
    solutions = solver.solutions() catch _ { continue }

    // Some arguments reduce forever, at their heads or further in.
    wrapper = ["c", "?F", "?Self ?Self", "c (?Self ?Self)", `?Self (\x. c (x x))`][rng.below(5)]
    term = parse(wrapper).applied_to([any_term(edit rng, 3, 2, Mix { oddness: 0.5 })])
    left = partly_filled(edit rng, term, solutions)
    expect_same_call(solver, left, partly_filled(edit rng, term, solutions))

    // A solution that's given arguments is also identical to what that reduces to.
    call = parse(["?F a", "?G #0 a", "c (?H #1) ?F"][rng.below(3)])
    expect_same_call(solver, call, normal_form(call, solutions) catch _ { continue })
    checked += 1
  }

  expect checked > 400
}

// ?Big stands for a term with 2^100 nodes, and the others for terms that reduce forever.
fn costly_solutions() -> Text {
  doubling = List.filled_by(100, i => "?B{i} = pair ?B{i + 1} ?B{i + 1}").join("; ")
  "?Big = ?B0; {doubling}; " + `?I = s ?H; ?J = \x. ?H; ?H = ?G ?G; ?G = \x. x x`
}

test "a solution is only reduced as far as it takes to find a difference" {
  var solver = solver_for(costly_solutions(), examples())
  solver.max_steps = 1_000
  equation = each(
    "loop ?Big ?H ?I ?J = loop ?B0 (?G ?G) (s ?H) ?J",
    "first a ?Big = first a b",
    "first a ?Big = first a (pair ?B1 b)",
    "first a ?I = first a b",
    "first a ?J = first a b",
    "first a ?H = first a b",
    `first a ?G = first a ((\x. x x) (\x. x x))`,
  )

  add(edit solver, equation)
  expect solver.is_solved(solver.equation_count - 1)
}

test "a solution that's called on an argument doesn't reduce that argument" {
  forever = `((\x. x x) (\x. x x))`
  expect_holds(`?F = \x. pair x x`, "loop (?F {forever}) = loop (pair {forever} {forever})")
}
