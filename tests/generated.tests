// Checks the solver against the model, on small worlds in full and on larger ones at random.

import random
import unify { Solver, Term, Unknown, parse }
import ../model { normal_form }
import ./generators { Mix, any_answer, any_term, names, partly_applied, terms_up_to }
import ./helpers { Equation, Expression, NoSolution }
import ./judging { Values, holds, is_closed, is_outside_pattern, subterms }

// Checks the rules that don't depend on knowing an answer.
fn expect_sound(solver: Solver<Text>, equations: [Equation]) {
  solutions = solver.solutions()
  for _, solution in solutions {
    expect is_closed(solution)
    expect not subterms(solution).any(part => part.shape is :unknown(u) and solutions.has(u))
  }

  for unknown in solutions.keys() + names.map(name => Unknown.named(name)) {
    expect solver.solution(unknown) == solutions.get(unknown)
  }

  waiting = solver.waiting()
  for number, equation in equations {
    expect solver.is_solved(number) == not waiting.any(part => part.origin == number)
    if not solver.is_solved(number) { continue }
    expect holds(equation.left, equation.right, solutions)
    expect solver.apply(equation.left) == solver.apply(equation.right)
  }

  for part in waiting {
    expect (subterms(part.left) + subterms(part.right)).any(is_outside_pattern)

    // No retry was missed, since a new solver can do nothing with it either.
    var other = Solver<Text>.new()
    expect not other.is_solved(other.unify(part.left, part.right)) and other.solutions().is_empty()
  }
}

// Checks that an answer is an instance of the solver's solutions. A copy of the solver is used to
// find values for the remaining unknowns, and the model judges them.
fn expect_instance(solver: Solver<Text>, answer: Values) {
  var finished = copy solver
  for unknown, value in answer { _ = finished.unify(Term.unknown(unknown), value) }
  expect finished.waiting().is_empty()

  rest = finished.solutions()
  for part in solver.waiting() { expect holds(part.left, part.right, rest) }
  for unknown, value in answer {
    general = solver.solution(unknown) else Expression.unknown(unknown)
    expect normal_form(general, rest) == normal_form(value)
  }
}

test "every small answer to a small equation is an instance of the solution" {
  set_time_limit(120s)
  left = parse(each("?F", "?F #0", "?F #1 #0", "?F #0 #0", "?F c"))
  candidates =
    terms_up_to(4, [parse("c")], 0).map(value => Map.of_pairs([(Unknown.named("F"), value)]))
  lefts = candidates.map(answer => normal_form(left, answer))
  for right in terms_up_to(4, [parse("c"), parse("?F")], 2) {
    var solver = Solver<Text>.new(), is_refused = false
    _ = solver.unify(left, right) catch NoSolution(_) { is_refused = true }
    if not is_refused { expect_sound(solver, [Equation { left, right }]) }
    for i, answer in candidates {
      value = normal_form(right, answer) catch _ { continue }

      // With nothing solved, what waits has to say just what the equation did.
      if not is_refused and solver.solutions().is_empty() {
        expect (value == lefts[i])
          == solver.waiting().all(part => holds(part.left, part.right, answer))
      }

      if value != lefts[i] { continue }
      if is_refused {
        panic("{left} = {right} was refused, but {answer} solves it")
      }

      expect_instance(solver, answer)
    }
  }
}

test "every small answer for two unknowns is an instance of the solution" {
  set_time_limit(120s)
  left = parse(each("?F", "?F #0", "?F #1 #0", "?F #0 #0", "?F c", "?F ?G", "?F (?G #0)"))
  values =
    terms_up_to(2, [parse("c")], 0) + [parse(`\x y. x`), parse(`\x y. y`), parse(`\x. c x x`)]
  candidates = values.flat_map(f => values.map(g => Map.of_pairs([
    (Unknown.named("F"), f),
    (Unknown.named("G"), g),
  ])))
  lefts = candidates.map(answer => normal_form(left, answer))
  var checked = 0
  for right in terms_up_to(4, [parse("c"), parse("?F"), parse("?G")], 2) {
    var solver = Solver<Text>.new(), is_refused = false
    _ = solver.unify(left, right) catch NoSolution(_) { is_refused = true }
    if not is_refused { expect_sound(solver, [Equation { left, right }]) }
    for i, answer in candidates {
      if normal_form(right, answer) != lefts[i] { continue }
      if is_refused {
        panic("{left} = {right} was refused, but {answer} solves it")
      }

      expect_instance(solver, answer)
      checked += 1
    }
  }

  expect checked > 500
}

test "solved equations hold, and those that are refused change nothing" {
  set_time_limit(120s)
  mix = Mix { oddness: each(0.0, 0.4) }
  var rng = random.new(2), solved = 0
  for _ in 0..3_000 {
    var solver = Solver<Text>.new(max_steps: 10_000), equations = List<Equation>()
    for _ in 0..4 {
      equation = Equation {
        left: any_term(edit rng, 2, 3, mix),
        right: any_term(edit rng, 2, 3, mix),
      }

      before = (solver.solutions(), solver.waiting())
      number = solver.unify(equation.left, equation.right) catch _ {
        expect (solver.solutions(), solver.waiting()) == before
        continue
      }

      equations.push(equation)
      expect_sound(solver, equations)
      if solver.is_solved(number) { solved += 1 }
    }

    if mix.oddness == 0.0 { expect solver.waiting().is_empty() }
  }

  expect solved > 2_000
}

test "equations with a known answer are never refused, and the answer is never ruled out" {
  set_time_limit(120s)
  mix = Mix { oddness: each(0.0, 0.4), arity: each(2, 3, 4) }
  bodies = terms_up_to(each(1, 3), [parse("c")], mix.arity)
  var rng = random.new(3), checked = 0
  for _ in 0..1_000 {
    answer = any_answer(edit rng, bodies, mix.arity)

    // Terms that the answer happens to make equal give the equations between unknowns.
    terms = List
      .filled_by(12, _ => any_term(edit rng, 2, mix.arity + 1, mix))
      .filter_map(term => some((term, normal_form(term, answer))) catch _ { none })
    var solver = Solver<Text>.new(), equations = List<Equation>()
    for (term, value) in terms {
      (twin, _) = terms.last_where(((_, other)) => other == value) else panic("it has itself")
      right = if rng.chance(0.15) { partly_applied(edit rng, twin, answer) } else { twin }
      _ = solver.unify(term, right)
      equations.push(Equation { left: term, right })
      expect_instance(solver, answer)
      checked += 1
    }

    expect_sound(solver, equations)
  }

  expect checked > 10_000
}
