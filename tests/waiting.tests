// Checks the parts that wait, in solvers that have several equations and some solutions.

import random
import unify { Solver, Term, Unknown, Waiting, parse }
import ../model { normal_form }
import ./generators { Mix, any_answer, any_term, partly_applied, terms_up_to }
import ./helpers { Equation, Expression, NoSolution }
import ./judging { Values, holds, subterms }

// Equations that `answer` solves, and a solver that has been given them.
data Problem { equations: List<Equation>, answer: Values, solver: Solver<Text> }

fn diverges(term: Expression, values: Values) -> Bool {
  _ = normal_form(term, values) catch _ { return true }
  false
}

fn any_problem(edit rng: random.Rng, bodies: [Expression]) -> Problem {
  answer = any_answer(edit rng, bodies, 2)
  var solver = Solver<Text>.new(), equations = List<Equation>()
  while equations.size < 3 {
    term = any_term(edit rng, 3, 3, Mix { oddness: 0.7 })
    if diverges(term, answer) { continue }
    (left, right) = (partly_applied(edit rng, term, answer), partly_applied(edit rng, term, answer))
    _ = solver.unify(left, right) catch problem {
      // The answer may drop an argument that reduces forever, which the solver can't know.
      sides = (equations + [Equation { left, right }]).flat_map(
        equation => subterms(equation.left) + subterms(equation.right)
      )
      expect problem is not NoSolution(_) and sides.any(side => diverges(side, answer))
      continue
    }

    equations.push(Equation { left, right })
  }

  Problem { equations, answer, solver }
}

fn unknowns_in(terms: [Expression]) -> Set<Unknown> {
  Set.of(terms.flat_map(subterms)
    .filter_map(term => if term.shape is :unknown(unknown) { some(unknown) } else { none }))
}

test "once the solutions are applied, an equation holds just when its waiting parts do" {
  set_time_limit(120s)
  bodies = terms_up_to(2, [parse("c")], 2)
  var rng = random.new(4), held = 0, failed = 0
  for _ in 0..2_000 {
    problem = any_problem(edit rng, bodies)
    (solutions, waiting) = (problem.solver.solutions(), problem.solver.waiting())
    expect waiting.map(part => part.origin).is_sorted()
    for _ in 0..4 {
      // These are right for some of the unknowns that are left, and wrong for others.
      var rest = any_answer(edit rng, bodies, 2)
      for unknown, value in problem.answer {
        if rng.chance(0.6) { rest[unknown] = value }
      }

      for number, equation in problem.equations {
        parts = waiting.filter(part => part.origin == number)
        (left, right) =
          (normal_form(equation.left, solutions), normal_form(equation.right, solutions))
        (whole, each_part) = (
          holds(left, right, rest),
          parts.all(part => holds(part.left, part.right, rest)),
        ) catch _ {
          continue
        }

        expect whole == each_part
        if parts.is_empty() or solutions.is_empty() { continue }
        if whole { held += 1 } else { failed += 1 }
      }
    }
  }

  expect held > 500 and failed > 500
}

test "solve returns what a solver does" {
  bodies = terms_up_to(2, [parse("c")], 2)
  var rng = random.new(8)
  for _ in 0..1_000 {
    problem = any_problem(edit rng, bodies)
    answer = unify.solve(problem.equations)
    expect answer.solutions == problem.solver.solutions()
    expect answer.waiting == problem.solver.waiting()
  }
}

// Says whether a new solver can do nothing with the part, once these values are in it.
fn stays_stuck(part: Waiting<Text>, values: Values) -> Bool {
  var solver = Solver<Text>.new()
  (left, right) = (normal_form(part.left, values), normal_form(part.right, values))
  number = solver.unify(left, right) catch _ { return false }
  not solver.is_solved(number) and solver.solutions().is_empty()
}

test "a waiting part is reduced, and only filling one of its blockers can advance it" {
  set_time_limit(120s)
  bodies = terms_up_to(2, [parse("c")], 2)
  var rng = random.new(5), not_blocking = 0
  for _ in 0..20_000 {
    solver = any_problem(edit rng, bodies).solver
    solutions = solver.solutions()
    for part in solver.waiting() {
      expect normal_form(part.left, solutions) == part.left
      expect normal_form(part.right, solutions) == part.right

      (mentioned, blockers) = (unknowns_in([part.left, part.right]), Set.of(part.blockers))
      expect 0 < blockers.size == part.blockers.size and mentioned.has_all(blockers)
      for unknown in mentioned.difference(blockers) {
        value = Term.functions(2, bodies[rng.below(bodies.size)])
        expect stays_stuck(part, Map.of_pairs([(unknown, value)])) catch _ { continue }
        not_blocking += 1
      }
    }
  }

  expect not_blocking > 200
}

fn blockers(left: Str, right: Str) -> Text {
  var solver = Solver<Text>.new()
  _ = solver.unify(parse(left), parse(right))
  solver.waiting().map(part => part.blockers.map(unknown => "{unknown}").join(" ")).join("; ")
}

test blockers {
  "?F a", "g ?X"                    => "?F"
  "g ?X", "?F ?Y ?Y"                => "?F ?Y"
  "?F a", "?G (g ?X)"               => "?F ?G ?X"
  "?F", "g ?X (?G (g #0))"          => "?F ?X ?G"
  "f (?F a) (?G a)", "f a a"        => "?F; ?G"
  `?F ((\x. a) ?X)`, "a"            => "?F"
  "f (?F a) ?F", `f a (\x. ?G x x)` => "?G"
  "?F", "g (?G #0) (?H (g #0))"     => "?F ?#0 ?H"
}
