// Long runs of calls, in which an unknown's number of arguments varies and calls may fail midway.

import random
import unify { OutOfSteps, Solver, Term, Unknown }
import ./helpers { Equation, Expression, NoSolution }
import ./judging { holds, subterms }

// Returns a term in which every unknown is a pattern, of any number of arguments.
fn any_patterns(edit rng: random.Rng, height: Int, scope: Size, unknowns: [Unknown]) -> Expression {
  if height > 0 and rng.chance(0.25) {
    return Term.function(any_patterns(edit rng, height - 1, scope + 1, unknowns))
  }

  variables = List.filled_by(scope, index => Expression.variable(index))
  if rng.chance(0.55) {
    head = Expression.unknown(unknowns[rng.below(unknowns.size)])
    return head.applied_to(rng.sample(variables, rng.below(scope + 1)))
  }

  head = if rng.chance(0.5) { variables[rng.below(scope)] } else { Expression.constant("c") }
  count = if height > 0 { rng.below(3) } else { 0 }
  head.applied_to(List.filled_by(count, _ => any_patterns(edit rng, height - 1, scope, unknowns)))
}

fn any_equation(edit rng: random.Rng, unknowns: [Unknown]) -> Equation {
  Equation {
    left: any_patterns(edit rng, 3, 3, unknowns),
    right: any_patterns(edit rng, 3, 3, unknowns),
  }
}

test "patterns are always solved or refused, even with unknowns that pruning made up" (seed: u32) {
  var rng = random.new(seed), solver = Solver<Text>.new(max_steps: 1_000_000)
  var unknowns = List<Unknown>(), equations = List<Equation>()
  for _ in 0..20 {
    fresh = solver.fresh()
    expect not unknowns.has(fresh)
    unknowns.push(fresh)

    equation = any_equation(edit rng, unknowns.last_items(6))
    number = solver.unify(equation.left, equation.right) catch NoSolution(_) { continue }
    expect solver.is_solved(number)
    equations.push(equation)

    for part in solver.solutions().values().flat_map(subterms) {
      if part.shape is :unknown(unknown) { unknowns.push_unique(unknown) }
    }
  }

  solutions = solver.solutions()
  for equation in equations { expect holds(equation.left, equation.right, solutions) }
}

test "running out of steps at any point changes nothing that follows" (seed: u32) {
  unknowns = List.filled_by(8, i => Unknown.named("X{i}"))
  var rng = random.new(seed), solver = Solver<Text>.new(), untouched = Solver<Text>.new()
  for _ in 0..10 {
    // Applying the left side to a constant can take it outside the pattern.
    var equation = any_equation(edit rng, unknowns)
    if rng.chance(0.3) {
      equation.left = equation.left.applied_to([Term.constant("c")])
    }

    _ = untouched.unify(equation.left, equation.right) catch _ { continue }

    solver.max_steps = 0
    loop {
      _ = solver.unify(equation.left, equation.right) catch OutOfSteps(_) {
        solver.max_steps += 1 + solver.max_steps / 10
        continue
      }

      break
    }

    solver.max_steps = untouched.max_steps
    expect solver.solutions() == untouched.solutions() and solver.waiting() == untouched.waiting()
    expect solver.fresh() == untouched.fresh()
  }
}
