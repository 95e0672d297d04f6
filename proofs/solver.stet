// Laws about several calls, which are here because their proofs read the solver's private fields,
// and then the solver's lemmas.

part of solver

// Calling `apply` on the two sides of a solved equation gives terms that are `==`, if there are
// no definitions.
internal fn applied_sides_match(
  solver: Solver<Text>,
  number: Size,
  equation: Equation<Text>,
) -> Bool {
  proved require solver.is_solved(number)
  proved require number < solver.given.size and identical(solver.given[number], equation)
  claim if succeeds and solver.definitions().is_empty() { result }

  (left, right) = (solver.apply(equation.left), solver.apply(equation.right))
  proof if solver.definitions().is_empty() {
    reduces_alike(solver, equation.left, left, equation.right, right)
  }

  left == right
}

// With `apply_unfolded`, they're `==` whatever the definitions are.
internal fn unfolded_sides_match(
  solver: Solver<Text>,
  number: Size,
  equation: Equation<Text>,
) -> Bool {
  proved require solver.is_solved(number)
  proved require number < solver.given.size and identical(solver.given[number], equation)
  claim if succeeds { result }

  (left, right) = (solver.apply_unfolded(equation.left), solver.apply_unfolded(equation.right))
  proof {
    context = solver.substitution.context()
    equality.equates_flipped(context, tree(equation.left), tree(left))

    // The same goes for the right side.
    equality.equates_flipped(context, tree(equation.right), tree(right))
    equality.equates_sides(
      context,
      tree(left),
      tree(equation.left),
      tree(right),
      tree(equation.right),
    )
    equality.unfolded_terms_convert(solver.substitution, left, right)
    equality.normal_forms_are_unique(tree(left), tree(right))
    equality.same_tree(left, right)
  }

  left == right
}

// `solution` and `solutions` give the same term for an unknown, or else neither gives one.
pub fn solution_is_listed(solver: Solver<Text>, unknown: Unknown) -> Bool {
  claim if succeeds { result }

  (one, all) = (solver.solution(unknown), solver.solutions())
  proof if one is some(solution) and all.get(unknown) is some(listed) {
    term = Term<Text>.unknown(unknown)
    reduces_alike(solver, term, solution, term, listed)
  }

  one == all.get(unknown)
}

proof fn reduces_alike(
  solver: Solver<Text>,
  left: Term<Text>,
  new_left: Term<Text>,
  right: Term<Text>,
  new_right: Term<Text>,
) {
  spec solutions = solver.substitution.solutions

  require solver.reduces(left, new_left), solver.reduces(right, new_right)
  require equal(solutions, tree(left), tree(right))

  claim identical(new_left, new_right)

  equality.symmetry(solutions, tree(left), tree(new_left))
  equality.transitivity(solutions, tree(new_left), tree(left), tree(right))
  equality.resolved_terms_convert(solver.substitution, new_left, new_right)
  equality.normal_forms_are_unique(tree(new_left), tree(new_right))
  equality.same_tree(new_left, new_right)
}

proof fn answers_extend<C: Owned>(
  given: [Equation<C>],
  earlier: Substitution<C>,
  later: Substitution<C>,
) {
  require later.extends(earlier), every equation in given { is_reserved(equation, earlier) }
  claim every values: Assignment<C> {
    if all_allow(given, values) and earlier.is_followed(values) {
      any extended: Assignment<C> {
        earlier.sees_alike(values, extended)
          and all_allow(given, extended)
          and later.is_followed(extended)
      }
    }
  } by {
    substitution.extension(earlier, later, values)
    prove every extended: Assignment<C> {
      if earlier.sees_alike(values, extended) { all_allow(given, extended) }
    } by {
      prove every equation in given { equation.allows(extended) } by {
        answers.fill_alike(values, extended, equation.left)
        answers.fill_alike(values, extended, equation.right)
      }
    }
  }
}

proof fn goal_follows<C: Owned>(goal: Goal<C>, given: [Equation<C>], context: Context<C>) {
  require goal.origin < given.size, identical(given[goal.origin], goal.equation)
  claim goal.follows_from(given, context)
  claim every other: Goal<C> {
    if other.follows_from(given[..given.size - 1], context) { other.follows_from(given, context) }
  }
}

proof fn is_refuted<C: Owned>(
  given: [Equation<C>],
  earlier: Substitution<C>,
  later: Substitution<C>,
) {
  require later.extends(earlier), every equation in given { is_reserved(equation, earlier) }
  require retries.refutes(given, earlier, later)
  require every values: Assignment<C> {
    if all_allow(given, values) and earlier.is_followed(values) {
      values.is_instance_of(earlier.solutions)
    }
  }

  claim every values: Assignment<C> {
    not (all_allow(given, values) and earlier.is_followed(values))
  }

  answers_extend(given, earlier, later)
}

proof fn part_follows<C: Owned>(solver: Solver<C>, goal: Goal<C>, part: Waiting<C>) {
  spec solutions = solver.substitution.solutions
  spec left = equality.functions(goal.depth, tree(goal.equation.left))
  spec right = equality.functions(goal.depth, tree(goal.equation.right))

  require goal.follows_from(solver.given, solver.substitution.context()), part.origin == goal.origin
  require equal(solutions, left, tree(part.left)), equal(solutions, right, tree(part.right))

  claim solver.accounts_for(part)

  answers.same_answers(solutions, left, tree(part.left), right, tree(part.right))
  prove every values: Assignment<C> {
    if goal.equation.allows(values) { values.equates(left, right) }
  } by {
    answers.equates_bodies(values, goal.depth, tree(goal.equation.left), tree(goal.equation.right))
  }
}

proof fn agreement_keeps_answer<C: Owned>(
  equations: [Equation<C>],
  at: Int,
  values: Assignment<C>,
  other: Assignment<C>,
) {
  require 0 <= at < equations.size, agree_on(equations, values, other), all_allow(equations, values)
  claim equations[at].allows(other)

  answers.fill_alike(values, other, equations[at].left)
  answers.fill_alike(values, other, equations[at].right)
}

proof fn answers_reach_next<C: Owned>(equations: [Equation<C>], at: Int, solver: Solver<C>) {
  require 0 <= at < equations.size
  claim every values: Assignment<C> {
    if all_allow(equations, values) and solver.keeps_answer(equations, values) {
      any other: Assignment<C> { solver.admits(other) and equations[at].allows(other) }
    }
  } by {
    prove every other: Assignment<C> {
      if agree_on(equations, values, other) { equations[at].allows(other) }
    } by {
      agreement_keeps_answer(equations, at, values, other)
    }
  }
}

proof fn answers_carry_over<C: Owned>(
  equations: [Equation<C>],
  at: Int,
  before: Solver<C>,
  after: Solver<C>,
) {
  require 0 <= at < equations.size,
    every equation in equations { is_reserved(equation, before.substitution) }
  require every values: Assignment<C> {
    if before.admits(values) and equations[at].allows(values) {
      after.carries_over(before, equations[at], values)
    }
  }

  claim every values: Assignment<C> {
    if all_allow(equations, values) and before.keeps_answer(equations, values) {
      after.keeps_answer(equations, values)
    }
  } by {
    prove every other: Assignment<C> {
      if agree_on(equations, values, other) and before.admits(other) {
        after.keeps_answer(equations, values)
      }
    } by {
      agreement_keeps_answer(equations, at, values, other)
    }
  }
}
