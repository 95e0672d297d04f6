// Laws about several calls, which are here because their proofs read the solver's private fields.

part of solver

// Calling `apply` on the two sides of a solved equation gives terms that are `==`.
pub fn applied_sides_match(solver: Solver<Text>, number: Size, equation: Equation<Text>) -> Bool {
  proved require solver.is_solved(number)
  proved require number < solver.given.size and identical(solver.given[number], equation)
  claim if succeeds { result }

  (left, right) = (solver.apply(equation.left), solver.apply(equation.right))
  proof reduces_alike(solver, equation.left, left, equation.right, right)
  left == right
}

// `solution` and `solutions` give the same term for an unknown, or else neither gives one.
pub fn solution_is_listed(solver: Solver<Text>, unknown: Unknown) -> Bool {
  claim if succeeds { result }

  (one, all) = (solver.solution(unknown), solver.solutions())
  proof if one is some(solution) and all.get(unknown) is some(listed) {
    term = Term<Text>.unknown(unknown)
    equality.reflexivity(solver.substitution.solutions, tree(term))
    reduces_alike(solver, term, solution, term, listed)
  }

  one == all.get(unknown)
}

proof fn reduces_alike(
  solver: Solver<Text>,
  left: Term<Text>,
  new_left: Term<Text>,
  right: Term<Text>,
  new_right: Term<Text>,
) {
  spec solutions = solver.substitution.solutions

  require solver.reduces(left, new_left), solver.reduces(right, new_right)
  require equal(solutions, tree(left), tree(right))

  claim identical(new_left, new_right)

  equality.symmetry(solutions, tree(left), tree(new_left))
  equality.transitivity(solutions, tree(new_left), tree(left), tree(right))
  equality.transitivity(solutions, tree(new_left), tree(right), tree(new_right))
  equality.resolved_terms_convert(solver.substitution, new_left, new_right)
  equality.normal_forms_are_unique(tree(new_left), tree(new_right))
  equality.same_tree(new_left, new_right)
}
