// A law about several calls, which is here because its proof reads the solver's private fields.

part of solver

// Calling `apply` on the two sides of a solved equation gives terms that are equal.
pub fn apply_to_both_sides(
  solver: Solver<Text>,
  number: Size,
  equation: Equation<Text>,
) -> Equation<Text> {
  proved require solver.is_solved(number)
  proved require number < solver.given.size and identical(solver.given[number], equation)
  claim if succeeds { convertible(tree(result.left), tree(result.right)) }

  (left, right) = (solver.apply(equation.left), solver.apply(equation.right))
  proof {
    solutions = solver.substitution.solutions
    equality.symmetry(solutions, tree(equation.left), tree(left))
    equality.transitivity(solutions, tree(left), tree(equation.left), tree(equation.right))

    // This completes the chain from left to right.
    equality.transitivity(solutions, tree(left), tree(equation.right), tree(right))
    equality.resolved_terms_convert(solver.substitution, left, right)
  }

  Equation { left, right }
}
