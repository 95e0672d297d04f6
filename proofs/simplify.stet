// Lemmas on why an outcome can stand in for its equation.

part of simplify

proof fn bodies_suffice<C: Owned>(bodies: Equation<C>, left: Tree<C>, right: Tree<C>) {
  require every solutions: Solutions<C> { equal(solutions, :function(tree(bodies.left)), left) }
  require every solutions: Solutions<C> { equal(solutions, :function(tree(bodies.right)), right) }
  claim every solutions: Solutions<C> {
    if bodies.holds(solutions) { equal(solutions, left, right) }
  } by {
    equality.equal_functions(solutions, tree(bodies.left), tree(bodies.right))
    equality.symmetry(solutions, :function(tree(bodies.left)), left)
    equality.transitivity(
      solutions,
      left,
      :function(tree(bodies.left)),
      :function(tree(bodies.right)),
    )

    // This completes the chain from left to right.
    equality.transitivity(solutions, left, :function(tree(bodies.right)), right)
  }
}

proof fn solution_suffices<C: Owned>(
  pattern: Pattern,
  term: Term<C>,
  equation: Equation<C>,
  solution: Term<C>,
) {
  spec filled = equality.applied(tree(solution), pattern.arguments<C>())

  require equation.is_between(pattern.tree<C>(), tree(term))
  require every solutions: Solutions<C> { equal(solutions, filled, tree(term)) }

  claim every later: Solutions<C> {
    if later.get(pattern.unknown) is some(kept) and identical(kept, solution) {
      equation.holds(later)
    }
  } by {
    equality.equals_solution(later, pattern.unknown)
    equality.equal_heads(later, :unknown(pattern.unknown), tree(solution), pattern.arguments<C>())
    equality.transitivity(later, pattern.tree<C>(), filled, tree(term))
    equality.symmetry(later, pattern.tree<C>(), tree(term))
  }
}

proof fn rigid_sides_match<C: Owned>(values: Assignment<C>, left: Spine<C>, right: Spine<C>) {
  require left.head.shape is :constant(_) | :variable(_)
  require right.head.shape is :constant(_) | :variable(_)
  require values.equates(left.tree(), right.tree())
  claim identical(left.head, right.head), left.arguments.size == right.arguments.size
  claim every i in 0..min(left.arguments.size, right.arguments.size) {
    values.equates(tree(left.arguments[i]), tree(right.arguments[i]))
  }

  (xs, ys) = (trees(left.arguments), trees(right.arguments))
  answers.fill_applied(values, tree(left.head), xs)
  answers.fill_applied(values, tree(right.head), ys)
  equality.spines_match(tree(left.head), values.fill_all(xs), tree(right.head), values.fill_all(ys))
  equality.same_tree(left.head, right.head)
}
