// Lemmas on why an outcome can stand in for its equation.

part of simplify

proof fn can_replace_sides<C: Owned>(
  solutions: Solutions<C>,
  left: Tree<C>,
  new_left: Tree<C>,
  right: Tree<C>,
  new_right: Tree<C>,
) {
  require equal(solutions, left, new_left), equal(solutions, right, new_right)
  claim every later: Solutions<C> {
    if keeps(later, solutions) and equal(later, new_left, new_right) { equal(later, left, right) }
  }

  claim every values: Assignment<C> {
    if values.is_instance_of(solutions) and values.equates(left, right) {
      values.equates(new_left, new_right)
    }
  }

  equality.both_sides(solutions, left, new_left, right, new_right)
  answers.same_answers(solutions, left, new_left, right, new_right)
}

proof fn bodies_suffice<C: Owned>(bodies: Equation<C>, left: Tree<C>, right: Tree<C>) {
  require every solutions: Solutions<C> { equal(solutions, :function(tree(bodies.left)), left) }
  require every solutions: Solutions<C> { equal(solutions, :function(tree(bodies.right)), right) }
  claim every solutions: Solutions<C> {
    if bodies.holds(solutions) { equal(solutions, left, right) }
  } by {
    equality.equal_functions(solutions, tree(bodies.left), tree(bodies.right))
    equality.symmetry(solutions, :function(tree(bodies.left)), left)
    equality.transitivity(
      solutions,
      left,
      :function(tree(bodies.left)),
      :function(tree(bodies.right)),
    )

    // This completes the chain from left to right.
    equality.transitivity(solutions, left, :function(tree(bodies.right)), right)
  }

  claim every values: Assignment<C> {
    if values.equates(left, right) { bodies.allows(values) }
  } by {
    (empty, a, b) = (Solutions<C>(), tree(bodies.left), tree(bodies.right))
    answers.same_answers(empty, left, :function(a), right, :function(b))
    answers.equates_bodies(values, 1, a, b)
  }
}

proof fn solution_suffices<C: Owned>(
  pattern: Pattern,
  term: Term<C>,
  equation: Equation<C>,
  solution: Term<C>,
) {
  spec filled = equality.applied(tree(solution), pattern.arguments<C>())

  require equation.is_between(pattern.tree<C>(), tree(term))
  require every solutions: Solutions<C> { equal(solutions, filled, tree(term)) }

  claim every later: Solutions<C> {
    if later.get(pattern.unknown) is some(kept) and identical(kept, solution) {
      equation.holds(later)
    }
  } by {
    equality.equals_solution(later, pattern.unknown)
    equality.equal_heads(later, :unknown(pattern.unknown), tree(solution), pattern.arguments<C>())
    equality.transitivity(later, pattern.tree<C>(), filled, tree(term))
    equality.symmetry(later, pattern.tree<C>(), tree(term))
  }
}

proof fn rigid_sides_match<C: Owned>(values: Assignment<C>, left: Spine<C>, right: Spine<C>) {
  require left.head.shape is :constant(_) | :variable(_)
  require right.head.shape is :constant(_) | :variable(_)
  require values.equates(left.tree(), right.tree())
  claim identical(left.head, right.head), left.arguments.size == right.arguments.size
  claim every i in 0..min(left.arguments.size, right.arguments.size) {
    values.equates(tree(left.arguments[i]), tree(right.arguments[i]))
  }

  (xs, ys) = (trees(left.arguments), trees(right.arguments))
  answers.fill_applied(values, tree(left.head), xs)
  answers.fill_applied(values, tree(right.head), ys)
  equality.spines_match(tree(left.head), values.fill_all(xs), tree(right.head), values.fill_all(ys))
}

proof fn only_agreements_are_used<C: Owned>(left: Pattern, right: Pattern, equation: Equation<C>) {
  require left.unknown == right.unknown
  require identical((tree(equation.left), tree(equation.right)), (left.tree<C>(), right.tree<C>()))
  claim every values: Assignment<C> {
    if equation.allows(values) {
      left.variables.size == right.variables.size and every i, index in left.variables {
        index == right.variables[i]
          or not equality.has_free(
            equality.called(values.value(left.unknown), left.variables),
            index,
          )
      }
    }
  } by {
    patterns.fill_pattern(values, left, :unknown(left.unknown))
    patterns.fill_pattern(values, right, :unknown(right.unknown))
    equality.uses_only_agreements(values.value(left.unknown), left.variables, right.variables)
  }
}

proof fn answers_stay_in_reach<C: Owned>(pattern: Pattern, term: Term<C>, equation: Equation<C>) {
  require equation.is_between(pattern.tree<C>(), tree(term))
  claim every values: Assignment<C> {
    if equation.allows(values) {
      values.equates(pattern.tree<C>(), tree(term)) and is_in_reach(values, pattern, term, 0)
    }
  } by {
    equality.symmetry(Solutions<C>(), values.fill(tree(term)), values.fill(pattern.tree<C>()))
    patterns.fill_pattern(values, pattern, :unknown(pattern.unknown))
    equality.stays_among_arguments(
      values.value(pattern.unknown),
      pattern.variables,
      values.fill(tree(term)),
    )
  }
}
