// Lemmas on why an outcome can stand in for its equation.

part of simplify

proof fn can_replace_sides<C: Owned>(
  context: Context<C>,
  left: Tree<C>,
  new_left: Tree<C>,
  right: Tree<C>,
  new_right: Tree<C>,
) {
  spec solutions = context.solutions

  require equal(solutions, left, new_left), equal(solutions, right, new_right)

  claim every later: Context<C> {
    if later.extends(context) and later.equates(new_left, new_right) { later.equates(left, right) }
  }

  claim every values: Assignment<C> {
    if values.is_instance_of(solutions) and values.equates(left, right) {
      values.equates(new_left, new_right)
    }
  }

  equality.equates_sides(context, left, new_left, right, new_right)
  answers.same_answers(solutions, left, new_left, right, new_right)
}

proof fn bodies_suffice<C: Owned>(bodies: Equation<C>, left: Tree<C>, right: Tree<C>) {
  require every solutions: Solutions<C> { equal(solutions, :function(tree(bodies.left)), left) }
  require every solutions: Solutions<C> { equal(solutions, :function(tree(bodies.right)), right) }
  claim every context: Context<C> {
    if bodies.holds_in(context) { context.equates(left, right) }
  } by {
    (a, b) = (tree(bodies.left), tree(bodies.right))
    equality.equates_functions(context, a, b)
    equality.symmetry(context.solutions, :function(a), left)
    equality.equates_sides(context, left, :function(a), right, :function(b))
  }

  claim every values: Assignment<C> {
    if values.equates(left, right) { bodies.allows(values) }
  } by {
    (empty, a, b) = (Solutions<C>(), tree(bodies.left), tree(bodies.right))
    answers.same_answers(empty, left, :function(a), right, :function(b))
    answers.equates_bodies(values, 1, a, b)
  }
}

proof fn solution_suffices<C: Owned>(
  context: Context<C>,
  pattern: Pattern,
  term: Term<C>,
  equation: Equation<C>,
  solution: Term<C>,
) {
  spec filled = equality.applied(tree(solution), pattern.arguments<C>())

  require equation.has_sides(pattern.tree<C>(), tree(term), context)
  require context.equates(filled, tree(term))

  claim every later: Context<C> {
    if later.extends(context)
        and later.solutions.get(pattern.unknown) is some(kept)
        and identical(kept, solution) {
      equation.holds_in(later)
    }
  } by {
    side = if context.equates(tree(equation.left), pattern.tree<C>())
        and identical(tree(equation.right), tree(term)) {
      equation.left
    } else {
      equation.right
    }

    equality.still_equates(context, tree(side), pattern.tree<C>())
    equality.still_equates(context, filled, tree(term))
    equality.equals_solution(later.solutions, pattern.unknown)
    equality.equal_heads(
      later.solutions,
      :unknown(pattern.unknown),
      tree(solution),
      pattern.arguments<C>(),
    )
    equality.equates_through(later, pattern.tree<C>(), filled, tree(term))
    equality.equates_through(later, tree(side), pattern.tree<C>(), tree(term))
    equality.equates_flipped(later, tree(side), tree(term))
  }
}

proof fn rigid_sides_match<C: Owned>(values: Assignment<C>, left: Spine<C>, right: Spine<C>) {
  require left.head.shape is :constant(_) | :variable(_)
  require right.head.shape is :constant(_) | :variable(_)
  require values.equates(left.tree(), right.tree())
  claim identical(left.head, right.head), left.arguments.size == right.arguments.size
  claim every i in 0..min(left.arguments.size, right.arguments.size) {
    values.equates(tree(left.arguments[i]), tree(right.arguments[i]))
  }

  (xs, ys) = (trees(left.arguments), trees(right.arguments))
  answers.fill_applied(values, tree(left.head), xs)
  answers.fill_applied(values, tree(right.head), ys)
  equality.spines_match(tree(left.head), values.fill_all(xs), tree(right.head), values.fill_all(ys))
}

proof fn only_agreements_are_used<C: Owned>(left: Pattern, right: Pattern, equation: Equation<C>) {
  require left.unknown == right.unknown
  require identical((tree(equation.left), tree(equation.right)), (left.tree<C>(), right.tree<C>()))
  claim every values: Assignment<C> {
    if equation.allows(values) {
      left.variables.size == right.variables.size and every i, index in left.variables {
        index == right.variables[i]
          or not equality.has_free(
            equality.called(values.value(left.unknown), left.variables),
            index,
          )
      }
    }
  } by {
    patterns.fill_pattern(values, left, :unknown(left.unknown))
    patterns.fill_pattern(values, right, :unknown(right.unknown))
    equality.uses_only_agreements(values.value(left.unknown), left.variables, right.variables)
  }
}

proof fn answers_stay_in_reach<C: Owned>(pattern: Pattern, term: Term<C>, equation: Equation<C>) {
  require equation.is_between(pattern.tree<C>(), tree(term))
  claim every values: Assignment<C> {
    if equation.allows(values) {
      values.equates(pattern.tree<C>(), tree(term)) and is_in_reach(values, pattern, term, 0)
    }
  } by {
    equality.symmetry(Solutions<C>(), values.fill(tree(term)), values.fill(pattern.tree<C>()))
    patterns.fill_pattern(values, pattern, :unknown(pattern.unknown))
    equality.stays_among_arguments(
      values.value(pattern.unknown),
      pattern.variables,
      values.fill(tree(term)),
    )
  }
}
