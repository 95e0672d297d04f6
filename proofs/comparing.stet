// Lemmas on comparing terms a part at a time.

part of comparing

spec fn all_hold<C: Owned>(equations: [Equation<C>], context: Context<C>) -> Bool {
  every equation in equations { equation.holds_in(context) }
}

// An equation holds if its sides reduce to spines whose heads and arguments are equal.
proof fn parts_suffice<C: Owned>(
  context: Context<C>,
  equation: Equation<C>,
  left: Spine<C>,
  right: Spine<C>,
) {
  spec (f, g) = (tree(left.head), tree(right.head))
  spec heads_match =
    identical(f, g) or (f is :function(a) and g is :function(b) and context.equates(a, b))

  require context.equates(tree(equation.left), left.tree())
  require context.equates(tree(equation.right), right.tree())

  claim if context.equates(left.tree(), right.tree()) { equation.holds_in(context) }
  claim if heads_match
      and left.arguments.size == right.arguments.size
      and every i, argument in left.arguments {
        context.equates(tree(argument), tree(right.arguments[i]))
      } {
    equation.holds_in(context)
  } by {
    equality.reflexivity(context.solutions, f)
    if f is :function(a) and g is :function(b) { equality.equates_functions(context, a, b) }
    equality.equates_spines(context, f, trees(left.arguments), g, trees(right.arguments))
  }

  equality.equates_sides(
    context,
    tree(equation.left),
    left.tree(),
    tree(equation.right),
    right.tree(),
  )
}

// The same goes for sides that are equal to these terms, taken one node at a time.
proof fn nodes_suffice<C: Owned>(
  context: Context<C>,
  equation: Equation<C>,
  left: Term<C>,
  right: Term<C>,
) {
  require context.equates(tree(equation.left), tree(left))
  require context.equates(tree(equation.right), tree(right))

  claim if context.equates(tree(left), tree(right)) or identical(left, right) {
    equation.holds_in(context)
  }

  claim if left.shape is :application(f, a)
      and right.shape is :application(g, b)
      and context.equates(tree(f), tree(g))
      and context.equates(tree(a), tree(b)) {
    equation.holds_in(context)
  }

  equality.reflexivity(context.solutions, tree(left))
  if left.shape is :application(f, a) and right.shape is :application(g, b) {
    equality.equates_applications(context, tree(f), tree(a), tree(g), tree(b))
  }

  equality.equates_sides(
    context,
    tree(equation.left),
    tree(left),
    tree(equation.right),
    tree(right),
  )
}
