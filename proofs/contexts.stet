// The rules of `equal` carry over to a context that has definitions.

part of equality

proof fn needs_no_definitions<C: Owned>(
  why: Reasoning<C>,
  context: Context<C>,
  left: Tree<C>,
  right: Tree<C>,
) {
  require why.shows(context, left, right), context.definitions.is_empty()
  decreases why.size()
  claim equal(context.solutions, left, right)

  if why is :flipped(inner) {
    needs_no_definitions(inner, context, right, left)
    symmetry(context.solutions, right, left)
  }

  if why is :through(middle, first, second) {
    needs_no_definitions(first, context, left, middle)
    needs_no_definitions(second, context, middle, right)
    transitivity(context.solutions, left, middle, right)
  }

  if why is :in_function(inner) and left is :function(a) and right is :function(b) {
    needs_no_definitions(inner, context, a, b)
    equal_functions(context.solutions, a, b)
  }

  if why is :in_application(first, second)
      and left is :application(f, a)
      and right is :application(g, b) {
    needs_no_definitions(first, context, f, g)
    needs_no_definitions(second, context, a, b)
    equal_applications(context.solutions, f, a, g, b)
  }
}

pub proof fn by_reasoning<C: Owned>(
  why: Reasoning<C>,
  context: Context<C>,
  left: Tree<C>,
  right: Tree<C>,
) {
  require why.shows(context, left, right)
  claim context.equates(left, right)

  if context.definitions.is_empty() { needs_no_definitions(why, context, left, right) }
}

proof fn has_reason<C: Owned>(context: Context<C>, left: Tree<C>, right: Tree<C>) {
  require context.equates(left, right)
  claim any why: Reasoning<C> { why.shows(context, left, right) }
  prove if equal(context.solutions, left, right) { Reasoning<C>.plain.shows(context, left, right) }
}

pub proof fn equates_flipped<C: Owned>(context: Context<C>, left: Tree<C>, right: Tree<C>) {
  claim if context.equates(left, right) { context.equates(right, left) }

  if not context.equates(left, right) { return }
  prove every why: Reasoning<C> {
    if why.shows(context, left, right) { context.equates(right, left) }
  } by {
    by_reasoning(:flipped(why), context, right, left)
  }
}

pub proof fn equates_through<C: Owned>(
  context: Context<C>,
  left: Tree<C>,
  middle: Tree<C>,
  right: Tree<C>,
) {
  claim if context.equates(left, middle) and context.equates(middle, right) {
    context.equates(left, right)
  }

  if not (context.equates(left, middle) and context.equates(middle, right)) { return }
  has_reason(context, left, middle)
  has_reason(context, middle, right)
  prove every first: Reasoning<C> {
    every second: Reasoning<C> {
      if first.shows(context, left, middle) and second.shows(context, middle, right) {
        context.equates(left, right)
      }
    }
  } by {
    by_reasoning(:through(middle, first, second), context, left, right)
  }
}

pub proof fn equates_functions<C: Owned>(context: Context<C>, left: Tree<C>, right: Tree<C>) {
  claim if context.equates(left, right) { context.equates(:function(left), :function(right)) }

  if not context.equates(left, right) { return }
  prove every why: Reasoning<C> {
    if why.shows(context, left, right) { context.equates(:function(left), :function(right)) }
  } by {
    by_reasoning(:in_function(why), context, :function(left), :function(right))
  }
}

pub proof fn equates_applications<C: Owned>(
  context: Context<C>,
  f: Tree<C>,
  a: Tree<C>,
  g: Tree<C>,
  b: Tree<C>,
) {
  spec goal = context.equates(:application(f, a), :application(g, b))

  claim if context.equates(f, g) and context.equates(a, b) { goal }

  if not (context.equates(f, g) and context.equates(a, b)) { return }
  has_reason(context, f, g)
  has_reason(context, a, b)
  prove every first: Reasoning<C> {
    every second: Reasoning<C> {
      if first.shows(context, f, g) and second.shows(context, a, b) { goal }
    }
  } by {
    by_reasoning(:in_application(first, second), context, :application(f, a), :application(g, b))
  }
}

pub proof fn equates_spines<C: Owned>(
  context: Context<C>,
  f: Tree<C>,
  xs: [Tree<C>],
  g: Tree<C>,
  ys: [Tree<C>],
) {
  require context.equates(f, g), xs.size == ys.size
  require every i in 0..xs.size { context.equates(xs[i], ys[i]) }
  claim context.equates(applied(f, xs), applied(g, ys))

  if xs.size > 0 {
    equates_spines(context, f, xs[1..], g, ys[1..])
    equates_applications(context, applied(f, xs[1..]), xs[0], applied(g, ys[1..]), ys[0])
  }
}

pub proof fn equates_definition<C: Owned>(context: Context<C>, constant: C, arguments: [Tree<C>]) {
  claim if context.definitions.of(constant) is some(definition) {
    context.equates(
      applied(:constant(constant), arguments),
      applied(tree(definition.term), arguments),
    )
  }

  if context.definitions.of(constant) is some(definition) {
    by_reasoning(:definition, context, :constant(constant), tree(definition.term))
    prove every argument in arguments { context.equates(argument, argument) } by {
      reflexivity(context.solutions, argument)
    }

    equates_spines(context, :constant(constant), arguments, tree(definition.term), arguments)
  }
}

proof fn still_reasons<C: Owned>(
  why: Reasoning<C>,
  earlier: Context<C>,
  later: Context<C>,
  left: Tree<C>,
  right: Tree<C>,
) {
  require later.extends(earlier), why.shows(earlier, left, right)
  decreases why.size()
  claim why.shows(later, left, right)

  still_equal(earlier.solutions, later.solutions, left, right)
  if why is :flipped(inner) { still_reasons(inner, earlier, later, right, left) }
  if why is :through(middle, first, second) {
    still_reasons(first, earlier, later, left, middle)
    still_reasons(second, earlier, later, middle, right)
  }

  if why is :in_function(inner) and left is :function(a) and right is :function(b) {
    still_reasons(inner, earlier, later, a, b)
  }

  if why is :in_application(first, second)
      and left is :application(f, a)
      and right is :application(g, b) {
    still_reasons(first, earlier, later, f, g)
    still_reasons(second, earlier, later, a, b)
  }
}

pub proof fn still_equates<C: Owned>(earlier: Context<C>, left: Tree<C>, right: Tree<C>) {
  require earlier.equates(left, right)
  claim every later: Context<C> {
    if later.extends(earlier) { later.equates(left, right) }
  } by {
    prove every why: Reasoning<C> {
      if why.shows(earlier, left, right) { later.equates(left, right) }
    } by {
      still_reasons(why, earlier, later, left, right)
    }
  }
}

// If each side is equal to something, and those are equal in a later context, so are the sides.
pub proof fn equates_sides<C: Owned>(
  earlier: Context<C>,
  left: Tree<C>,
  new_left: Tree<C>,
  right: Tree<C>,
  new_right: Tree<C>,
) {
  require earlier.equates(left, new_left), earlier.equates(right, new_right)
  claim every later: Context<C> {
    if later.extends(earlier) and later.equates(new_left, new_right) { later.equates(left, right) }
  } by {
    still_equates(earlier, left, new_left)
    still_equates(earlier, right, new_right)
    equates_flipped(later, right, new_right)
    equates_through(later, left, new_left, new_right)
  }

  claim if earlier.equates(new_left, new_right) { earlier.equates(left, right) }
}

proof fn shift_reasoning<C: Owned>(
  why: Reasoning<C>,
  context: Context<C>,
  left: Tree<C>,
  right: Tree<C>,
  cutoff: Int,
) {
  spec new_left = shifted(left, 1, cutoff)
  spec new_right = shifted(right, 1, cutoff)

  require are_closed(context.solutions), why.shows(context, left, right), cutoff >= 0
  decreases why.size()

  claim context.equates(new_left, new_right)

  if why is :plain {
    prove every plain: Derivation<C> {
      if shows(plain, context.solutions, left, right) { context.equates(new_left, new_right) }
    } by {
      shift_derivation(plain, context.solutions, left, right, 1, cutoff)
    }
  }

  if why is :definition
      and left is :constant(constant)
      and context.definitions.of(constant) is some(definition) {
    shift_leaves_alone(definition.term, 1, cutoff)
    by_reasoning(why, context, left, right)
  }

  if why is :flipped(inner) {
    shift_reasoning(inner, context, right, left, cutoff)
    equates_flipped(context, new_right, new_left)
  }

  if why is :through(middle, first, second) {
    shift_reasoning(first, context, left, middle, cutoff)
    shift_reasoning(second, context, middle, right, cutoff)
    equates_through(context, new_left, shifted(middle, 1, cutoff), new_right)
  }

  if why is :in_function(inner) and left is :function(a) and right is :function(b) {
    shift_reasoning(inner, context, a, b, cutoff + 1)
    equates_functions(context, shifted(a, 1, cutoff + 1), shifted(b, 1, cutoff + 1))
  }

  if why is :in_application(first, second)
      and left is :application(f, a)
      and right is :application(g, b) {
    shift_reasoning(first, context, f, g, cutoff)
    shift_reasoning(second, context, a, b, cutoff)
    equates_applications(
      context,
      shifted(f, 1, cutoff),
      shifted(a, 1, cutoff),
      shifted(g, 1, cutoff),
      shifted(b, 1, cutoff),
    )
  }
}

// Functions are only equal if their bodies are.
pub proof fn equates_inside<C: Owned>(
  context: Context<C>,
  count: Int,
  left: Tree<C>,
  right: Tree<C>,
) {
  require are_closed(context.solutions)
  require context.equates(functions(count, left), functions(count, right))
  claim context.equates(left, right)

  if count <= 0 { return }
  (a, b) = (functions(count - 1, left), functions(count - 1, right))
  (f, g) = (shifted(:function(a), 1, 0), shifted(:function(b), 1, 0))
  has_reason(context, :function(a), :function(b))
  prove every why: Reasoning<C> {
    if why.shows(context, :function(a), :function(b)) { context.equates(f, g) }
  } by {
    shift_reasoning(why, context, :function(a), :function(b), 0)
  }

  reflexivity(context.solutions, :variable(0))
  equates_applications(context, f, :variable(0), g, :variable(0))
  reflexivity(context.solutions, :function(b))
  opens_to_body(context.solutions, a, :function(a))
  equates_sides(context, a, opened(:function(a)), b, opened(:function(b)))
  equates_inside(context, count - 1, left, right)
}

proof fn expand_reasoning<C: Owned>(
  why: Reasoning<C>,
  found: Substitution<C>,
  left: Tree<C>,
  right: Tree<C>,
) {
  spec bare = Context { solutions: Solutions<C>(), definitions: found.definitions }
  spec full_left = expanded(found, left, 0)
  spec full_right = expanded(found, right, 0)

  require why.shows(found.context(), left, right)
  decreases why.size()

  claim bare.equates(full_left, full_right)

  if why is :plain { expand_equality(found, left, right) }
  if why is :definition
      and left is :constant(constant)
      and found.definitions.of(constant) is some(definition) {
    nothing_to_expand(found, definition.term)
    by_reasoning(why, bare, left, right)
  }

  if why is :flipped(inner) {
    expand_reasoning(inner, found, right, left)
    equates_flipped(bare, full_right, full_left)
  }

  if why is :through(middle, first, second) {
    expand_reasoning(first, found, left, middle)
    expand_reasoning(second, found, middle, right)
    equates_through(bare, full_left, expanded(found, middle, 0), full_right)
  }

  if why is :in_function(inner) and left is :function(a) and right is :function(b) {
    expand_reasoning(inner, found, a, b)
    equates_functions(bare, expanded(found, a, 0), expanded(found, b, 0))
  }

  if why is :in_application(first, second)
      and left is :application(f, a)
      and right is :application(g, b) {
    expand_reasoning(first, found, f, g)
    expand_reasoning(second, found, a, b)
    equates_applications(
      bare,
      expanded(found, f, 0),
      expanded(found, a, 0),
      expanded(found, g, 0),
      expanded(found, b, 0),
    )
  }
}

proof fn expand_in_context<C: Owned>(found: Substitution<C>, left: Tree<C>, right: Tree<C>) {
  spec goal = convertible_by(found.definitions, expanded(found, left, 0), expanded(found, right, 0))

  require found.context().equates(left, right)

  claim goal

  has_reason(found.context(), left, right)
  prove every why: Reasoning<C> {
    if why.shows(found.context(), left, right) { goal }
  } by {
    expand_reasoning(why, found, left, right)
  }
}
