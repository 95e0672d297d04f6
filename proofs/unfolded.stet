// Definitions make no terms equal unless those mention them. These lemmas show that by writing
// every definition out.

part of equality

// Writes out the definitions whose numbers are below the limit.
spec fn unfolded<C: Owned>(definitions: Definitions<C>, term: Tree<C>, limit: Int) -> Tree<C> {
  decreases (max(limit, 0), term.size())

  match term {
    :variable(_) | :unknown(_) => term
    :constant(constant) => {
      if definitions.of(constant) is some(definition) and definition.number < limit {
        unfolded(definitions, tree(definition.term), definition.number)
      } else {
        term
      }
    }
    :function(body) => :function(unfolded(definitions, body, limit))
    :application(f, a) =>
      :application(unfolded(definitions, f, limit), unfolded(definitions, a, limit))
  }
}

// No definition's number is this large.
const no_limit = Int.max_value()

proof fn limit_is_ignored<C: Owned>(definitions: Definitions<C>, term: Term<C>, limit: Int) {
  require every constant: C {
    if term.mentions_constant(constant) and definitions.of(constant) is some(definition) {
      definition.number < limit
    }
  }

  claim identical(
    unfolded(definitions, tree(term), limit),
    unfolded(definitions, tree(term), no_limit),
  )

  if term.shape is :function(body) { limit_is_ignored(definitions, body, limit) }
  if term.shape is :application(f, a) {
    limit_is_ignored(definitions, f, limit)
    limit_is_ignored(definitions, a, limit)
  }
}

proof fn nothing_to_unfold<C: Owned>(definitions: Definitions<C>, term: Term<C>) {
  require has_no_names(term, definitions)
  claim identical(unfolded(definitions, tree(term), no_limit), tree(term))

  if term.shape is :function(body) { nothing_to_unfold(definitions, body) }
  if term.shape is :application(f, a) {
    nothing_to_unfold(definitions, f)
    nothing_to_unfold(definitions, a)
  }
}

proof fn unfolding_keeps_scope<C: Owned>(
  definitions: Definitions<C>,
  term: Term<C>,
  limit: Int,
  scope: Int,
) {
  require term.scope <= scope
  decreases (max(limit, 0), tree(term).size())
  claim is_within(unfolded(definitions, tree(term), limit), scope)

  if term.shape is :constant(constant)
      and definitions.of(constant) is some(definition)
      and definition.number < limit {
    unfolding_keeps_scope(definitions, definition.term, definition.number, scope)
  }

  if term.shape is :function(body) { unfolding_keeps_scope(definitions, body, limit, scope + 1) }
  if term.shape is :application(f, a) {
    unfolding_keeps_scope(definitions, f, limit, scope)
    unfolding_keeps_scope(definitions, a, limit, scope)
  }
}

proof fn unfold_shifted<C: Owned>(
  definitions: Definitions<C>,
  term: Tree<C>,
  amount: Int,
  cutoff: Int,
) {
  spec full = unfolded(definitions, term, no_limit)

  require cutoff >= 0

  claim identical(
    unfolded(definitions, shifted(term, amount, cutoff), no_limit),
    shifted(full, amount, cutoff),
  )

  if term is :constant(constant) and definitions.of(constant) is some(definition) {
    unfolding_keeps_scope(definitions, definition.term, definition.number, 0)
    beyond_scope(full, 0, cutoff, amount, [])
  }

  if term is :function(body) { unfold_shifted(definitions, body, amount, cutoff + 1) }
  if term is :application(f, a) {
    unfold_shifted(definitions, f, amount, cutoff)
    unfold_shifted(definitions, a, amount, cutoff)
  }
}

proof fn unfold_substituted<C: Owned>(
  definitions: Definitions<C>,
  term: Tree<C>,
  argument: Tree<C>,
  depth: Int,
) {
  spec full = unfolded(definitions, term, no_limit)
  spec values = [unfolded(definitions, argument, no_limit)]

  require depth >= 0

  claim identical(
    unfolded(definitions, substituted(term, [argument], depth), no_limit),
    substituted(full, values, depth),
  )

  if term is :variable(_) { unfold_shifted(definitions, argument, depth, 0) }
  if term is :constant(constant) and definitions.of(constant) is some(definition) {
    unfolding_keeps_scope(definitions, definition.term, definition.number, 0)
    beyond_scope(full, 0, depth, 0, values)
  }

  if term is :function(body) { unfold_substituted(definitions, body, argument, depth + 1) }
  if term is :application(f, a) {
    unfold_substituted(definitions, f, argument, depth)
    unfold_substituted(definitions, a, argument, depth)
  }
}

proof fn unfold_derivation<C: Owned>(
  why: Derivation<C>,
  definitions: Definitions<C>,
  left: Tree<C>,
  right: Tree<C>,
) {
  spec empty = Solutions<C>()
  spec full_left = unfolded(definitions, left, no_limit)
  spec full_right = unfolded(definitions, right, no_limit)

  require shows(why, empty, left, right)
  decreases why.size()

  claim convertible(full_left, full_right)

  reflexivity(empty, full_left)
  if why is :flipped(inner) {
    unfold_derivation(inner, definitions, right, left)
    symmetry(empty, full_right, full_left)
  }

  if why is :through(middle, first, second) {
    unfold_derivation(first, definitions, left, middle)
    unfold_derivation(second, definitions, middle, right)
    transitivity(empty, full_left, unfolded(definitions, middle, no_limit), full_right)
  }

  if why is :in_function(inner) and left is :function(a) and right is :function(b) {
    unfold_derivation(inner, definitions, a, b)
    equal_functions(empty, unfolded(definitions, a, no_limit), unfolded(definitions, b, no_limit))
  }

  if why is :in_application(first, second)
      and left is :application(f, a)
      and right is :application(g, b) {
    unfold_derivation(first, definitions, f, g)
    unfold_derivation(second, definitions, a, b)
    equal_applications(
      empty,
      unfolded(definitions, f, no_limit),
      unfolded(definitions, a, no_limit),
      unfolded(definitions, g, no_limit),
      unfolded(definitions, b, no_limit),
    )
  }

  if why is :beta and left is :application(:function(body), argument) {
    unfold_substituted(definitions, body, argument, 0)
  }

  if why is :eta { unfold_shifted(definitions, right, 1, 0) }
}

proof fn unfold_reasoning<C: Owned>(
  why: Reasoning<C>,
  definitions: Definitions<C>,
  left: Tree<C>,
  right: Tree<C>,
) {
  spec empty = Solutions<C>()
  spec full_left = unfolded(definitions, left, no_limit)
  spec full_right = unfolded(definitions, right, no_limit)

  require why.shows(Context { solutions: empty, definitions }, left, right)
  decreases why.size()

  claim convertible(full_left, full_right)

  if why is :plain {
    prove every plain: Derivation<C> {
      if shows(plain, empty, left, right) { convertible(full_left, full_right) }
    } by {
      unfold_derivation(plain, definitions, left, right)
    }
  }

  if why is :definition
      and left is :constant(constant)
      and definitions.of(constant) is some(definition) {
    limit_is_ignored(definitions, definition.term, definition.number)
    reflexivity(empty, full_left)
  }

  if why is :flipped(inner) {
    unfold_reasoning(inner, definitions, right, left)
    symmetry(empty, full_right, full_left)
  }

  if why is :through(middle, first, second) {
    unfold_reasoning(first, definitions, left, middle)
    unfold_reasoning(second, definitions, middle, right)
    transitivity(empty, full_left, unfolded(definitions, middle, no_limit), full_right)
  }

  if why is :in_function(inner) and left is :function(a) and right is :function(b) {
    unfold_reasoning(inner, definitions, a, b)
    equal_functions(empty, unfolded(definitions, a, no_limit), unfolded(definitions, b, no_limit))
  }

  if why is :in_application(first, second)
      and left is :application(f, a)
      and right is :application(g, b) {
    unfold_reasoning(first, definitions, f, g)
    unfold_reasoning(second, definitions, a, b)
    equal_applications(
      empty,
      unfolded(definitions, f, no_limit),
      unfolded(definitions, a, no_limit),
      unfolded(definitions, g, no_limit),
      unfolded(definitions, b, no_limit),
    )
  }
}

// Terms that mention no defined name or solved unknown don't need the context in order to be equal.
pub proof fn unfolded_terms_convert<C: Owned>(
  found: Substitution<C>,
  left: Term<C>,
  right: Term<C>,
) {
  spec definitions = found.definitions
  spec bare = Context { solutions: Solutions<C>(), definitions }

  require is_resolved(left, found.solutions), is_resolved(right, found.solutions)
  require has_no_names(left, definitions), has_no_names(right, definitions)
  require found.context().equates(tree(left), tree(right))

  claim convertible(tree(left), tree(right))

  expand_in_context(found, tree(left), tree(right))
  nothing_to_expand(found, left)
  nothing_to_unfold(definitions, left)

  // The same goes for the right side.
  nothing_to_expand(found, right)
  nothing_to_unfold(definitions, right)
  prove every why: Reasoning<C> {
    if why.shows(bare, tree(left), tree(right)) { convertible(tree(left), tree(right)) }
  } by {
    unfold_reasoning(why, definitions, tree(left), tree(right))
  }
}
