// The solver's solutions may mention each other, and the caller's don't. These lemmas carry an
// equality from the first kind to the second, by expanding every unknown as far as it goes.

part of equality

spec fn Tree.size(self) -> Int {
  claim result > 0

  match self {
    :constant(_) | :variable(_) | :unknown(_) => 1
    :function(body) => 1 + body.size()
    :application(f, a) => 1 + f.size() + a.size()
  }
}

// Expands the unknowns that were solved at position `start` or later.
spec fn expanded<C: Owned>(found: Substitution<C>, term: Tree<C>, start: Int) -> Tree<C> {
  decreases (max(found.solved.size - start, 0), term.size())

  match term {
    :constant(_) | :variable(_) => term
    :unknown(unknown) => {
      if found.solved.find(unknown) is some(at)
          and at >= start
          and found.solutions.get(unknown) is some(value) {
        expanded(found, tree(value), at + 1)
      } else {
        term
      }
    }
    :function(body) => :function(expanded(found, body, start))
    :application(f, a) => :application(expanded(found, f, start), expanded(found, a, start))
  }
}

proof fn start_is_ignored<C: Owned>(found: Substitution<C>, term: Term<C>, start: Int) {
  require 0 <= start <= found.solved.size
  require every at in 0..start { not term.mentions(found.solved[at]) }
  claim identical(expanded(found, tree(term), start), expanded(found, tree(term), 0))

  if term.shape is :function(body) { start_is_ignored(found, body, start) }
  if term.shape is :application(f, a) {
    start_is_ignored(found, f, start)
    start_is_ignored(found, a, start)
  }
}

proof fn nothing_to_expand<C: Owned>(found: Substitution<C>, term: Term<C>) {
  require is_resolved(term, found.solutions)
  claim identical(expanded(found, tree(term), 0), tree(term))

  if term.shape is :function(body) { nothing_to_expand(found, body) }
  if term.shape is :application(f, a) {
    nothing_to_expand(found, f)
    nothing_to_expand(found, a)
  }
}

proof fn expansion_keeps_scope<C: Owned>(
  found: Substitution<C>,
  term: Term<C>,
  start: Int,
  amount: Int,
  values: [Tree<C>],
  depth: Int,
) {
  spec full = expanded(found, tree(term), start)

  require term.scope <= depth
  decreases (max(found.solved.size - start, 0), tree(term).size())

  claim identical(shifted(full, amount, depth), full)
    and identical(substituted(full, values, depth), full)
  if term.shape is :unknown(unknown)
      and found.solved.find(unknown) is some(at)
      and at >= start
      and found.solutions.get(unknown) is some(value) {
    expansion_keeps_scope(found, value, at + 1, amount, values, depth)
  }

  if term.shape is :function(body) {
    expansion_keeps_scope(found, body, start, amount, values, depth + 1)
  }

  if term.shape is :application(f, a) {
    expansion_keeps_scope(found, f, start, amount, values, depth)
    expansion_keeps_scope(found, a, start, amount, values, depth)
  }
}

proof fn expand_shifted<C: Owned>(found: Substitution<C>, term: Tree<C>, amount: Int, cutoff: Int) {
  require cutoff >= 0
  claim identical(
    expanded(found, shifted(term, amount, cutoff), 0),
    shifted(expanded(found, term, 0), amount, cutoff),
  )

  if term is :unknown(unknown)
      and found.solved.find(unknown) is some(at)
      and found.solutions.get(unknown) is some(value) {
    expansion_keeps_scope(found, value, at + 1, amount, [], cutoff)
  }

  if term is :function(body) { expand_shifted(found, body, amount, cutoff + 1) }
  if term is :application(f, a) {
    expand_shifted(found, f, amount, cutoff)
    expand_shifted(found, a, amount, cutoff)
  }
}

proof fn expand_substituted<C: Owned>(
  found: Substitution<C>,
  term: Tree<C>,
  argument: Tree<C>,
  depth: Int,
) {
  spec values = [expanded(found, argument, 0)]

  require depth >= 0

  claim identical(
    expanded(found, substituted(term, [argument], depth), 0),
    substituted(expanded(found, term, 0), values, depth),
  )
  if term is :variable(_) { expand_shifted(found, argument, depth, 0) }
  if term is :unknown(unknown)
      and found.solved.find(unknown) is some(at)
      and found.solutions.get(unknown) is some(value) {
    expansion_keeps_scope(found, value, at + 1, 0, values, depth)
  }

  if term is :function(body) { expand_substituted(found, body, argument, depth + 1) }
  if term is :application(f, a) {
    expand_substituted(found, f, argument, depth)
    expand_substituted(found, a, argument, depth)
  }
}

proof fn expand_derivation<C: Owned>(
  why: Derivation<C>,
  found: Substitution<C>,
  left: Tree<C>,
  right: Tree<C>,
) {
  spec empty = Solutions<C>()
  spec full_left = expanded(found, left, 0)
  spec full_right = expanded(found, right, 0)

  require shows(why, found.solutions, left, right)
  decreases why.size()

  claim equal(empty, full_left, full_right)
  reflexivity(empty, full_left)
  if why is :flipped(inner) {
    expand_derivation(inner, found, right, left)
    symmetry(empty, full_right, full_left)
  }

  if why is :through(middle, first, second) {
    expand_derivation(first, found, left, middle)
    expand_derivation(second, found, middle, right)
    transitivity(empty, full_left, expanded(found, middle, 0), full_right)
  }

  if why is :in_function(inner) and left is :function(a) and right is :function(b) {
    expand_derivation(inner, found, a, b)
    equal_functions(empty, expanded(found, a, 0), expanded(found, b, 0))
  }

  if why is :in_application(first, second)
      and left is :application(f, a)
      and right is :application(g, b) {
    expand_derivation(first, found, f, g)
    expand_derivation(second, found, a, b)
    equal_applications(
      empty,
      expanded(found, f, 0),
      expanded(found, a, 0),
      expanded(found, g, 0),
      expanded(found, b, 0),
    )
  }

  if why is :beta and left is :application(:function(body), argument) {
    expand_substituted(found, body, argument, 0)
    by_derivation(:beta, empty, full_left, full_right)
  }

  if why is :eta { expand_shifted(found, right, 1, 0) }

  if why is :solution
      and left is :unknown(unknown)
      and found.solved.find(unknown) is some(at)
      and found.solutions.get(unknown) is some(value) {
    start_is_ignored(found, value, at + 1)
  }
}

proof fn expand_equality<C: Owned>(found: Substitution<C>, left: Tree<C>, right: Tree<C>) {
  spec is_convertible = convertible(expanded(found, left, 0), expanded(found, right, 0))

  require equal(found.solutions, left, right)

  claim is_convertible
  prove every why: Derivation<C> {
    if shows(why, found.solutions, left, right) { is_convertible }
  } by {
    expand_derivation(why, found, left, right)
  }
}

// Terms that mention no solved unknown don't need the solutions in order to be equal.
pub proof fn resolved_terms_convert<C: Owned>(
  found: Substitution<C>,
  left: Term<C>,
  right: Term<C>,
) {
  require is_resolved(left, found.solutions), is_resolved(right, found.solutions)
  require equal(found.solutions, tree(left), tree(right))
  claim convertible(tree(left), tree(right))

  expand_equality(found, tree(left), tree(right))
  nothing_to_expand(found, left)

  // The same goes for the right side.
  nothing_to_expand(found, right)
}

// Says that `resolved` solves the same unknowns, by equal terms that mention none of them.
pub spec fn resolves<C: Owned>(resolved: Solutions<C>, solutions: Solutions<C>) -> Bool {
  (every unknown, _ in solutions { resolved.has(unknown) }) and every unknown, value in resolved {
    solutions.has(unknown)
      and is_resolved(value, solutions)
      and equal(solutions, :unknown(unknown), tree(value))
  }
}

proof fn expansion_is_filling<C: Owned>(
  found: Substitution<C>,
  resolved: Solutions<C>,
  term: Tree<C>,
) {
  spec empty = Solutions<C>()

  require resolves(resolved, found.solutions)

  claim equal(empty, expanded(found, term, 0), filled(term, resolved))
  reflexivity(empty, term)
  if term is :unknown(unknown) and resolved.get(unknown) is some(value) {
    expand_equality(found, term, tree(value))
    nothing_to_expand(found, value)
  }

  if term is :function(body) {
    expansion_is_filling(found, resolved, body)
    equal_functions(empty, expanded(found, body, 0), filled(body, resolved))
  }

  if term is :application(f, a) {
    expansion_is_filling(found, resolved, f)
    expansion_is_filling(found, resolved, a)
    equal_applications(
      empty,
      expanded(found, f, 0),
      expanded(found, a, 0),
      filled(f, resolved),
      filled(a, resolved),
    )
  }
}

pub proof fn filled_terms_convert<C: Owned>(
  found: Substitution<C>,
  resolved: Solutions<C>,
  left: Tree<C>,
  right: Tree<C>,
) {
  require resolves(resolved, found.solutions), found.context().equates(left, right)
  claim convertible_by(found.definitions, filled(left, resolved), filled(right, resolved))

  empty = Solutions<C>()
  (full_left, full_right) = (expanded(found, left, 0), expanded(found, right, 0))
  expand_in_context(found, left, right)
  expansion_is_filling(found, resolved, left)

  // The same goes for the right side.
  expansion_is_filling(found, resolved, right)
  bare = Context { solutions: empty, definitions: found.definitions }
  equates_sides(bare, filled(left, resolved), full_left, filled(right, resolved), full_right)
}
