// Lemmas on putting an assignment's values in a term.

part of answers

pub proof fn fill_shifted<C: Owned>(
  values: Assignment<C>,
  term: Tree<C>,
  amount: Int,
  cutoff: Int,
) {
  require cutoff >= 0
  claim identical(
    values.fill(shifted(term, amount, cutoff)),
    shifted(values.fill(term), amount, cutoff),
  )

  if term is :unknown(unknown) {
    equality.beyond_scope(values.value(unknown), 0, cutoff, amount, [])
  }

  if term is :function(body) { fill_shifted(values, body, amount, cutoff + 1) }
  if term is :application(f, a) {
    fill_shifted(values, f, amount, cutoff)
    fill_shifted(values, a, amount, cutoff)
  }
}

pub proof fn fill_substituted<C: Owned>(
  values: Assignment<C>,
  term: Tree<C>,
  argument: Tree<C>,
  depth: Int,
) {
  require depth >= 0
  claim identical(
    values.fill(substituted(term, [argument], depth)),
    substituted(values.fill(term), [values.fill(argument)], depth),
  )

  if term is :variable(_) { fill_shifted(values, argument, depth, 0) }
  if term is :unknown(unknown) {
    equality.beyond_scope(values.value(unknown), 0, depth, 0, [values.fill(argument)])
  }

  if term is :function(body) { fill_substituted(values, body, argument, depth + 1) }
  if term is :application(f, a) {
    fill_substituted(values, f, argument, depth)
    fill_substituted(values, a, argument, depth)
  }
}

pub spec fn Assignment.fill_all(self, terms: [Tree<C>]) -> [Tree<C>] {
  terms.map(term => @fill(term))
}

pub proof fn fill_applied<C: Owned>(values: Assignment<C>, head: Tree<C>, arguments: [Tree<C>]) {
  claim identical(
    values.fill(applied(head, arguments)),
    applied(values.fill(head), values.fill_all(arguments)),
  )

  if arguments.size > 0 { fill_applied(values, head, arguments[1..]) }
}

pub proof fn fill_functions<C: Owned>(values: Assignment<C>, count: Int, body: Tree<C>) {
  claim identical(values.fill(functions(count, body)), functions(count, values.fill(body)))

  if count > 0 { fill_functions(values, count - 1, body) }
}

pub proof fn equates_bodies<C: Owned>(
  values: Assignment<C>,
  count: Int,
  left: Tree<C>,
  right: Tree<C>,
) {
  claim values.equates(functions(count, left), functions(count, right))
    == values.equates(left, right)

  fill_functions(values, count, left)
  equality.equal_bodies(Solutions<C>(), count, values.fill(left), values.fill(right))
}

proof fn fill_derivation<C: Owned>(
  why: equality.Derivation<C>,
  values: Assignment<C>,
  solutions: Solutions<C>,
  left: Tree<C>,
  right: Tree<C>,
) {
  spec empty = Solutions<C>()
  spec new_left = values.fill(left)
  spec new_right = values.fill(right)

  require values.is_instance_of(solutions), equality.shows(why, solutions, left, right)
  decreases why.size()

  claim convertible(new_left, new_right)

  equality.reflexivity(empty, new_left)
  if why is :flipped(inner) {
    fill_derivation(inner, values, solutions, right, left)
    equality.symmetry(empty, new_right, new_left)
  }

  if why is :through(middle, first, second) {
    fill_derivation(first, values, solutions, left, middle)
    fill_derivation(second, values, solutions, middle, right)
    equality.transitivity(empty, new_left, values.fill(middle), new_right)
  }

  if why is :in_function(inner) and left is :function(a) and right is :function(b) {
    fill_derivation(inner, values, solutions, a, b)
    equality.equal_functions(empty, values.fill(a), values.fill(b))
  }

  if why is :in_application(first, second)
      and left is :application(f, a)
      and right is :application(g, b) {
    fill_derivation(first, values, solutions, f, g)
    fill_derivation(second, values, solutions, a, b)
    equality.equal_applications(
      empty,
      values.fill(f),
      values.fill(a),
      values.fill(g),
      values.fill(b),
    )
  }

  if why is :beta and left is :application(:function(body), argument) {
    fill_substituted(values, body, argument, 0)
  }

  if why is :eta { fill_shifted(values, right, 1, 0) }
}

// Terms that are equal under some solutions are equal under every instance of them.
pub proof fn instance_equates<C: Owned>(
  values: Assignment<C>,
  solutions: Solutions<C>,
  left: Tree<C>,
  right: Tree<C>,
) {
  require values.is_instance_of(solutions), equal(solutions, left, right)
  claim values.equates(left, right)
  prove every why: equality.Derivation<C> {
    if equality.shows(why, solutions, left, right) { values.equates(left, right) }
  } by {
    fill_derivation(why, values, solutions, left, right)
  }
}

// Replacing the sides by equal terms doesn't change which instances satisfy an equation.
pub proof fn same_answers<C: Owned>(
  solutions: Solutions<C>,
  left: Tree<C>,
  new_left: Tree<C>,
  right: Tree<C>,
  new_right: Tree<C>,
) {
  require equal(solutions, left, new_left), equal(solutions, right, new_right)
  claim every values: Assignment<C> {
    if values.is_instance_of(solutions) and values.equates(left, right) {
      values.equates(new_left, new_right)
    }
  } by {
    instance_equates(values, solutions, left, new_left)
    equality.linked([
      values.fill(new_left),
      values.fill(left),
      values.fill(right),
      values.fill(new_right),
    ])
  }
}

pub proof fn fill_keeps_scope<C: Owned>(values: Assignment<C>, term: Term<C>, scope: Int) {
  require term.scope <= scope
  claim is_within(values.fill(tree(term)), scope)

  if term.shape is :unknown(unknown) {
    equality.beyond_scope(values.value(unknown), 0, scope, 0, [])
  }

  if term.shape is :function(body) { fill_keeps_scope(values, body, scope + 1) }
  if term.shape is :application(f, a) {
    fill_keeps_scope(values, f, scope)
    fill_keeps_scope(values, a, scope)
  }
}

pub proof fn fill_alike<C: Owned>(values: Assignment<C>, other: Assignment<C>, term: Term<C>) {
  require every unknown: Unknown {
    if term.mentions(unknown) { identical(values.value(unknown), other.value(unknown)) }
  }

  claim identical(values.fill(tree(term)), other.fill(tree(term)))

  if term.shape is :function(body) { fill_alike(values, other, body) }
  if term.shape is :application(f, a) {
    fill_alike(values, other, f)
    fill_alike(values, other, a)
  }
}
