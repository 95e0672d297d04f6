// Lemmas about `equal`: first its rules, and then beta for several arguments at once.

part of equality

pub proof fn by_derivation<C: Owned>(
  why: Derivation<C>,
  solutions: Solutions<C>,
  left: Tree<C>,
  right: Tree<C>,
) {
  require shows(why, solutions, left, right)
  claim equal(solutions, left, right)
}

pub proof fn reflexivity<C: Owned>(solutions: Solutions<C>, term: Tree<C>) {
  claim equal(solutions, term, term)

  by_derivation(:same, solutions, term, term)
}

pub proof fn symmetry<C: Owned>(solutions: Solutions<C>, left: Tree<C>, right: Tree<C>) {
  claim if equal(solutions, left, right) { equal(solutions, right, left) }
  prove every why: Derivation<C> {
    if shows(why, solutions, left, right) { equal(solutions, right, left) }
  } by {
    by_derivation(:flipped(why), solutions, right, left)
  }
}

pub proof fn transitivity<C: Owned>(
  solutions: Solutions<C>,
  left: Tree<C>,
  middle: Tree<C>,
  right: Tree<C>,
) {
  claim if equal(solutions, left, middle) and equal(solutions, middle, right) {
    equal(solutions, left, right)
  }

  prove every first: Derivation<C> {
    every second: Derivation<C> {
      if shows(first, solutions, left, middle) and shows(second, solutions, middle, right) {
        equal(solutions, left, right)
      }
    }
  } by {
    by_derivation(:through(middle, first, second), solutions, left, right)
  }
}

pub proof fn equal_functions<C: Owned>(solutions: Solutions<C>, left: Tree<C>, right: Tree<C>) {
  claim if equal(solutions, left, right) { equal(solutions, :function(left), :function(right)) }
  prove every why: Derivation<C> {
    if shows(why, solutions, left, right) { equal(solutions, :function(left), :function(right)) }
  } by {
    by_derivation(:in_function(why), solutions, :function(left), :function(right))
  }
}

pub proof fn equal_applications<C: Owned>(
  solutions: Solutions<C>,
  f: Tree<C>,
  a: Tree<C>,
  g: Tree<C>,
  b: Tree<C>,
) {
  claim if equal(solutions, f, g) and equal(solutions, a, b) {
    equal(solutions, :application(f, a), :application(g, b))
  }

  prove every first: Derivation<C> {
    every second: Derivation<C> {
      if shows(first, solutions, f, g) and shows(second, solutions, a, b) {
        equal(solutions, :application(f, a), :application(g, b))
      }
    }
  } by {
    by_derivation(:in_application(first, second), solutions, :application(f, a), :application(g, b))
  }
}

pub proof fn eta<C: Owned>(solutions: Solutions<C>, term: Tree<C>) {
  claim equal(solutions, :function(:application(shifted(term, 1, 0), :variable(0))), term)

  by_derivation(:eta, solutions, :function(:application(shifted(term, 1, 0), :variable(0))), term)
}

pub proof fn equals_solution<C: Owned>(solutions: Solutions<C>, unknown: Unknown) {
  claim if solutions.get(unknown) is some(value) {
    equal(solutions, :unknown(unknown), tree(value))
  }

  if solutions.get(unknown) is some(value) {
    by_derivation(:solution, solutions, :unknown(unknown), tree(value))
  }
}

proof fn still_shows<C: Owned>(
  why: Derivation<C>,
  earlier: Solutions<C>,
  later: Solutions<C>,
  left: Tree<C>,
  right: Tree<C>,
) {
  require keeps(later, earlier), shows(why, earlier, left, right)
  decreases why.size()
  claim shows(why, later, left, right)

  if why is :flipped(inner) { still_shows(inner, earlier, later, right, left) }
  if why is :through(middle, first, second) {
    still_shows(first, earlier, later, left, middle)
    still_shows(second, earlier, later, middle, right)
  }

  if why is :in_function(inner) and left is :function(a) and right is :function(b) {
    still_shows(inner, earlier, later, a, b)
  }

  if why is :in_application(first, second)
      and left is :application(f, a)
      and right is :application(g, b) {
    still_shows(first, earlier, later, f, g)
    still_shows(second, earlier, later, a, b)
  }
}

// More solutions never make equal terms differ.
pub proof fn still_equal<C: Owned>(
  earlier: Solutions<C>,
  later: Solutions<C>,
  left: Tree<C>,
  right: Tree<C>,
) {
  claim if keeps(later, earlier) and equal(earlier, left, right) { equal(later, left, right) }
  prove every why: Derivation<C> {
    if keeps(later, earlier) and shows(why, earlier, left, right) { equal(later, left, right) }
  } by {
    still_shows(why, earlier, later, left, right)
  }
}

pub spec fn functions<C: Owned>(count: Int, body: Tree<C>) -> Tree<C> {
  if count <= 0 { body } else { :function(functions(count - 1, body)) }
}

// The last argument comes first.
pub spec fn applied<C: Owned>(head: Tree<C>, arguments: [Tree<C>]) -> Tree<C> {
  if arguments.size == 0 { head } else { :application(applied(head, arguments[1..]), arguments[0]) }
}

pub proof fn applied_in_turn<C: Owned>(head: Tree<C>, later: [Tree<C>], first: [Tree<C>]) {
  claim identical(applied(head, later + first), applied(applied(head, first), later))

  if later.size > 0 { applied_in_turn(head, later[1..], first) }
}

pub proof fn equal_spines<C: Owned>(
  solutions: Solutions<C>,
  f: Tree<C>,
  xs: [Tree<C>],
  g: Tree<C>,
  ys: [Tree<C>],
) {
  require equal(solutions, f, g), xs.size == ys.size
  require every i in 0..xs.size { equal(solutions, xs[i], ys[i]) }
  claim equal(solutions, applied(f, xs), applied(g, ys))

  if xs.size > 0 {
    equal_spines(solutions, f, xs[1..], g, ys[1..])
    equal_applications(solutions, applied(f, xs[1..]), xs[0], applied(g, ys[1..]), ys[0])
  }
}

pub proof fn equal_heads<C: Owned>(
  solutions: Solutions<C>,
  f: Tree<C>,
  g: Tree<C>,
  arguments: [Tree<C>],
) {
  require equal(solutions, f, g)
  claim equal(solutions, applied(f, arguments), applied(g, arguments))
  prove every argument in arguments { equal(solutions, argument, argument) } by {
    reflexivity(solutions, argument)
  }

  equal_spines(solutions, f, arguments, g, arguments)
}

proof fn substitute_nothing<C: Owned>(term: Tree<C>, depth: Int) {
  claim identical(substituted(term, [], depth), term)
}

proof fn substitute_in_gap<C: Owned>(term: Tree<C>, values: [Tree<C>], depth: Int, cutoff: Int) {
  require depth >= 0
  claim identical(
    substituted(shifted(term, values.size + depth, cutoff), values, depth + cutoff),
    shifted(term, depth, cutoff),
  )

  if term is :function(body) { substitute_in_gap(body, values, depth, cutoff + 1) }
  if term is :application(f, a) {
    substitute_in_gap(f, values, depth, cutoff)
    substitute_in_gap(a, values, depth, cutoff)
  }
}

proof fn substitute_in_turn<C: Owned>(term: Tree<C>, first: Tree<C>, rest: [Tree<C>], depth: Int) {
  require depth >= 0
  claim identical(
    substituted(substituted(term, [first], rest.size + depth), rest, depth),
    substituted(term, rest + [first], depth),
  )

  if term is :variable(_) { substitute_in_gap(first, rest, depth, 0) }
  if term is :function(body) { substitute_in_turn(body, first, rest, depth + 1) }
  if term is :application(f, a) {
    substitute_in_turn(f, first, rest, depth)
    substitute_in_turn(a, first, rest, depth)
  }
}

proof fn substitute_in_functions<C: Owned>(
  count: Int,
  body: Tree<C>,
  values: [Tree<C>],
  depth: Int,
) {
  require count >= 0
  claim identical(
    substituted(functions(count, body), values, depth),
    functions(count, substituted(body, values, depth + count)),
  )

  if count > 0 { substitute_in_functions(count - 1, body, values, depth + 1) }
}

pub proof fn beta<C: Owned>(solutions: Solutions<C>, body: Tree<C>, arguments: [Tree<C>]) {
  decreases arguments.size
  claim equal(
    solutions,
    applied(functions(arguments.size, body), arguments),
    substituted(body, arguments, 0),
  )

  if arguments.size == 0 {
    substitute_nothing(body, 0)
    reflexivity(solutions, body)
    return
  }

  rest = arguments[..arguments.size - 1]
  first = arguments[arguments.size - 1]
  function = functions(arguments.size, body)
  inner = substituted(body, [first], rest.size)
  applied_in_turn(function, rest, [first])
  substitute_in_functions(rest.size, body, [first], 0)
  by_derivation(:beta, solutions, :application(function, first), functions(rest.size, inner))
  equal_heads(solutions, :application(function, first), functions(rest.size, inner), rest)
  beta(solutions, inner, rest)
  substitute_in_turn(body, first, rest, 0)
  transitivity(
    solutions,
    applied(function, arguments),
    applied(functions(rest.size, inner), rest),
    substituted(body, arguments, 0),
  )
}

pub spec fn trees<C: Owned>(terms: [Term<C>]) -> [Tree<C>] { terms.map(term => tree(term)) }

pub proof fn one_more_function<C: Owned>(count: Int, body: Tree<C>) {
  require count >= 0
  claim identical(functions(count, :function(body)), functions(count + 1, body))
}

pub proof fn shift_leaves_alone<C: Owned>(term: Term<C>, amount: Int, cutoff: Int) {
  claim if amount == 0 or term.scope <= cutoff {
    identical(shifted(tree(term), amount, cutoff), tree(term))
  }

  if term.shape is :function(body) { shift_leaves_alone(body, amount, cutoff + 1) }
  if term.shape is :application(f, a) {
    shift_leaves_alone(f, amount, cutoff)
    shift_leaves_alone(a, amount, cutoff)
  }
}

pub proof fn substitution_leaves_alone<C: Owned>(term: Term<C>, values: [Tree<C>], depth: Int) {
  claim if term.scope <= depth {
    identical(substituted(tree(term), values, depth), tree(term))
  }

  if term.shape is :function(body) { substitution_leaves_alone(body, values, depth + 1) }
  if term.shape is :application(f, a) {
    substitution_leaves_alone(f, values, depth)
    substitution_leaves_alone(a, values, depth)
  }
}

pub proof fn one_more_argument<C: Owned>(head: Tree<C>, later: [Term<C>], first: Term<C>) {
  claim identical(
    applied(head, trees(later + [first])),
    applied(:application(head, tree(first)), trees(later)),
  )

  applied_in_turn(head, trees(later), [tree(first)])
}

pub proof fn same_tree<C: Owned>(left: Term<C>, right: Term<C>) {
  require identical(tree(left), tree(right))
  claim identical(left, right)

  if left.shape is :function(a) and right.shape is :function(b) { same_tree(a, b) }
  if left.shape is :application(f, a) and right.shape is :application(g, b) {
    same_tree(f, g)
    same_tree(a, b)
  }
}
