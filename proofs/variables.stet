// How shifting, substitution and free variables affect each other.

part of equality

proof fn shifts_commute<C: Owned>(term: Tree<C>, inner: Int, low: Int, outer: Int, high: Int) {
  require inner >= 0, outer >= 0, low <= high
  claim identical(
    shifted(shifted(term, inner, low), outer, high + inner),
    shifted(shifted(term, outer, high), inner, low),
  )

  if term is :function(body) { shifts_commute(body, inner, low + 1, outer, high + 1) }
  if term is :application(f, a) {
    shifts_commute(f, inner, low, outer, high)
    shifts_commute(a, inner, low, outer, high)
  }
}

proof fn shifts_add_up<C: Owned>(term: Tree<C>, inner: Int, low: Int, outer: Int, high: Int) {
  require low <= high <= low + inner
  claim identical(
    shifted(shifted(term, inner, low), outer, high),
    shifted(term, inner + outer, low),
  )

  if term is :function(body) { shifts_add_up(body, inner, low + 1, outer, high + 1) }
  if term is :application(f, a) {
    shifts_add_up(f, inner, low, outer, high)
    shifts_add_up(a, inner, low, outer, high)
  }
}

proof fn shift_by_nothing<C: Owned>(term: Tree<C>, cutoff: Int) {
  claim identical(shifted(term, 0, cutoff), term)
}

proof fn close_gap<C: Owned>(term: Tree<C>, amount: Int, cutoff: Int, value: Tree<C>, depth: Int) {
  require cutoff <= depth <= cutoff + amount
  claim identical(
    substituted(shifted(term, amount + 1, cutoff), [value], depth),
    shifted(term, amount, cutoff),
  )

  if term is :function(body) { close_gap(body, amount, cutoff + 1, value, depth + 1) }
  if term is :application(f, a) {
    close_gap(f, amount, cutoff, value, depth)
    close_gap(a, amount, cutoff, value, depth)
  }
}

proof fn shift_after_beta<C: Owned>(
  term: Tree<C>,
  value: Tree<C>,
  depth: Int,
  amount: Int,
  cutoff: Int,
) {
  require depth >= 0, amount >= 0, cutoff >= 0
  claim identical(
    shifted(substituted(term, [value], depth), amount, cutoff + depth),
    substituted(shifted(term, amount, cutoff + depth + 1), [shifted(value, amount, cutoff)], depth),
  )

  if term is :variable(_) { shifts_commute(value, depth, 0, amount, cutoff) }
  if term is :function(body) { shift_after_beta(body, value, depth + 1, amount, cutoff) }
  if term is :application(f, a) {
    shift_after_beta(f, value, depth, amount, cutoff)
    shift_after_beta(a, value, depth, amount, cutoff)
  }
}

proof fn substitute_after_shift<C: Owned>(
  term: Tree<C>,
  amount: Int,
  cutoff: Int,
  values: [Tree<C>],
  depth: Int,
) {
  require amount >= 0, 0 <= cutoff <= depth
  claim identical(
    substituted(shifted(term, amount, cutoff), values, depth + amount),
    shifted(substituted(term, values, depth), amount, cutoff),
  )

  if term is :variable(index) and depth <= index < depth + values.size {
    shifts_add_up(values[index - depth], depth, 0, amount, cutoff)
  }

  if term is :function(body) {
    substitute_after_shift(body, amount, cutoff + 1, values, depth + 1)
  }

  if term is :application(f, a) {
    substitute_after_shift(f, amount, cutoff, values, depth)
    substitute_after_shift(a, amount, cutoff, values, depth)
  }
}

proof fn substitute_after_beta<C: Owned>(
  term: Tree<C>,
  value: Tree<C>,
  inner: Int,
  values: [Tree<C>],
  depth: Int,
) {
  spec new_value = substituted(value, values, depth)

  require inner >= 0, depth >= 0

  claim identical(
    substituted(substituted(term, [value], inner), values, depth + inner),
    substituted(substituted(term, values, depth + inner + 1), [new_value], inner),
  )

  if term is :variable(index) {
    substitute_after_shift(value, inner, 0, values, depth)
    if depth + inner < index <= depth + inner + values.size {
      close_gap(values[index - depth - inner - 1], depth + inner, 0, new_value, inner)
    }
  }

  if term is :function(body) { substitute_after_beta(body, value, inner + 1, values, depth) }
  if term is :application(f, a) {
    substitute_after_beta(f, value, inner, values, depth)
    substitute_after_beta(a, value, inner, values, depth)
  }
}

proof fn free_after_shift<C: Owned>(term: Tree<C>, amount: Int, cutoff: Int, index: Int) {
  require amount >= 0
  claim has_free(shifted(term, amount, cutoff), index)
    == if index < cutoff {
      has_free(term, index)
    } else {
      index >= cutoff + amount and has_free(term, index - amount)
    }

  if term is :function(body) { free_after_shift(body, amount, cutoff + 1, index + 1) }
  if term is :application(f, a) {
    free_after_shift(f, amount, cutoff, index)
    free_after_shift(a, amount, cutoff, index)
  }
}

proof fn free_after_beta<C: Owned>(term: Tree<C>, value: Tree<C>, depth: Int, index: Int) {
  require 0 <= depth <= index
  claim has_free(substituted(term, [value], depth), index)
    == (has_free(term, index + 1) or (has_free(term, depth) and has_free(value, index - depth)))

  if term is :variable(_) { free_after_shift(value, depth, 0, index) }
  if term is :function(body) { free_after_beta(body, value, depth + 1, index + 1) }
  if term is :application(f, a) {
    free_after_beta(f, value, depth, index)
    free_after_beta(a, value, depth, index)
  }
}

// Takes a variable that the term doesn't mention out of scope.
spec fn lowered<C: Owned>(term: Tree<C>, depth: Int) -> Tree<C> {
  substituted(term, [Tree<C>.variable(0)], depth)
}

proof fn lower_then_shift<C: Owned>(term: Tree<C>, depth: Int) {
  require not has_free(term, depth)
  claim identical(shifted(lowered(term, depth), 1, depth), term)

  if term is :function(body) { lower_then_shift(body, depth + 1) }
  if term is :application(f, a) {
    lower_then_shift(f, depth)
    lower_then_shift(a, depth)
  }
}

proof fn lower_either<C: Owned>(term: Tree<C>, depth: Int) {
  require not has_free(term, depth + 1)
  claim identical(lowered(term, depth), lowered(term, depth + 1))

  if term is :function(body) { lower_either(body, depth + 1) }
  if term is :application(f, a) {
    lower_either(f, depth)
    lower_either(a, depth)
  }
}

proof fn shift_then_substitute<C: Owned>(term: Tree<C>, value: Tree<C>) {
  claim identical(substituted(shifted(term, 1, 0), [value], 0), term)

  close_gap(term, 0, 0, value, 0)
  shift_by_nothing(term, 0)
}

proof fn shift_derivation<C: Owned>(
  why: Derivation<C>,
  solutions: Solutions<C>,
  left: Tree<C>,
  right: Tree<C>,
  amount: Int,
  cutoff: Int,
) {
  spec new_left = shifted(left, amount, cutoff)
  spec new_right = shifted(right, amount, cutoff)

  require are_closed(solutions), shows(why, solutions, left, right), amount >= 0, cutoff >= 0
  decreases why.size()

  claim equal(solutions, new_left, new_right)

  reflexivity(solutions, new_left)
  if why is :flipped(inner) {
    shift_derivation(inner, solutions, right, left, amount, cutoff)
    symmetry(solutions, new_right, new_left)
  }

  if why is :through(middle, first, second) {
    shift_derivation(first, solutions, left, middle, amount, cutoff)
    shift_derivation(second, solutions, middle, right, amount, cutoff)
    transitivity(solutions, new_left, shifted(middle, amount, cutoff), new_right)
  }

  if why is :in_function(inner) and left is :function(a) and right is :function(b) {
    shift_derivation(inner, solutions, a, b, amount, cutoff + 1)
    equal_functions(solutions, shifted(a, amount, cutoff + 1), shifted(b, amount, cutoff + 1))
  }

  if why is :in_application(first, second)
      and left is :application(f, a)
      and right is :application(g, b) {
    shift_derivation(first, solutions, f, g, amount, cutoff)
    shift_derivation(second, solutions, a, b, amount, cutoff)
    equal_applications(
      solutions,
      shifted(f, amount, cutoff),
      shifted(a, amount, cutoff),
      shifted(g, amount, cutoff),
      shifted(b, amount, cutoff),
    )
  }

  if why is :beta and left is :application(:function(body), argument) {
    shift_after_beta(body, argument, 0, amount, cutoff)
  }

  if why is :eta { shifts_commute(right, 1, 0, amount, cutoff) }

  if why is :solution and left is :unknown(unknown) and solutions.get(unknown) is some(value) {
    shift_leaves_alone(value, amount, cutoff)
  }
}

pub proof fn equal_when_shifted<C: Owned>(solutions: Solutions<C>, left: Tree<C>, right: Tree<C>) {
  spec goal = equal(solutions, shifted(left, 1, 0), shifted(right, 1, 0))

  require are_closed(solutions), equal(solutions, left, right)

  claim goal
  prove every why: Derivation<C> {
    if shows(why, solutions, left, right) { goal }
  } by {
    shift_derivation(why, solutions, left, right, 1, 0)
  }
}

// Returns the body that a term has as a function, if it isn't reduced first.
pub spec fn opened<C: Owned>(term: Tree<C>) -> Tree<C> {
  :application(shifted(term, 1, 0), :variable(0))
}

proof fn reopen<C: Owned>(body: Tree<C>, depth: Int) {
  claim identical(lowered(shifted(body, 1, depth + 1), depth), body)

  if body is :function(inner) { reopen(inner, depth + 1) }
  if body is :application(f, a) {
    reopen(f, depth)
    reopen(a, depth)
  }
}

pub proof fn opens_to_body<C: Owned>(solutions: Solutions<C>, body: Tree<C>, function: Tree<C>) {
  require are_closed(solutions), equal(solutions, :function(body), function)
  claim equal(solutions, body, opened(function))

  equal_when_shifted(solutions, :function(body), function)
  reflexivity(solutions, :variable(0))
  equal_applications(
    solutions,
    shifted(:function(body), 1, 0),
    :variable(0),
    shifted(function, 1, 0),
    :variable(0),
  )
  reopen(body, 0)
  by_derivation(:beta, solutions, opened(:function(body)), body)
  symmetry(solutions, opened(:function(body)), body)
  transitivity(solutions, body, opened(:function(body)), opened(function))
}

// Functions are equal just when their bodies are.
pub proof fn equal_bodies<C: Owned>(
  solutions: Solutions<C>,
  count: Int,
  left: Tree<C>,
  right: Tree<C>,
) {
  require are_closed(solutions)
  claim equal(solutions, functions(count, left), functions(count, right))
    == equal(solutions, left, right)

  if count <= 0 { return }
  (a, b) = (functions(count - 1, left), functions(count - 1, right))
  equal_bodies(solutions, count - 1, left, right)
  equal_functions(solutions, a, b)
  if equal(solutions, :function(a), :function(b)) {
    opens_to_body(solutions, a, :function(b))
    reflexivity(solutions, :function(b))
    symmetry(solutions, b, opened(:function(b)))
    transitivity(solutions, a, opened(:function(b)), b)
  }
}

pub proof fn normal_when_shifted<C: Owned>(term: Tree<C>, amount: Int, cutoff: Int) {
  require amount >= 0, cutoff >= 0
  claim is_normal(shifted(term, amount, cutoff)) == is_normal(term)

  if term is :function(body) {
    normal_when_shifted(body, amount, cutoff + 1)
    if body is :application(f, _) { free_after_shift(f, amount, cutoff + 1, 0) }
  }

  if term is :application(f, a) {
    normal_when_shifted(f, amount, cutoff)
    normal_when_shifted(a, amount, cutoff)
  }
}

pub proof fn beyond_scope<C: Owned>(
  term: Tree<C>,
  scope: Int,
  at: Int,
  amount: Int,
  values: [Tree<C>],
) {
  require is_within(term, scope), scope <= at
  claim identical(shifted(term, amount, at), term), identical(substituted(term, values, at), term)
  claim not has_free(term, at), is_within(term, at)

  if term is :function(body) { beyond_scope(body, scope + 1, at + 1, amount, values) }
  if term is :application(f, a) {
    beyond_scope(f, scope, at, amount, values)
    beyond_scope(a, scope, at, amount, values)
  }
}
