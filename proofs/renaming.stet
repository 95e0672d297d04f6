// What a closed term does with distinct variables, it does with any arguments. That's why a pattern
// has one best solution.

part of equality

pub spec fn variables<C: Owned>(indexes: [Int]) -> [Tree<C>] {
  indexes.map(index => Tree<C>.variable(index))
}

pub spec fn are_distinct(indexes: [Int]) -> Bool {
  every i in 0..indexes.size {
    indexes[i] >= 0 and every j in 0..i { indexes[j] != indexes[i] }
  }
}

proof fn substitute_in_derivation<C: Owned>(
  why: Derivation<C>,
  left: Tree<C>,
  right: Tree<C>,
  values: [Tree<C>],
  depth: Int,
) {
  spec empty = Solutions<C>()
  spec new_left = substituted(left, values, depth)
  spec new_right = substituted(right, values, depth)

  require shows(why, empty, left, right), depth >= 0
  decreases why.size()

  claim convertible(new_left, new_right)

  reflexivity(empty, new_left)
  if why is :flipped(inner) {
    substitute_in_derivation(inner, right, left, values, depth)
    symmetry(empty, new_right, new_left)
  }

  if why is :through(middle, first, second) {
    substitute_in_derivation(first, left, middle, values, depth)
    substitute_in_derivation(second, middle, right, values, depth)
    transitivity(empty, new_left, substituted(middle, values, depth), new_right)
  }

  if why is :in_function(inner) and left is :function(a) and right is :function(b) {
    substitute_in_derivation(inner, a, b, values, depth + 1)
    equal_functions(empty, substituted(a, values, depth + 1), substituted(b, values, depth + 1))
  }

  if why is :in_application(first, second)
      and left is :application(f, a)
      and right is :application(g, b) {
    substitute_in_derivation(first, f, g, values, depth)
    substitute_in_derivation(second, a, b, values, depth)
    equal_applications(
      empty,
      substituted(f, values, depth),
      substituted(a, values, depth),
      substituted(g, values, depth),
      substituted(b, values, depth),
    )
  }

  if why is :beta and left is :application(:function(body), argument) {
    substitute_after_beta(body, argument, 0, values, depth)
  }

  if why is :eta { substitute_after_shift(right, 1, 0, values, depth) }
}

proof fn equal_when_substituted<C: Owned>(left: Tree<C>, right: Tree<C>, values: [Tree<C>]) {
  spec goal = convertible(substituted(left, values, 0), substituted(right, values, 0))

  require convertible(left, right)

  claim goal
  prove every why: Derivation<C> {
    if shows(why, Solutions<C>(), left, right) { goal }
  } by {
    substitute_in_derivation(why, left, right, values, 0)
  }
}

spec fn limit(indexes: [Int]) -> Int {
  claim result >= 0, every index in indexes { index < result }

  if indexes.size == 0 { 0 } else { max(indexes[0] + 1, limit(indexes[1..])) }
}

// Returns the values for `substituted` that replace variable `from[i]` by `to[i]`.
spec fn renaming<C: Owned>(from: [Int], to: [Tree<C>]) -> [Tree<C>] {
  opaque

  require are_distinct(from), from.size == to.size
  claim every i in 0..from.size { from[i] < result.size and identical(result[from[i]], to[i]) }
  claim if are_variables(to) { are_variables(result) }

  range_list(0, limit(from))
    .map(index => if from.find(index) is some(i) { to[i] } else { Tree<C>.variable(index) })
}

spec fn is_variable<C: Owned>(term: Tree<C>) -> Bool { term is :variable(index) and index >= 0 }

spec fn are_variables<C: Owned>(terms: [Tree<C>]) -> Bool {
  every term in terms { is_variable(term) }
}

proof fn substitute_in_spine<C: Owned>(
  head: Tree<C>,
  from: [Int],
  to: [Tree<C>],
  values: [Tree<C>],
) {
  require from.size == to.size
  require every i in 0..from.size {
    0 <= from[i] < values.size and identical(values[from[i]], to[i])
  }

  claim identical(
    substituted(applied(head, variables<C>(from)), values, 0),
    applied(substituted(head, values, 0), to),
  )

  if from.size > 0 {
    substitute_in_spine(head, from[1..], to[1..], values)
    shift_by_nothing(to[0], 0)
  }
}

proof fn rename_arguments<C: Owned>(head: Tree<C>, from: [Int], to: [Tree<C>]) {
  require is_within(head, 0), are_distinct(from), from.size == to.size
  claim identical(
    substituted(applied(head, variables<C>(from)), renaming(from, to), 0),
    applied(head, to),
  )

  substitute_in_spine(head, from, to, renaming(from, to))
  beyond_scope(head, 0, 0, 0, renaming(from, to))
}

proof fn shift_spine<C: Owned>(head: Tree<C>, from: [Int], to: [Tree<C>]) {
  require from.size == to.size
  require every i in 0..from.size { from[i] >= 0 and identical(to[i], :variable(from[i] + 1)) }
  claim identical(
    shifted(applied(head, variables<C>(from)), 1, 0),
    applied(shifted(head, 1, 0), to),
  )

  if from.size > 0 { shift_spine(head, from[1..], to[1..]) }
}

// Closed terms that agree on some distinct variables are equal.
pub proof fn extensionality<C: Owned>(f: Tree<C>, g: Tree<C>, indexes: [Int]) {
  require is_within(f, 0), is_within(g, 0), are_distinct(indexes)
  require convertible(applied(f, variables<C>(indexes)), applied(g, variables<C>(indexes)))
  claim convertible(f, g)

  if indexes.size == 0 { return }
  (empty, rest) = (Solutions<C>(), indexes[1..])
  (left, right) = (applied(f, variables<C>(rest)), applied(g, variables<C>(rest)))

  // The last argument becomes the parameter of a function, which eta then removes.
  to = [Tree<C>.variable(0)] + rest.map(index => Tree<C>.variable(index + 1))
  equal_when_substituted(
    applied(f, variables<C>(indexes)),
    applied(g, variables<C>(indexes)),
    renaming(indexes, to),
  )
  rename_arguments(f, indexes, to)
  rename_arguments(g, indexes, to)
  shift_spine(f, rest, to[1..])
  shift_spine(g, rest, to[1..])
  beyond_scope(f, 0, 0, 1, [])
  beyond_scope(g, 0, 0, 1, [])
  prove convertible(opened(left), opened(right))
  equal_functions(empty, opened(left), opened(right))
  eta(empty, left)
  eta(empty, right)
  linked([left, :function(opened(left)), :function(opened(right)), right])
  extensionality(f, g, rest)
}
