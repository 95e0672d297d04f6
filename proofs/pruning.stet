// Lemmas on why pruning loses no answer.

part of pruning

proof fn fill_passed<C: Owned>(
  values: Assignment<C>,
  head: Tree<C>,
  indexes: [Int],
  is_kept: [Bool],
) {
  claim identical(
    values.fill(passed(head, indexes, is_kept)),
    passed(values.fill(head), indexes, is_kept),
  )

  if indexes.size > 0 and is_kept.size > 0 { fill_passed(values, head, indexes[1..], is_kept[1..]) }
}

proof fn fresh_can_stand_in<C: Owned>(
  pattern: Pattern,
  is_kept: [Bool],
  fresh: Unknown,
  solution: Term<C>,
) {
  require fresh != pattern.unknown,
    identical(tree(solution), equality.dropper<C>(:unknown(fresh), is_kept))
  claim every values: Assignment<C> {
    if uses_only_kept(values, pattern, is_kept) {
      any value: Value<C> {
        Assignment.set(fresh, value, values).equates(:unknown(pattern.unknown), tree(solution))
      }
    }
  } by {
    rest = Value {
      term: equality.remnant(values.value(pattern.unknown), pattern.variables, is_kept),
    }

    (extended, parameters) = (Assignment.set(fresh, rest, values), range_list(0, is_kept.size))
    answers.fill_functions(extended, is_kept.size, passed<C>(:unknown(fresh), parameters, is_kept))
    fill_passed(extended, :unknown(fresh), parameters, is_kept)
    prove extended.equates(:unknown(pattern.unknown), tree(solution))
  }
}

proof fn parts_are_in_reach<C: Owned>(
  pattern: Pattern,
  term: Term<C>,
  spine: Spine<C>,
  depth: Index,
) {
  require identical(spine.tree(), tree(term))
  claim every values: Assignment<C> {
    if is_in_reach(values, pattern, term, depth)
        and spine.head.shape is :constant(_) | :variable(_) {
      (if spine.head.shape is :variable(index) { pattern.allows(index, depth) })
        and every argument in spine.arguments { is_in_reach(values, pattern, argument, depth) }
    }
  } by {
    answers.fill_applied(values, tree(spine.head), trees(spine.arguments))
    equality.spine_stays_among(
      tree(spine.head),
      values.fill_all(trees(spine.arguments)),
      pattern.variables,
      depth,
    )
  }

  claim every values: Assignment<C> {
    if is_in_reach(values, pattern, term, depth) and term.shape is :function(body) {
      is_in_reach(values, pattern, body, depth + 1)
    }
  } by {
    if term.shape is :function(body) {
      equality.body_stays_among(values.fill(tree(body)), pattern.variables, depth)
    }
  }
}

proof fn only_allowed_are_used<C: Owned>(
  pattern: Pattern,
  term: Term<C>,
  inner: Pattern,
  depth: Index,
  is_kept: [Bool],
) {
  require identical(inner.tree<C>(), tree(term)), is_kept.size == inner.variables.size
  require every i, index in inner.variables { is_kept[i] == pattern.allows(index, depth) }
  claim every values: Assignment<C> {
    if is_in_reach(values, pattern, term, depth) { uses_only_kept(values, inner, is_kept) }
  } by {
    value = values.value(inner.unknown)
    patterns.fill_pattern(values, inner, :unknown(inner.unknown))
    prove every i, index in inner.variables {
      if index >= depth and has_free(called(value, inner.variables), index) { is_kept[i] }
    } by {
      equality.call_stays_among(value, inner.variables, pattern.variables, depth, index)
    }
  }
}
