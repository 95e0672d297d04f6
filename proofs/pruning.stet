// Lemmas on why pruning loses no answer.

part of pruning

proof fn fill_passed<C: Owned>(
  values: Assignment<C>,
  head: Tree<C>,
  indexes: [Int],
  is_kept: [Bool],
) {
  claim identical(
    values.fill(passed(head, indexes, is_kept)),
    passed(values.fill(head), indexes, is_kept),
  )

  if indexes.size > 0 and is_kept.size > 0 { fill_passed(values, head, indexes[1..], is_kept[1..]) }
}

proof fn fresh_can_stand_in<C: Owned>(
  pattern: Pattern,
  is_kept: [Bool],
  fresh: Unknown,
  solution: Term<C>,
) {
  require fresh != pattern.unknown,
    identical(tree(solution), equality.dropper<C>(:unknown(fresh), is_kept))
  claim every values: Assignment<C> {
    if uses_only_kept(values, pattern, is_kept) {
      any value: Value<C> {
        Assignment.set(fresh, value, values).equates(:unknown(pattern.unknown), tree(solution))
      }
    }
  } by {
    rest = Value {
      term: equality.remnant(values.value(pattern.unknown), pattern.variables, is_kept),
    }

    (extended, parameters) = (Assignment.set(fresh, rest, values), range_list(0, is_kept.size))
    answers.fill_functions(extended, is_kept.size, passed<C>(:unknown(fresh), parameters, is_kept))
    fill_passed(extended, :unknown(fresh), parameters, is_kept)
  }
}

proof fn parts_are_in_reach<C: Owned>(
  pattern: Pattern,
  term: Term<C>,
  spine: Spine<C>,
  depth: Index,
) {
  require identical(spine.tree(), tree(term))
  claim every values: Assignment<C> {
    if is_in_reach(values, pattern, term, depth)
        and spine.head.shape is :constant(_) | :variable(_) {
      (if spine.head.shape is :variable(index) { pattern.allows(index, depth) })
        and every argument in spine.arguments { is_in_reach(values, pattern, argument, depth) }
    }
  } by {
    answers.fill_applied(values, tree(spine.head), trees(spine.arguments))
    equality.spine_stays_among(
      tree(spine.head),
      values.fill_all(trees(spine.arguments)),
      pattern.variables,
      depth,
    )
  }

  claim every values: Assignment<C> {
    if is_in_reach(values, pattern, term, depth) and term.shape is :function(body) {
      is_in_reach(values, pattern, body, depth + 1)
    }
  } by {
    if term.shape is :function(body) {
      equality.body_stays_among(values.fill(tree(body)), pattern.variables, depth)
    }
  }
}

proof fn only_allowed_are_used<C: Owned>(
  pattern: Pattern,
  term: Term<C>,
  inner: Pattern,
  depth: Index,
  is_kept: [Bool],
) {
  require identical(inner.tree<C>(), tree(term)), is_kept.size == inner.variables.size
  require every i, index in inner.variables { is_kept[i] == pattern.allows(index, depth) }
  claim every values: Assignment<C> {
    if is_in_reach(values, pattern, term, depth) { uses_only_kept(values, inner, is_kept) }
  } by {
    value = values.value(inner.unknown)
    patterns.fill_pattern(values, inner, :unknown(inner.unknown))
    prove every i, index in inner.variables {
      if index >= depth and has_free(called(value, inner.variables), index) { is_kept[i] }
    } by {
      equality.call_stays_among(value, inner.variables, pattern.variables, depth, index)
    }
  }
}

proof fn fill_has_argument<C: Owned>(
  values: Assignment<C>,
  term: Tree<C>,
  argument: Tree<C>,
  depth: Int,
) {
  claim if equality.head_of(term) is :constant(_) | :variable(_) {
    identical(equality.head_of(values.fill(term)), equality.head_of(term))
  }

  claim if has_argument(term, argument, depth) {
    has_argument(values.fill(term), values.fill(argument), depth)
  }

  if term is :function(body) { fill_has_argument(values, body, argument, depth - 1) }
  if term is :application(f, a) {
    fill_has_argument(values, f, argument, depth)
    fill_has_argument(values, a, argument, depth)
  }
}

// An equation with a recurrence only has an answer if it passes all of `only_candidate`'s tests.
proof fn recurrence_is_flat<C: Owned>(
  pattern: Pattern,
  other_side: Spine<C>,
  recurrence: Recurrence,
) {
  spec inner = recurrence.pattern
  spec missing = pattern.variables.size - inner.variables.size

  require inner.unknown == pattern.unknown, recurrence.is_inside(other_side.tree(), 0)
  require other_side.head.shape is not :function(_) | :application(_, _)

  claim every values: Assignment<C> {
    if values.equates(pattern.tree<C>(), other_side.tree()) {
      other_side.arguments.size == recurrence.wrappers + missing
        and other_side.head.shape is :variable(head)
        and pattern.variables.find(head) is some(position)
        and inner.variables.get(position - missing) is some(inner_head)
        and inner_head != head + recurrence.depth
        and equality.selects(
          values.value(inner.unknown),
          inner.variables,
          inner_head,
          recurrence.wrappers,
        )
    }
  } by {
    (head, arguments) = (tree(other_side.head), trees(other_side.arguments))
    depth = recurrence.depth - recurrence.wrappers
    equality.head_of_spine(head, arguments)
    prove head is :constant(_) | :variable(_)
    fill_has_argument(values, other_side.tree(), recurrence.tree<C>(), depth)
    answers.fill_applied(values, head, arguments)
    answers.fill_functions(values, recurrence.wrappers, inner.tree<C>())
    patterns.fill_pattern(values, pattern, :unknown(pattern.unknown))
    patterns.fill_pattern(values, inner, :unknown(inner.unknown))
    at = equality.flattened_at(
      values.value(pattern.unknown),
      pattern.variables,
      inner.variables,
      recurrence.wrappers,
      depth,
      head,
      values.fill_all(arguments),
    )
    prove pattern.variables.find(pattern.variables[at + missing]) == at + missing
  }
}

proof fn only_variables<C: Owned>(term: Term<C>, head: Int, indexes: [Int], pattern: Pattern) {
  require identical(tree(term), equality.applied(:variable(head), equality.variables<C>(indexes)))
  require pattern.variables.has(head), every index in indexes { pattern.variables.has(index) }
  decreases indexes.size
  claim not pattern.excludes(term, 0)
  claim every values: Assignment<C> { identical(values.fill(tree(term)), tree(term)) }

  if indexes.size > 0 and term.shape is :application(f, _) {
    only_variables(f, head, indexes[1..], pattern)
  }
}

proof fn selection_is_allowed<C: Owned>(pattern: Pattern, head: Int, count: Int, term: Term<C>) {
  require identical(tree(term), equality.expanded_variable<C>(head, count))
  claim every values: Assignment<C> {
    if equality.selects(values.value(pattern.unknown), pattern.variables, head, count) {
      not pattern.excludes(term, 0) and values.equates(pattern.tree<C>(), tree(term))
    }
  } by {
    only_variables(term, head, range_list(0, count), pattern)
    patterns.fill_pattern(values, pattern, :unknown(pattern.unknown))
  }
}

spec fn Part.has(self, found: Recurrence) -> Bool {
  found.is_inside(tree(@term), @depth) or found.is_all_of(@term, @depth, @wrappers)
}

// Says that what pruning needs to know of the whole holds for this part, and that a recurrence in
// this part is one in the whole.
spec fn Part.is_rigid_part_of(
  self,
  whole: Part<C>,
  pattern: Pattern,
  definitions: Definitions<C>,
) -> Bool {
  is_normal(tree(@term))
    and if definitions.is_empty() {
      (if has_only_patterns(tree(whole.term)) { has_only_patterns(tree(@term)) })
        and (every unknown: Unknown {
          if @term.mentions(unknown) { whole.term.mentions(unknown) }
        })
        and (every found: Recurrence {
          if @has(found) { whole.has(found) }
        })
        and every values: Assignment<C> {
          if is_in_reach(values, pattern, whole.term, whole.depth) {
            is_in_reach(values, pattern, @term, @depth)
          }
        }
    }
}

proof fn arguments_have<C: Owned>(whole: Part<C>, spine: Spine<C>) {
  require identical(spine.tree(), tree(whole.term)), spine.head.shape is :constant(_) | :variable(_)
  claim every found: Recurrence {
    every term in spine.arguments {
      if found.is_inside(tree(term), whole.depth) or found.is_all_of(term, whole.depth, 0) {
        whole.has(found)
      }
    }
  } by {
    equality.spine_has_argument(
      tree(spine.head),
      trees(spine.arguments),
      found.tree<C>(),
      found.depth - found.wrappers - whole.depth,
    )
  }
}
