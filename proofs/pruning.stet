// Lemmas on why pruning loses no answer.

part of pruning

proof fn fill_passed<C: Owned>(
  values: Assignment<C>,
  head: Tree<C>,
  indexes: [Int],
  is_kept: [Bool],
) {
  claim identical(
    values.fill(passed(head, indexes, is_kept)),
    passed(values.fill(head), indexes, is_kept),
  )

  if indexes.size > 0 and is_kept.size > 0 { fill_passed(values, head, indexes[1..], is_kept[1..]) }
}

proof fn fresh_can_stand_in<C: Owned>(
  pattern: Pattern,
  is_kept: [Bool],
  fresh: Unknown,
  solution: Term<C>,
) {
  require fresh != pattern.unknown,
    identical(tree(solution), equality.dropper<C>(:unknown(fresh), is_kept))
  claim every values: Assignment<C> {
    if uses_only_kept(values, pattern, is_kept) {
      any value: Value<C> {
        Assignment.set(fresh, value, values).equates(:unknown(pattern.unknown), tree(solution))
      }
    }
  } by {
    rest = Value {
      term: equality.remnant(values.value(pattern.unknown), pattern.variables, is_kept),
    }

    (extended, parameters) = (Assignment.set(fresh, rest, values), range_list(0, is_kept.size))
    answers.fill_functions(extended, is_kept.size, passed<C>(:unknown(fresh), parameters, is_kept))
    fill_passed(extended, :unknown(fresh), parameters, is_kept)
    prove extended.equates(:unknown(pattern.unknown), tree(solution))
  }
}
