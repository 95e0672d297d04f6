// Any assignment can be extended to the unknowns that pruning made up.

part of substitution

proof fn followed_alike<C: Owned>(
  pruning: Pruning<C>,
  number: Int,
  values: Assignment<C>,
  other: Assignment<C>,
) {
  require Int.min_value() <= number < Int.max_value(), pruning.is_before(number + 1)
  require agree_before(values, other, number + 1), pruning.is_followed(number, values)
  claim pruning.is_followed(number, other)

  made_up = numbered_unknown(number)
  answers.fill_alike(values, other, pruning.solution)
  prove every value: Value<C> {
    if pruning.allows(:set(made_up, value, other)) { pruning.allows(values) }
  } by {
    answers.fill_alike(:set(made_up, value, values), :set(made_up, value, other), pruning.solution)
  }
}

spec fn agree_before<C: Owned>(values: Assignment<C>, other: Assignment<C>, limit: Int) -> Bool {
  every unknown: Unknown {
    if unknown.is_before(limit) { identical(values.value(unknown), other.value(unknown)) }
  }
}

spec fn Substitution.is_followed_before(self, values: Assignment<C>, limit: Int) -> Bool {
  every number, pruning in @prunings { number >= limit or pruning.is_followed(number, values) }
}

spec fn Substitution.can_extend(self, values: Assignment<C>, limit: Int) -> Bool {
  opaque
  any extended: Assignment<C> {
    agree_before(values, extended, limit) and @is_followed(extended)
  }
}

// Extends the values to the unknown that has this number, and then to those after it.
proof fn extend_from<C: Owned>(found: Substitution<C>, values: Assignment<C>, number: Int) {
  require Int.min_value() <= number <= found.next_number, found.is_followed_before(values, number)
  decreases found.next_number - number
  claim found.can_extend(values, number)

  if number == found.next_number { return }

  if found.prunings.get(number) is some(pruning) and not pruning.is_followed(number, values) {
    prove every value: Value<C> {
      if pruning.allows(:set(numbered_unknown(number), value, values)) {
        found.can_extend(values, number)
      }
    } by {
      next = Assignment<C>.set(numbered_unknown(number), value, values)
      prove every earlier, other in found.prunings {
        if earlier < number { other.is_followed(earlier, next) }
      } by {
        followed_alike(other, earlier, values, next)
      }

      extend_from(found, next, number + 1)
    }
  } else {
    extend_from(found, values, number + 1)
  }
}

pub proof fn extension<C: Owned>(
  earlier: Substitution<C>,
  later: Substitution<C>,
  values: Assignment<C>,
) {
  require later.extends(earlier), earlier.is_followed(values)
  claim any extended: Assignment<C> {
    earlier.sees_alike(values, extended) and later.is_followed(extended)
  }

  extend_from(later, values, earlier.next_number)
}
