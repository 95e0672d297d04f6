// The words that a Solver's claims use. An importer's own claims can use its methods too.

part of solver

pub spec fn Solver.definitions(self) -> Definitions<C> { @substitution.definitions }

// Says that an equation that filled an unknown or left a part waiting has mentioned the constant.
pub spec fn Solver.relies_on(self, constant: C) -> Bool { @mentions.has(constant) }

// Returns the first reason, if any, why this solver can't let the constant stand for the term.
pub spec fn Solver.objection(self, constant: C, term: Term<C>) -> DefinitionReason? {
  if @definitions().objection(constant, term) is some(reason) { return reason }
  if @relies_on(constant) { :used_in_equation } else { none }
}

pub spec fn all_allow<C: Owned>(equations: [Equation<C>], values: Assignment<C>) -> Bool {
  every equation in equations { equation.allows(values) }
}

// Says that the two give the same values to all of the unknowns in the equations.
pub spec fn agree_on<C: Owned>(
  equations: [Equation<C>],
  values: Assignment<C>,
  other: Assignment<C>,
) -> Bool {
  every unknown: Unknown {
    if any equation in equations { equation.mentions(unknown) } {
      identical(values.value(unknown), other.value(unknown))
    }
  }
}

spec fn is_reserved<C: Owned>(equation: Equation<C>, substitution: Substitution<C>) -> Bool {
  every unknown: Unknown {
    if equation.mentions(unknown) { substitution.has_seen(unknown) }
  }
}

// Says that the values satisfy every equation so far, and suit the unknowns that pruning made up.
// An Assignment knows nothing of definitions, so this is only true of a solver that has none.
pub spec fn Solver.admits(self, values: Assignment<C>) -> Bool {
  @definitions().is_empty() and all_allow(@given, values) and @substitution.is_followed(values)
}

// Says that the solver admits values that agree with these on the unknowns in the equations.
pub spec fn Solver.keeps_answer(self, equations: [Equation<C>], values: Assignment<C>) -> Bool {
  any extended: Assignment<C> { agree_on(equations, values, extended) and @admits(extended) }
}

// Says that the solver admits these values, once they're extended to the unknowns that it made up
// when it went from `earlier` to having this equation too.
pub spec fn Solver.carries_over(
  self,
  earlier: Solver<C>,
  equation: Equation<C>,
  values: Assignment<C>,
) -> Bool {
  any extended: Assignment<C> {
    @admits(extended) and every unknown: Unknown {
      if earlier.substitution.has_seen(unknown) or equation.mentions(unknown) {
        identical(extended.value(unknown), values.value(unknown))
      }
    }
  }
}

// Says that `reduced` is equal to the term, and has nothing left to replace or to reduce.
pub spec fn Solver.reduces(self, term: Term<C>, reduced: Term<C>) -> Bool {
  equal(@substitution.solutions, tree(term), tree(reduced))
    and is_resolved(reduced, @substitution.solutions)
    and is_normal(tree(reduced))
}

// Says that `unfolded` is equal to the term, and has nothing left to replace, unfold or reduce.
pub spec fn Solver.unfolds(self, term: Term<C>, unfolded: Term<C>) -> Bool {
  @substitution.context().equates(tree(term), tree(unfolded))
    and is_resolved(unfolded, @substitution.solutions)
    and has_no_names(unfolded, @substitution.definitions)
    and is_normal(tree(unfolded))
}

// Says that these are all of the solver's solutions and no others, fully reduced.
pub spec fn Solver.has_solutions(self, solutions: Solutions<C>) -> Bool {
  (every unknown: Unknown {
    solutions.has(unknown) == @substitution.solutions.has(unknown)
  }) and every unknown, solution in solutions { @reduces(Term.unknown(unknown), solution) }
}

// Says that `later` has this solver's solutions, and perhaps others.
pub spec fn Solver.may_become(self, later: Solutions<C>) -> Bool {
  keeps(later, @substitution.solutions) and are_closed(later)
}

pub spec fn Solver.may_grow_to(self, later: Context<C>) -> Bool {
  @may_become(later.solutions) and identical(later.definitions, @substitution.definitions)
}

// Says that an equation has a part among these just when it isn't solved.
pub spec fn Solver.is_open_in(self, parts: [Waiting<C>]) -> Bool {
  every number in 0..@equation_count {
    @is_solved(number) == not parts.any(part => part.origin == number)
  }
}

// Says that an equation holds once its parts among these do, whatever is solved later.
pub spec fn Solver.needs_only(self, parts: [Waiting<C>]) -> Bool {
  every number in 0..@equation_count {
    every later: Context<C> {
      if @may_grow_to(later) and every part in parts { part.holds_for(number, later) } {
        @given[number].holds_in(later)
      }
    }
  }
}

// Says that among the instances of the solutions, each answer to the part's equation is one to it.
// With definitions, it only says that there is such an equation.
pub spec fn Solver.accounts_for(self, part: Waiting<C>) -> Bool {
  part.origin < @given.size and every values: Assignment<C> {
    if @definitions().is_empty()
        and values.is_instance_of(@substitution.solutions)
        and @given[part.origin].allows(values) {
      part.allows(values)
    }
  }
}

// Says that the part is fully reduced, and neither mentions nor waits for a solved unknown.
pub spec fn Solver.is_up_to_date(self, part: Waiting<C>) -> Bool {
  solutions = @substitution.solutions
  is_normal(tree(part.left))
    and is_normal(tree(part.right))
    and is_resolved(part.left, solutions)
    and is_resolved(part.right, solutions)
    and every unknown in part.blockers { not solutions.has(unknown) }
}
