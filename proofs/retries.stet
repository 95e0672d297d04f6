// Lemmas on why retrying loses no answer.

part of retries

// Says that the solutions that were added between the two have kept every answer.
spec fn spares_answers<C: Owned>(
  given: [Equation<C>],
  earlier: Substitution<C>,
  later: Substitution<C>,
) -> Bool {
  opaque
  every values: Assignment<C> {
    if all_allow(given, values) { later.spares(earlier, values) }
  }
}

// Says that no answer is an instance of the earlier solutions and suits the later prunings.
pub spec fn refutes<C: Owned>(
  given: [Equation<C>],
  earlier: Substitution<C>,
  later: Substitution<C>,
) -> Bool {
  opaque
  every values: Assignment<C> {
    not (all_allow(given, values)
      and values.is_instance_of(earlier.solutions)
      and later.is_followed(values))
  }
}

proof fn after_simplifying<C: Owned>(
  given: [Equation<C>],
  goal: Goal<C>,
  outcome: Outcome<C>,
  start: Substitution<C>,
  before: Substitution<C>,
  after: Substitution<C>,
) {
  require goal.follows_from(given, before.context()), after.extends(before)
  require if before.definitions.is_empty() {
    spares_answers(given, start, before) and outcome.keeps_answers(goal.equation, before, after)
  }

  claim if before.definitions.is_empty() { spares_answers(given, start, after) }
  claim match outcome {
    :parts(parts) => every equation in parts {
      Goal { ..goal, equation }.follows_from(given, after.context())
    }
    :bodies(equation) | :stuck(equation, _) => every depth: Index {
      Goal { ..goal, depth, equation }.follows_from(given, after.context())
    }
    :impossible(_, part) =>
      not before.definitions.is_empty() or (part.has_no_answer() and refutes(given, start, after))
  }

  prove every values: Assignment<C> {
    if values.is_instance_of(after.solutions) { values.is_instance_of(before.solutions) }
  }

  prove every values: Assignment<C> {
    if after.is_followed(values) { before.is_followed(values) }
  }

  prove every values: Assignment<C> {
    if before.definitions.is_empty()
        and values.is_instance_of(before.solutions)
        and given[goal.origin].allows(values) {
      outcome.allows(values) and after.spares(before, values)
    }
  }
}

pub proof fn still_follows<C: Owned>(given: [Equation<C>], earlier: Context<C>, later: Context<C>) {
  require later.extends(earlier)
  claim every goal: Goal<C> {
    if goal.follows_from(given, earlier) { goal.follows_from(given, later) }
  }
}
