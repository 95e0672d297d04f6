// Parallel reduction by beta and eta, after Takahashi. Wherever one step takes a term, one more
// reaches `developed(term)`, so two steps from the same term can always be made to meet.

part of equality

// A term in which some of the redexes are marked to be contracted.
spec type Step<C: Owned> =
  | constant(C)
  | variable(Int)
  | unknown(Unknown)
  | function(Step<C>)
  | application(Step<C>, Step<C>)
  | beta(Step<C>, Step<C>)
  | eta(Step<C>)

spec fn source<C: Owned>(step: Step<C>) -> Tree<C> {
  match step {
    :constant(value) => :constant(value)
    :variable(index) => :variable(index)
    :unknown(unknown) => :unknown(unknown)
    :function(body) => :function(source(body))
    :application(f, a) => :application(source(f), source(a))
    :beta(body, a) => :application(:function(source(body)), source(a))
    :eta(f) => :function(opened(source(f)))
  }
}

spec fn target<C: Owned>(step: Step<C>) -> Tree<C> {
  match step {
    :constant(value) => :constant(value)
    :variable(index) => :variable(index)
    :unknown(unknown) => :unknown(unknown)
    :function(body) => :function(target(body))
    :application(f, a) => :application(target(f), target(a))
    :beta(body, a) => substituted(target(body), [target(a)], 0)
    :eta(f) => target(f)
  }
}

spec fn Step.goes(self, from: Tree<C>, to: Tree<C>) -> Bool {
  identical(source(self), from) and identical(target(self), to)
}

spec fn unchanged<C: Owned>(term: Tree<C>) -> Step<C> {
  claim result.goes(term, term)

  match term {
    :constant(value) => :constant(value)
    :variable(index) => :variable(index)
    :unknown(unknown) => :unknown(unknown)
    :function(body) => :function(unchanged(body))
    :application(f, a) => :application(unchanged(f), unchanged(a))
  }
}

spec fn shifted_step<C: Owned>(step: Step<C>, amount: Int, cutoff: Int) -> Step<C> {
  opaque

  require amount >= 0, cutoff >= 0
  claim result.goes(shifted(source(step), amount, cutoff), shifted(target(step), amount, cutoff))

  match step {
    :constant(_) | :unknown(_) => step
    :variable(index) => if index < cutoff { step } else { :variable(index + amount) }
    :function(body) => :function(shifted_step(body, amount, cutoff + 1))
    :application(f, a) =>
      :application(shifted_step(f, amount, cutoff), shifted_step(a, amount, cutoff))
    :beta(body, a) => {
      shift_after_beta(target(body), target(a), 0, amount, cutoff)
      :beta(shifted_step(body, amount, cutoff + 1), shifted_step(a, amount, cutoff))
    }
    :eta(f) => {
      shifts_commute(source(f), 1, 0, amount, cutoff)
      :eta(shifted_step(f, amount, cutoff))
    }
  }
}

spec fn substituted_step<C: Owned>(step: Step<C>, value: Step<C>, depth: Int) -> Step<C> {
  opaque

  require depth >= 0
  claim result.goes(
    substituted(source(step), [source(value)], depth),
    substituted(target(step), [target(value)], depth),
  )

  match step {
    :constant(_) | :unknown(_) => step
    :variable(index) if index < depth => step
    :variable(index) if index == depth => shifted_step(value, depth, 0)
    :variable(index) => :variable(index - 1)
    :function(body) => :function(substituted_step(body, value, depth + 1))
    :application(f, a) =>
      :application(substituted_step(f, value, depth), substituted_step(a, value, depth))
    :beta(body, a) => {
      substitute_after_beta(target(body), target(a), 0, [target(value)], depth)
      :beta(substituted_step(body, value, depth + 1), substituted_step(a, value, depth))
    }
    :eta(f) => {
      substitute_after_shift(source(f), 1, 0, [source(value)], depth)
      :eta(substituted_step(f, value, depth))
    }
  }
}

proof fn step_frees_nothing<C: Owned>(step: Step<C>, index: Int) {
  require index >= 0
  claim if has_free(target(step), index) { has_free(source(step), index) }

  if step is :function(body) { step_frees_nothing(body, index + 1) }
  if step is :application(f, a) {
    step_frees_nothing(f, index)
    step_frees_nothing(a, index)
  }

  if step is :beta(body, a) {
    step_frees_nothing(body, index + 1)
    step_frees_nothing(a, index)
    free_after_beta(target(body), target(a), 0, index)
  }

  if step is :eta(f) {
    step_frees_nothing(f, index)
    free_after_shift(source(f), 1, 0, index + 1)
  }
}

// Contracts every redex that the term has, all at once.
spec fn developed<C: Owned>(term: Tree<C>) -> Tree<C> {
  match term {
    :constant(_) | :variable(_) | :unknown(_) => term
    :function(body) => {
      if body is :application(f, _) and is_eta_body(body) {
        lowered(developed(f), 0)
      } else {
        :function(developed(body))
      }
    }
    :application(f, a) => {
      if f is :function(body) {
        substituted(developed(body), [developed(a)], 0)
      } else {
        :application(developed(f), developed(a))
      }
    }
  }
}

// Returns the step that contracts what this one left. The cases that involve eta are worked out
// apart, since one search over all of them can run out for an importer's type of constant.
spec fn remainder<C: Owned>(step: Step<C>) -> Step<C> {
  opaque

  decreases source(step).size()
  claim result.finishes(step)

  match step {
    :constant(_) | :variable(_) | :unknown(_) => step
    :beta(body, a) => substituted_step(remainder(body), remainder(a), 0)
    :application(:function(body), a) => :beta(remainder(body), remainder(a))
    :application(:eta(f), a) => after_applied_eta(f, a, remainder(opened_step(f)), remainder(a))
    :application(f, a) => :application(remainder(f), remainder(a))
    :function(body) if not is_eta_body(source(body)) => :function(remainder(body))
    :function(:application(f, a)) => after_unmarked_eta(f, a, remainder(f))
    :function(:beta(body, a)) => after_beta_in_eta(body, a, remainder(:function(body)))
    :function(_) => never
    :eta(f) => after_eta(f, remainder(shifted_step(f, 1, 0)))
  }
}

spec fn Step.finishes(self, step: Step<C>) -> Bool { @goes(target(step), developed(source(step))) }

spec fn opened_step<C: Owned>(step: Step<C>) -> Step<C> {
  :application(shifted_step(step, 1, 0), :variable(0))
}

spec fn after_applied_eta<C: Owned>(
  f: Step<C>,
  a: Step<C>,
  body: Step<C>,
  argument: Step<C>,
) -> Step<C> {
  opaque

  require body.finishes(opened_step(f)), argument.finishes(a)
  claim result.finishes(:application(:eta(f), a))

  shift_then_substitute(target(f), target(a))
  shift_by_nothing(target(a), 0)
  substituted_step(body, argument, 0)
}

spec fn after_unmarked_eta<C: Owned>(f: Step<C>, a: Step<C>, rest: Step<C>) -> Step<C> {
  opaque

  require is_eta_body(source<C>(:application(f, a))), rest.finishes(f)
  claim result.finishes(:function(:application(f, a)))

  step_frees_nothing(f, 0)
  lower_then_shift(target(f), 0)
  :eta(substituted_step(rest, :variable(0), 0))
}

spec fn after_beta_in_eta<C: Owned>(body: Step<C>, a: Step<C>, rest: Step<C>) -> Step<C> {
  opaque

  require is_eta_body(source<C>(:beta(body, a))), rest.finishes(:function(body))
  claim result.finishes(:function(:beta(body, a)))

  step_frees_nothing(body, 1)
  lower_either(target(body), 0)
  substituted_step(rest, :variable(0), 0)
}

spec fn after_eta<C: Owned>(f: Step<C>, rest: Step<C>) -> Step<C> {
  opaque

  require rest.finishes(shifted_step(f, 1, 0))
  claim result.finishes(:eta(f))

  free_after_shift(source(f), 1, 0, 0)
  shift_then_substitute(target(f), :variable(0))
  substituted_step(rest, :variable(0), 0)
}
