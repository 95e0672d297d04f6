// A Solver, which takes equations one at a time, and its calls. The words that their claims use are
// defined in solver_claims.stet.

part solver_claims, proofs/solver

import ./agenda { Agenda, Goal, Postponed }
import ./answers { Assignment }
import ./budget { Budget, OutOfSteps, default_max_steps }
import ./definitions {
  BadDefinition, DefinitionReason, Definitions, check_definition, has_no_names,
}
import ./equality { Context, equal, is_normal, tree }
import ./mentions { Mentions }
import ./reduce { Solutions, are_closed, are_unsolved, is_resolved, keeps, normalize, unknowns_in }
import ./reports { NoSolution, Waiting }
import ./retries { settle }
import ./simplify { Equation }
import ./substitution { Substitution }
import ./terms { Term, Unknown }

pub type Solver<C: Owned> {
  substitution: Substitution<C>,
  agenda: Agenda<C>,
  // The constants of equations that filled an unknown or left a part waiting. None can be defined.
  mentions: Mentions<C>,
  pub readonly equation_count: Size,
  // How much work each call may do, counted in visits to the nodes of terms.
  pub max_steps: Size,
  // The equations that have been added.
  pub readonly given: ProofOnly<List<Equation<C>>> = proof_only([]),
}
  claim @given.size == @equation_count

  // No part of an equation is lost. It holds once its waiting parts do, whatever is solved later.
  claim every origin: Size {
    every later: Context<C> {
      if origin < @given.size
          and later.extends(@substitution.context())
          and @agenda.holds_for(origin, later) {
        @given[origin].holds_in(later)
      }
    }
  }

  // Nothing is guessed. The solutions and the waiting parts ask for no more than the equations do.
  claim every values: Assignment<C> {
    if @substitution.definitions.is_empty()
        and all_allow(@given, values)
        and @substitution.is_followed(values) {
      values.is_instance_of(@substitution.solutions)
    }
  }

  claim @agenda.follows_from(@given, @substitution.context())

  // Nothing is postponed that's made only of patterns. With definitions, that's only tested.
  claim if @substitution.definitions.is_empty() { @agenda.is_outside_pattern() }

  // Filling a blocker always wakes what it blocked.
  claim every _, entry in @agenda.entries { are_unsolved(entry.blockers, @substitution.solutions) }

  // Only a constant from an equation is held to be undefinable.
  claim every constant: C {
    if @mentions.has(constant) {
      any equation in @given { equation.mentions_constant(constant) }
    }
  }

  // An unknown that's made up is never one from an equation.
  claim every equation in @given { is_reserved(equation, @substitution) }

// The solver keeps these definitions, and doesn't see any that are added to the set later.
pub fn Solver.new(
  max_steps: Size = default_max_steps,
  definitions: Definitions<C> = Definitions.new(),
) -> Solver<C> {
  claim result.equation_count == 0 and identical(result.definitions(), definitions)
  claim if definitions.is_empty() {
    every values: Assignment<C> { result.admits(values) }
  }

  Solver {
    substitution: Substitution.new(definitions),
    agenda: Agenda.new(),
    mentions: Mentions.new(),
    equation_count: 0,
    max_steps,
  }
}

// Returns an unknown that differs from every other that this solver has seen.
pub fn Solver.fresh(edit self) -> Unknown {
  claim not (old @substitution).has_seen(result) and @substitution.has_seen(result)
  claim every equation in @given { not equation.mentions(result) }
  claim @substitution.extends(old @substitution) and identical(@given, old @given)
  claim every values: Assignment<C> { @admits(values) == (old self).admits(values) }
  claim every constant: C { @relies_on(constant) == (old self).relies_on(constant) }

  @substitution.fresh()
}

// Adds an equation, solves what it can, and retries whatever that unblocks. Returns the equation's
// number, counting from 0. If it fails, the solver is left as it was.
pub fn Solver.unify<C: Equal + Owned>(edit self, left: Term<C>, right: Term<C>) -> Size
    fails NoSolution<C> | OutOfSteps | TooDeep {
  claim if succeeds { @substitution.extends(old @substitution) }
  claim if fails {
    @substitution.matches(old @substitution)
      and identical(self, Solver { ..old self, substitution: @substitution })
  }

  claim if succeeds {
    result == old @given.size and identical(@given, old @given + [Equation { left, right }])
  }

  claim every number: Size {
    if (old self).is_solved(number) { @is_solved(number) }
  }

  // A constant can only be defined afterward if the equation was solved with nothing filled.
  claim every constant: C {
    if succeeds and not @relies_on(constant) {
      not (old self).relies_on(constant)
        and if left.mentions_constant(constant) or right.mentions_constant(constant) {
          @is_solved(result) and @substitution.solved == old @substitution.solved
        }
    }
  }

  // An answer to all of the equations is never refused. It's still an answer afterward, once the
  // unknowns that this call made up are given values.
  claim every values: Assignment<C> {
    if (old self).admits(values) and values.equates(tree(left), tree(right)) {
      fails OutOfSteps
        or fails TooDeep
        or (succeeds and @carries_over(old self, Equation { left, right }, values))
    }
  }

  // A refusal names this equation or one that was waiting, and a part that nothing can satisfy.
  claim if fails NoSolution(conflict) {
    (not @definitions().is_empty() or conflict.has_no_answer())
      and conflict.origin <= old @equation_count
      and not (old self).is_solved(conflict.origin)
  }

  goal = Goal { origin: @equation_count, depth: 0, equation: Equation { left, right } }
  spec given = @given + [goal.equation]
  checkpoint = @substitution.checkpoint()
  solved_before = @substitution.solved.size
  var budget = Budget.new(@max_steps)
  reserve_unknowns(goal.equation, edit @substitution, edit budget)

  spec reserved = @substitution
  proof goal_follows(goal, given, @substitution.context())
  changes = settle(
    goal,
    @agenda,
    edit @substitution,
    edit budget,
    proof_only(given),
  ) catch problem {
    proof if reserved.definitions.is_empty() and problem is not OutOfSteps(_) | TooDeep(_) {
      is_refuted(given, reserved, @substitution)
    }

    @substitution.roll_back(checkpoint)

    // Without this, the proof only just passes, and fails for some types of constant.
    proof retries.still_follows(@given, (old @substitution).context(), @substitution.context())
    fail problem
  }

  proof answers_extend(given, reserved, @substitution)
  proof retries.still_follows(given, reserved.context(), @substitution.context())
  changes.commit(edit @agenda)
  prove @agenda.follows_from(given, @substitution.context())

  // An equation that held already still will, whatever its constants come to stand for.
  if @substitution.solved.size > solved_before or not changes.postponed.entries.is_empty() {
    @mentions.add(goal.equation)
  }

  @given = proof_only(given)
  @equation_count += 1
  goal.origin
}

// Gives this solver one more definition, which isn't reduced. It refuses what a set would, and then
// a constant from an equation that filled an unknown or left a part waiting. If it fails, the
// solver is left as it was.
pub fn Solver.define<C: Key + Copy + Owned>(edit self, constant: C, term: Term<C>)
    fails BadDefinition<C> | OutOfSteps {
  claim if fails { identical(@definitions(), (old self).definitions()) }
  claim if fails BadDefinition(bad) {
    bad.constant == constant and (old self).objection(constant, term) == bad.reason
  }

  claim if fails BadDefinition(bad) { bad.is_true_of(term, @definitions(), @given) }

  claim if succeeds {
    (old self).objection(constant, term) is none
      and @definitions().of(constant) is some(added)
      and identical(added.term, term)
  }

  claim every other: C {
    other == constant or identical(@definitions().of(other), (old self).definitions().of(other))
  }

  // Nothing else changes, so no unknown is filled, no part is woken and no number is taken.
  claim @substitution.is_same_but_for_definitions(old @substitution)
  claim identical(self, Solver { ..old self, substitution: @substitution, mentions: @mentions })
  claim every other: C { @relies_on(other) == (old self).relies_on(other) }

  // `c ?X = c a` gives `?X := a`, which would turn into a guess if c could then ignore its
  // argument.
  if @mentions.search(constant) {
    _ = check_definition(constant, term, @substitution.definitions, @max_steps)
    fail BadDefinition { constant, reason: :used_in_equation }
  }

  @substitution.define(constant, term, @max_steps)
}

// Says whether the equation with this number has been added, and no part of it waits.
pub fn Solver.is_solved(self, number: Size) -> Bool {
  claim if result { @given[number].holds_in(@substitution.context()) }

  number < @equation_count and @agenda.entries.all((_, entry) => entry.goal.origin != number)
}

// Replaces the solved unknowns in a term, and reduces it as far as it goes. Defined names are kept.
pub fn Solver.apply(self, term: Term<C>) -> Term<C> fails OutOfSteps | TooDeep {
  claim if succeeds { result.scope <= term.scope }
  claim if succeeds { @reduces(term, result) }

  var budget = Budget.new(@max_steps)
  normalize(term, @substitution.solutions, edit budget)
}

// Does what `apply` does, and also unfolds every definition. This makes the sides of a solved
// equation identical.
pub fn Solver.apply_unfolded(self, term: Term<C>) -> Term<C> fails OutOfSteps | TooDeep {
  claim if succeeds { result.scope <= term.scope }
  claim if succeeds { @unfolds(term, result) }

  var budget = Budget.new(@max_steps)
  normalize(term, @substitution.solutions, edit budget, @substitution.definitions)
}

// Returns an unknown's solution, in normal form, or none if it has none yet.
pub fn Solver.solution(self, unknown: Unknown) -> Term<C>? fails OutOfSteps | TooDeep {
  claim if succeeds and result is some(solution) { solution.scope == 0 }
  claim if succeeds { (result is not none) == @substitution.solutions.has(unknown) }
  claim if succeeds and result is some(solution) { not solution.mentions(unknown) }
  claim if succeeds and result is some(solution) { @reduces(Term.unknown(unknown), solution) }

  if not @substitution.solutions.has(unknown) { return none }
  @apply(Term.unknown(unknown))
}

// Returns every solution, in the order that they were found. None mentions a solved unknown.
pub fn Solver.solutions(self) -> Map<Unknown, Term<C>> fails OutOfSteps | TooDeep {
  claim if succeeds { are_closed(result) }
  claim if succeeds {
    every _, solution in result { is_resolved(solution, result) }
  }

  claim if succeeds { @has_solutions(result) }
  claim every values: Assignment<C> {
    if succeeds and values.is_instance_of(@substitution.solutions) { values.is_instance_of(result) }
  } by {
    prove every unknown, solution in result {
      values.equates(:unknown(unknown), tree(solution))
    } by {
      answers.instance_equates(values, @substitution.solutions, :unknown(unknown), tree(solution))
    }
  }

  claim every number: Size {
    if succeeds and @is_solved(number) { @given[number].is_solved_using(@definitions(), result) }
  } by {
    equation = @given[number]
    equality.filled_terms_convert(@substitution, result, tree(equation.left), tree(equation.right))
  }

  var solutions = Map<Unknown, Term<C>>()
  for at, unknown in @substitution.solved {
    invariant every solved, solution in solutions {
      @substitution.solutions.has(solved) and @reduces(Term.unknown(solved), solution)
    }

    invariant every done in @substitution.solved[..at] { solutions.has(done) }

    solutions[unknown] = @apply(Term.unknown(unknown))
  }

  solutions
}

// Returns what still waits, with the solutions applied, in the order of the equations.
pub fn Solver.waiting(self) -> List<Waiting<C>> fails OutOfSteps | TooDeep {
  claim if succeeds { @is_open_in(result) }
  claim if succeeds { @needs_only(result) }

  // A part asks for nothing that its equation doesn't.
  claim if succeeds {
    every part in result { @accounts_for(part) and @is_up_to_date(part) }
  }

  var waiting = List<Waiting<C>>()
  for _, entry in @agenda.entries {
    invariant every part in waiting { @accounts_for(part) and @is_up_to_date(part) }

    // Without this, the first claim has needed the prover's longer search.
    invariant every part in waiting { not @is_solved(part.origin) }
    invariant every number: Size {
      every later: Context<C> {
        if @may_grow_to(later) and every part in waiting { part.holds_for(number, later) } {
          every id, done in @agenda.entries { _rest.has(id) or done.goal.holds_for(number, later) }
        }
      }
    }

    waiting.push(@waiting_part(entry))
  }

  waiting.sort_by_int(part => part.origin)
  waiting
}

fn Solver.waiting_part(self, entry: Postponed<C>) -> Waiting<C> {
  proved require entry.goal.follows_from(@given, @substitution.context())
  proved require are_unsolved(entry.blockers, @substitution.solutions)
  claim if succeeds { @accounts_for(result) } by { part_follows(self, entry.goal, result) }
  claim if succeeds {
    result.origin == entry.goal.origin and @is_up_to_date(result)
  }

  claim every later: Context<C> {
    if succeeds and @may_grow_to(later) and result.holds_for(result.origin, later) {
      entry.goal.equation.holds_in(later)
    }
  } by {
    (goal, depth) = (entry.goal.equation, entry.goal.depth)
    equality.equates_sides(
      @substitution.context(),
      equality.functions(depth, tree(goal.left)),
      tree(result.left),
      equality.functions(depth, tree(goal.right)),
      tree(result.right),
    )
    equality.equates_inside(later, depth, tree(goal.left), tree(goal.right))
  }

  equation = entry.goal.in_original_scope()
  Waiting {
    origin: entry.goal.origin,
    left: @apply(equation.left),
    right: @apply(equation.right),
    blockers: entry.blockers.keys(),
  }
}

// Returns a solver that has been given all of the equations, in order.
pub fn solver_for<C: Equal + Owned>(
  equations: [Equation<C>],
  max_steps: Size,
  definitions: Definitions<C>,
) -> Solver<C> {
  claim if succeeds {
    identical(result.given, equations) and identical(result.definitions(), definitions)
  }

  claim if fails NoSolution(conflict) {
    conflict.origin < equations.size and (not definitions.is_empty() or conflict.has_no_answer())
  }

  claim every values: Assignment<C> {
    if definitions.is_empty() and all_allow(equations, values) {
      fails OutOfSteps or fails TooDeep or (succeeds and result.keeps_answer(equations, values))
    }
  }

  var solver = Solver<C>.new(max_steps, definitions)

  // Pruning for an early equation mustn't make up an unknown that a later one already has.
  for at, equation in equations {
    invariant every earlier in equations[..at] { is_reserved(earlier, solver.substitution) }

    var budget = Budget.new(max_steps)
    reserve_unknowns(equation, edit solver.substitution, edit budget)
  }

  for at, equation in equations {
    invariant every values: Assignment<C> {
      if definitions.is_empty() and all_allow(equations, values) {
        solver.keeps_answer(equations, values)
      }
    }

    spec before = solver
    proof answers_reach_next(equations, at, before)
    _ = solver.unify(equation.left, equation.right)
    proof answers_carry_over(equations, at, before, solver)
  }

  solver
}

fn reserve_unknowns<C: Owned>(
  equation: Equation<C>,
  edit substitution: Substitution<C>,
  edit budget: Budget,
) {
  claim if fails { identical(substitution, old substitution) }
  claim if succeeds { is_reserved(equation, substitution) }
  claim substitution.extends(old substitution)
  claim identical(substitution.solutions, old substitution.solutions)
  claim every values: Assignment<C> {
    substitution.is_followed(values) == (old substitution).is_followed(values)
  }

  for unknown in unknowns_in([equation.left, equation.right], edit budget) {
    substitution.reserve(unknown)
  }
}
