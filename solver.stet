// Takes equations one at a time, and retries those that wait as their unknowns get filled.

part proofs/solver

import ./agenda { Agenda, Goal, Postponed }
import ./answers { Assignment }
import ./budget { Budget, OutOfSteps, default_max_steps }
import ./definitions {
  BadDefinition, DefinitionReason, Definitions, check_definition, has_no_names,
}
import ./equality { Context, equal, is_normal, tree }
import ./mentions { Mentions }
import ./reduce { Solutions, are_closed, are_unsolved, is_resolved, keeps, normalize, unknowns_in }
import ./retries { settle }
import ./simplify { Equation, Reason }
import ./substitution { Substitution }
import ./terms { Term, Unknown, has_more_nodes }

// Reduction shares an argument among its uses, so a short equation can have a part that would take
// years to print. Nobody reads a message of more than this.
const max_nodes_shown = 10_000

// The equations can't all hold. A pattern can't name a generic type, so catch it by an alias, such
// as `type NoSolution = unify.NoSolution<Text>`.
pub data NoSolution<C: Owned> {
  // The number of the equation that can't hold. It's an earlier one if that was woken and then
  // failed.
  origin: Size,
  reason: Reason,
  // The part of that equation that can't hold, inside any functions that were around it.
  left: Term<C>,
  right: Term<C>,
}

pub spec fn NoSolution.has_no_answer(self) -> Bool {
  every values: Assignment<C> { not values.equates(tree(@left), tree(@right)) }
}

pub NoSolution<C: Owned + Shown> is Shown {
  fn text(self) -> Text {
    why = match @reason {
      :mismatch => "the sides differ"
      :out_of_scope => "a variable would leave its scope"
      :contains_itself => "an unknown would contain itself"
    }

    part = if has_more_nodes([@left, @right], max_nodes_shown) {
      "a part that's too large to show"
    } else {
      "{@left} = {@right}"
    }

    "equation {@origin} has no solution, since {why} in {part}"
  }
}

// A part of an equation that's outside the pattern, in normal form.
pub data Waiting<C: Owned> {
  // The number of the equation that it's a part of.
  origin: Size,
  left: Term<C>,
  right: Term<C>,
  // It's tried again when any of these is filled.
  blockers: List<Unknown>,
}

// Says that the part holds if it's from the equation with this number. Without definitions, this
// and `holds_in` agree.
pub spec fn Waiting.holds_for(self, origin: Int, solutions: Solutions<C>) -> Bool {
  @origin != origin or equal(solutions, tree(@left), tree(@right))
}

pub spec fn Waiting.holds_in(self, origin: Int, context: Context<C>) -> Bool {
  @origin != origin or context.equates(tree(@left), tree(@right))
}

pub spec fn Waiting.allows(self, values: Assignment<C>) -> Bool {
  values.equates(tree(@left), tree(@right))
}

pub type Solver<C: Owned> {
  substitution: Substitution<C>,
  agenda: Agenda<C>,
  // The constants of equations that filled an unknown or left a part waiting. None can be defined.
  mentions: Mentions<C>,
  pub readonly equation_count: Size,
  // How much work each call may do, counted in visits to the nodes of terms.
  pub max_steps: Size,
  // The equations that have been added.
  pub readonly given: ProofOnly<List<Equation<C>>> = proof_only([]),
}
  claim @given.size == @equation_count

  // No part of an equation is lost. It holds once its waiting parts do, whatever is solved later.
  claim every origin: Size {
    every later: Context<C> {
      if origin < @given.size
          and later.extends(@substitution.context())
          and @agenda.holds_for(origin, later) {
        @given[origin].holds_in(later)
      }
    }
  }

  // Nothing is guessed. The solutions and the waiting parts ask for no more than the equations do.
  claim every values: Assignment<C> {
    if @substitution.definitions.is_empty()
        and all_allow(@given, values)
        and @substitution.is_followed(values) {
      values.is_instance_of(@substitution.solutions)
    }
  }

  claim @agenda.follows_from(@given, @substitution.context())

  // Nothing is postponed that's made only of patterns. With definitions, that's only tested.
  claim if @substitution.definitions.is_empty() { @agenda.is_outside_pattern() }

  // Filling a blocker always wakes what it blocked.
  claim every _, entry in @agenda.entries { are_unsolved(entry.blockers, @substitution.solutions) }

  // Only a constant from an equation is held to be undefinable.
  claim every constant: C {
    if @mentions.has(constant) {
      any equation in @given { equation.mentions_constant(constant) }
    }
  }

  // An unknown that's made up is never one from an equation.
  claim every equation in @given { is_reserved(equation, @substitution) }

pub spec fn Solver.definitions(self) -> Definitions<C> { @substitution.definitions }

pub spec fn Solver.has_no_definitions(self) -> Bool { @definitions().is_empty() }

// Says that an equation that filled an unknown or left a part waiting has mentioned the constant.
pub spec fn Solver.relies_on(self, constant: C) -> Bool { @mentions.has(constant) }

// Returns the first reason, if any, why this solver can't let the constant stand for the term.
pub spec fn Solver.objection(self, constant: C, term: Term<C>) -> DefinitionReason? {
  if @definitions().objection(constant, term) is some(reason) { return reason }
  if @relies_on(constant) { :used_in_equation } else { none }
}

// Says that the values satisfy every equation so far, and suit the unknowns that pruning made up.
// An Assignment knows nothing of definitions, so this is only true of a solver that has none.
pub spec fn Solver.admits(self, values: Assignment<C>) -> Bool {
  @has_no_definitions() and all_allow(@given, values) and @substitution.is_followed(values)
}

// Says that the solver admits these values, once they're extended to the unknowns that it made up
// when it went from `earlier` to having this equation too.
pub spec fn Solver.carries_over(
  self,
  earlier: Solver<C>,
  equation: Equation<C>,
  values: Assignment<C>,
) -> Bool {
  any extended: Assignment<C> {
    @admits(extended) and every unknown: Unknown {
      if earlier.substitution.has_seen(unknown) or equation.mentions(unknown) {
        identical(extended.value(unknown), values.value(unknown))
      }
    }
  }
}

pub spec fn all_allow<C: Owned>(equations: [Equation<C>], values: Assignment<C>) -> Bool {
  every equation in equations { equation.allows(values) }
}

// Says that the two give the same values to all of the unknowns in the equations.
pub spec fn agree_on<C: Owned>(
  equations: [Equation<C>],
  values: Assignment<C>,
  other: Assignment<C>,
) -> Bool {
  every unknown: Unknown {
    if any equation in equations { equation.mentions(unknown) } {
      identical(values.value(unknown), other.value(unknown))
    }
  }
}

spec fn is_reserved<C: Owned>(equation: Equation<C>, substitution: Substitution<C>) -> Bool {
  every unknown: Unknown {
    if equation.mentions(unknown) { substitution.has_seen(unknown) }
  }
}

// Says that `later` has this solver's solutions, and perhaps others.
pub spec fn Solver.may_become(self, later: Solutions<C>) -> Bool {
  keeps(later, @substitution.solutions) and are_closed(later)
}

pub spec fn Solver.may_grow_to(self, later: Context<C>) -> Bool {
  @may_become(later.solutions) and identical(later.definitions, @substitution.definitions)
}

// The solver keeps these definitions, and doesn't see any that are added to the set later.
pub fn Solver.new(
  max_steps: Size = default_max_steps,
  definitions: Definitions<C> = Definitions.new(),
) -> Solver<C> {
  claim result.equation_count == 0 and identical(result.definitions(), definitions)
  claim if definitions.is_empty() {
    every values: Assignment<C> { result.admits(values) }
  }

  Solver {
    substitution: Substitution.new(definitions),
    agenda: Agenda.new(),
    mentions: Mentions.new(),
    equation_count: 0,
    max_steps,
  }
}

// Returns an unknown that differs from every other that this solver has seen.
pub fn Solver.fresh(edit self) -> Unknown {
  claim not (old @substitution).has_seen(result) and @substitution.has_seen(result)
  claim every equation in @given { not equation.mentions(result) }
  claim @substitution.extends(old @substitution) and identical(@given, old @given)
  claim every values: Assignment<C> { @admits(values) == (old self).admits(values) }
  claim every constant: C { @relies_on(constant) == (old self).relies_on(constant) }

  @substitution.fresh()
}

// Adds an equation, solves what it can, and retries whatever that unblocks. Returns the equation's
// number, counting from 0. If it fails, the solver is left as it was.
pub fn Solver.unify<C: Equal + Owned>(edit self, left: Term<C>, right: Term<C>) -> Size
    fails NoSolution<C> | OutOfSteps | TooDeep {
  claim if succeeds { @substitution.extends(old @substitution) }
  claim if fails {
    @substitution.matches(old @substitution)
      and identical(self, Solver { ..old self, substitution: @substitution })
  }

  claim if succeeds {
    result == old @given.size and identical(@given, old @given + [Equation { left, right }])
  }

  claim every number: Size {
    if (old self).is_solved(number) { @is_solved(number) }
  }

  // A constant can only be defined afterward if the equation was solved with nothing filled.
  claim every constant: C {
    if succeeds and not @relies_on(constant) {
      not (old self).relies_on(constant)
        and if left.mentions_constant(constant) or right.mentions_constant(constant) {
          @is_solved(result) and @substitution.solved == old @substitution.solved
        }
    }
  }

  // An answer to all of the equations is never refused. It's still an answer afterward, once the
  // unknowns that this call made up are given values.
  claim every values: Assignment<C> {
    if (old self).admits(values) and values.equates(tree(left), tree(right)) {
      fails OutOfSteps
        or fails TooDeep
        or (succeeds and @carries_over(old self, Equation { left, right }, values))
    }
  }

  // A refusal names this equation or one that was waiting, and a part that nothing can satisfy.
  claim if fails NoSolution(conflict) {
    (not @has_no_definitions() or conflict.has_no_answer())
      and conflict.origin <= old @equation_count
      and not (old self).is_solved(conflict.origin)
  }

  goal = Goal { origin: @equation_count, depth: 0, equation: Equation { left, right } }
  spec given = @given + [goal.equation]
  checkpoint = @substitution.checkpoint()
  solved_before = @substitution.solved.size
  var budget = Budget.new(@max_steps)
  reserve_unknowns(goal.equation, edit @substitution, edit budget)

  spec reserved = @substitution
  proof goal_follows(goal, given, @substitution.context())
  changes = settle(
    goal,
    @agenda,
    edit @substitution,
    edit budget,
    proof_only(given),
  ) catch problem {
    proof if reserved.definitions.is_empty() and problem is not OutOfSteps(_) | TooDeep(_) {
      is_refuted(given, reserved, @substitution)
    }

    @substitution.roll_back(checkpoint)

    // Without this, the proof only just passes, and fails for some types of constant.
    proof retries.still_follows(@given, (old @substitution).context(), @substitution.context())
    fail problem
  }

  proof answers_extend(given, reserved, @substitution)
  proof retries.still_follows(given, reserved.context(), @substitution.context())
  changes.commit(edit @agenda)
  prove @agenda.follows_from(given, @substitution.context())

  // An equation that held already still will, whatever its constants come to stand for.
  if @substitution.solved.size > solved_before or not changes.postponed.entries.is_empty() {
    @mentions.add(goal.equation)
  }

  @given = proof_only(given)
  @equation_count += 1
  goal.origin
}

// Gives this solver one more definition, which isn't reduced. It refuses what a set would, and then
// a constant from an equation that filled an unknown or left a part waiting. If it fails, the
// solver is left as it was.
pub fn Solver.define<C: Key + Copy + Owned>(edit self, constant: C, term: Term<C>)
    fails BadDefinition<C> | OutOfSteps {
  claim if fails { identical(@definitions(), (old self).definitions()) }
  claim if fails BadDefinition(bad) {
    bad.constant == constant and (old self).objection(constant, term) == bad.reason
  }

  claim if fails BadDefinition(bad) { bad.is_true_of(term, @definitions(), @given) }

  claim if succeeds {
    (old self).objection(constant, term) is none
      and @definitions().of(constant) is some(added)
      and identical(added.term, term)
  }

  claim every other: C {
    other == constant or identical(@definitions().of(other), (old self).definitions().of(other))
  }

  // Nothing else changes, so no unknown is filled, no part is woken and no number is taken.
  claim @substitution.is_same_but_for_definitions(old @substitution)
  claim identical(self, Solver { ..old self, substitution: @substitution, mentions: @mentions })
  claim every other: C { @relies_on(other) == (old self).relies_on(other) }

  // `c ?X = c a` gives `?X := a`, which would turn into a guess if c could then ignore its
  // argument.
  if @mentions.search(constant) {
    _ = check_definition(constant, term, @substitution.definitions, @max_steps)
    fail BadDefinition { constant, reason: :used_in_equation }
  }

  @substitution.define(constant, term, @max_steps)
}

fn reserve_unknowns<C: Owned>(
  equation: Equation<C>,
  edit substitution: Substitution<C>,
  edit budget: Budget,
) {
  claim if fails { identical(substitution, old substitution) }
  claim if succeeds { is_reserved(equation, substitution) }
  claim substitution.extends(old substitution)
  claim identical(substitution.solutions, old substitution.solutions)
  claim every values: Assignment<C> {
    substitution.is_followed(values) == (old substitution).is_followed(values)
  }

  for unknown in unknowns_in([equation.left, equation.right], edit budget) {
    substitution.reserve(unknown)
  }
}

// Says whether the equation with this number has been added, and no part of it waits.
pub fn Solver.is_solved(self, number: Size) -> Bool {
  claim if result { @given[number].holds_in(@substitution.context()) }

  number < @equation_count and @agenda.entries.all((_, entry) => entry.goal.origin != number)
}

// Says that `reduced` is equal to the term, and has nothing left to replace or to reduce.
pub spec fn Solver.reduces(self, term: Term<C>, reduced: Term<C>) -> Bool {
  equal(@substitution.solutions, tree(term), tree(reduced))
    and is_resolved(reduced, @substitution.solutions)
    and is_normal(tree(reduced))
}

// Replaces the solved unknowns in a term, and reduces it as far as it goes. Defined names are kept.
pub fn Solver.apply(self, term: Term<C>) -> Term<C> fails OutOfSteps | TooDeep {
  claim if succeeds { result.scope <= term.scope }
  claim if succeeds { @reduces(term, result) }

  var budget = Budget.new(@max_steps)
  normalize(term, @substitution.solutions, edit budget)
}

// Says that `unfolded` is equal to the term, and has nothing left to replace, unfold or reduce.
pub spec fn Solver.unfolds(self, term: Term<C>, unfolded: Term<C>) -> Bool {
  @substitution.context().equates(tree(term), tree(unfolded))
    and is_resolved(unfolded, @substitution.solutions)
    and has_no_names(unfolded, @substitution.definitions)
    and is_normal(tree(unfolded))
}

// Does what `apply` does, and also unfolds every definition. This makes the sides of a solved
// equation identical.
pub fn Solver.apply_unfolded(self, term: Term<C>) -> Term<C> fails OutOfSteps | TooDeep {
  claim if succeeds { result.scope <= term.scope }
  claim if succeeds { @unfolds(term, result) }

  var budget = Budget.new(@max_steps)
  normalize(term, @substitution.solutions, edit budget, @substitution.definitions)
}

// Returns an unknown's solution, in normal form, or none if it has none yet.
pub fn Solver.solution(self, unknown: Unknown) -> Term<C>? fails OutOfSteps | TooDeep {
  claim if succeeds and result is some(solution) { solution.scope == 0 }
  claim if succeeds { (result is not none) == @substitution.solutions.has(unknown) }
  claim if succeeds and result is some(solution) { not solution.mentions(unknown) }
  claim if succeeds and result is some(solution) { @reduces(Term.unknown(unknown), solution) }

  if not @substitution.solutions.has(unknown) { return none }
  @apply(Term.unknown(unknown))
}

// Says that these are all of the solver's solutions and no others, fully reduced.
pub spec fn Solver.has_solutions(self, solutions: Solutions<C>) -> Bool {
  (every unknown: Unknown {
    solutions.has(unknown) == @substitution.solutions.has(unknown)
  }) and every unknown, solution in solutions { @reduces(Term.unknown(unknown), solution) }
}

// Returns every solution, in the order that they were found. None mentions a solved unknown.
pub fn Solver.solutions(self) -> Map<Unknown, Term<C>> fails OutOfSteps | TooDeep {
  claim if succeeds { are_closed(result) }
  claim if succeeds {
    every _, solution in result { is_resolved(solution, result) }
  }

  claim if succeeds { @has_solutions(result) }
  claim every values: Assignment<C> {
    if succeeds and values.is_instance_of(@substitution.solutions) { values.is_instance_of(result) }
  } by {
    prove every unknown, solution in result {
      values.equates(:unknown(unknown), tree(solution))
    } by {
      answers.instance_equates(values, @substitution.solutions, :unknown(unknown), tree(solution))
    }
  }

  claim every number: Size {
    if succeeds and @is_solved(number) { @given[number].is_solved_using(@definitions(), result) }
  } by {
    equation = @given[number]
    equality.filled_terms_convert(@substitution, result, tree(equation.left), tree(equation.right))
  }

  var solutions = Map<Unknown, Term<C>>()
  for at, unknown in @substitution.solved {
    invariant every solved, solution in solutions {
      @substitution.solutions.has(solved) and @reduces(Term.unknown(solved), solution)
    }

    invariant every done in @substitution.solved[..at] { solutions.has(done) }

    solutions[unknown] = @apply(Term.unknown(unknown))
  }

  solutions
}

// Says that an equation has a part among these just when it isn't solved.
pub spec fn Solver.is_open_in(self, parts: [Waiting<C>]) -> Bool {
  every number in 0..@equation_count {
    @is_solved(number) == not parts.any(part => part.origin == number)
  }
}

// Says that an equation holds once its parts among these do, whatever is solved later.
pub spec fn Solver.needs_only(self, parts: [Waiting<C>]) -> Bool {
  every number in 0..@equation_count {
    every later: Context<C> {
      if @may_grow_to(later) and every part in parts { part.holds_in(number, later) } {
        @given[number].holds_in(later)
      }
    }
  }
}

// Returns what still waits, with the solutions applied, in the order of the equations.
pub fn Solver.waiting(self) -> List<Waiting<C>> fails OutOfSteps | TooDeep {
  claim if succeeds { @is_open_in(result) }
  claim if succeeds { @needs_only(result) }

  // A part asks for nothing that its equation doesn't.
  claim if succeeds {
    every part in result { @accounts_for(part) and @is_up_to_date(part) }
  }

  var waiting = List<Waiting<C>>()
  for _, entry in @agenda.entries {
    invariant every part in waiting { @accounts_for(part) and @is_up_to_date(part) }

    // Without this, the first claim has needed the prover's longer search.
    invariant every part in waiting { not @is_solved(part.origin) }
    invariant every number: Size {
      every later: Context<C> {
        if @may_grow_to(later) and every part in waiting { part.holds_in(number, later) } {
          every id, done in @agenda.entries { _rest.has(id) or done.goal.holds_for(number, later) }
        }
      }
    }

    waiting.push(@waiting_part(entry))
  }

  waiting.sort_by_int(part => part.origin)
  waiting
}

// Says that among the instances of the solutions, each answer to the part's equation is one to it.
// With definitions, it only says that there is such an equation.
pub spec fn Solver.accounts_for(self, part: Waiting<C>) -> Bool {
  part.origin < @given.size and every values: Assignment<C> {
    if @has_no_definitions()
        and values.is_instance_of(@substitution.solutions)
        and @given[part.origin].allows(values) {
      part.allows(values)
    }
  }
}

// Says that the part is fully reduced, and neither mentions nor waits for a solved unknown.
pub spec fn Solver.is_up_to_date(self, part: Waiting<C>) -> Bool {
  solutions = @substitution.solutions
  is_normal(tree(part.left))
    and is_normal(tree(part.right))
    and is_resolved(part.left, solutions)
    and is_resolved(part.right, solutions)
    and every unknown in part.blockers { not solutions.has(unknown) }
}

fn Solver.waiting_part(self, entry: Postponed<C>) -> Waiting<C> {
  proved require entry.goal.follows_from(@given, @substitution.context())
  proved require are_unsolved(entry.blockers, @substitution.solutions)
  claim if succeeds { @accounts_for(result) } by { part_follows(self, entry.goal, result) }
  claim if succeeds {
    result.origin == entry.goal.origin and @is_up_to_date(result)
  }

  claim every later: Context<C> {
    if succeeds and @may_grow_to(later) and result.holds_in(result.origin, later) {
      entry.goal.equation.holds_in(later)
    }
  } by {
    (goal, depth) = (entry.goal.equation, entry.goal.depth)
    equality.equates_sides(
      @substitution.context(),
      equality.functions(depth, tree(goal.left)),
      tree(result.left),
      equality.functions(depth, tree(goal.right)),
      tree(result.right),
    )
    equality.equates_inside(later, depth, tree(goal.left), tree(goal.right))
  }

  equation = entry.goal.in_original_scope()
  Waiting {
    origin: entry.goal.origin,
    left: @apply(equation.left),
    right: @apply(equation.right),
    blockers: entry.blockers.keys(),
  }
}

// Says that the solver admits values that agree with these on the unknowns in the equations.
pub spec fn Solver.keeps_answer(self, equations: [Equation<C>], values: Assignment<C>) -> Bool {
  any extended: Assignment<C> { agree_on(equations, values, extended) and @admits(extended) }
}

// Returns a solver that has been given all of the equations, in order.
pub fn solver_for<C: Equal + Owned>(
  equations: [Equation<C>],
  max_steps: Size,
  definitions: Definitions<C>,
) -> Solver<C> {
  claim if succeeds {
    identical(result.given, equations) and identical(result.definitions(), definitions)
  }

  claim if fails NoSolution(conflict) {
    conflict.origin < equations.size and (not definitions.is_empty() or conflict.has_no_answer())
  }

  claim every values: Assignment<C> {
    if definitions.is_empty() and all_allow(equations, values) {
      fails OutOfSteps or fails TooDeep or (succeeds and result.keeps_answer(equations, values))
    }
  }

  var solver = Solver<C>.new(max_steps, definitions)

  // Pruning for an early equation mustn't make up an unknown that a later one already has.
  for at, equation in equations {
    invariant every earlier in equations[..at] { is_reserved(earlier, solver.substitution) }

    var budget = Budget.new(max_steps)
    reserve_unknowns(equation, edit solver.substitution, edit budget)
  }

  for at, equation in equations {
    invariant every values: Assignment<C> {
      if definitions.is_empty() and all_allow(equations, values) {
        solver.keeps_answer(equations, values)
      }
    }

    spec before = solver
    proof answers_reach_next(equations, at, before)
    _ = solver.unify(equation.left, equation.right)
    proof answers_carry_over(equations, at, before, solver)
  }

  solver
}
