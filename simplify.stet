// One step of unification, on one equation.

part proofs/simplify

import ./answers { Assignment }
import ./blockers { unknowns_used }
import ./budget { Budget }
import ./chains { Chains }
import ./comparing { are_equal_once_unfolded, are_identical_as_written, are_identical_calls }
import ./definitions { Definitions }
import ./equality { Context, Tree, convertible_by, equal, filled, head_of, is_normal, tree, trees }
import ./fitting { as_pattern, opened_for, solution_for }
import ./hidden { glance, unfold_keeping_name }
import ./patterns { Pattern, has_only_patterns }
import ./pruning { is_in_reach, is_pattern_of, only_candidate, prune, prune_rigid_parts }
import ./reduce { Solutions, Spine, are_unsolved, is_resolved, normalize, reduce_head }
import ./rewrite { shift }
import ./substitution { Substitution }
import ./terms { Term, Unknown }
import ./unfolding { is_named, with_head_unfolded }

pub data Equation<C: Owned> { left: Term<C>, right: Term<C> }

pub spec fn Equation.holds_in(self, context: Context<C>) -> Bool {
  context.equates(tree(@left), tree(@right))
}

// Says that applying the solutions once makes the sides equal by beta, eta and the definitions.
pub spec fn Equation.is_solved_using(
  self,
  definitions: Definitions<C>,
  solutions: Solutions<C>,
) -> Bool {
  convertible_by(definitions, filled(tree(@left), solutions), filled(tree(@right), solutions))
}

pub spec fn Equation.allows(self, values: Assignment<C>) -> Bool {
  values.equates(tree(@left), tree(@right))
}

pub spec fn Equation.has_no_answer(self) -> Bool {
  every values: Assignment<C> { not @allows(values) }
}

pub spec fn Equation.mentions(self, unknown: Unknown) -> Bool {
  @left.mentions(unknown) or @right.mentions(unknown)
}

pub spec fn Equation.mentions_constant(self, constant: C) -> Bool {
  @left.mentions_constant(constant) or @right.mentions_constant(constant)
}

// Says that among the instances of the solutions, each answer to `whole` is an answer to this.
pub spec fn Equation.follows_from(self, whole: Equation<C>, solutions: Solutions<C>) -> Bool {
  opaque
  every values: Assignment<C> {
    if values.is_instance_of(solutions) and whole.allows(values) { @allows(values) }
  }
}

// Says that reducing the sides or taking them apart can't help.
pub spec fn Equation.is_flexible(self) -> Bool {
  opaque
  (left, right) = (tree(@left), tree(@right))
  is_normal(left)
    and is_normal(right)
    and (head_of(left) is :unknown(_) or head_of(right) is :unknown(_))
}

// Says that it's flexible, and that some unknown in it isn't a pattern.
pub spec fn Equation.is_outside_pattern(self) -> Bool {
  opaque
  @is_flexible() and not (has_only_patterns(tree(@left)) and has_only_patterns(tree(@right)))
}

spec fn Equation.is_between(self, one: Tree<C>, other: Tree<C>) -> Bool {
  sides = (tree(@left), tree(@right))
  identical(sides, (one, other)) or identical(sides, (other, one))
}

// Says that one side is equal to `one`, and the other is identical to `other`.
spec fn Equation.has_sides(self, one: Tree<C>, other: Tree<C>, context: Context<C>) -> Bool {
  (left, right) = (tree(@left), tree(@right))
  (context.equates(left, one) and identical(right, other))
    or (context.equates(right, one) and identical(left, other))
}

// Why an equation has no solution.
pub type Reason =
  // The sides have different constants or variables at their heads, or a different number of
  // arguments after them.
  | mismatch
  // A solution would have to mention a variable that its unknown isn't applied to.
  | out_of_scope
  // A solution would have to contain itself.
  | contains_itself

pub type Outcome<C: Owned> =
  // The equation holds if all of these do. It's solved if there are none.
  | parts(List<Equation<C>>)
  // The sides are functions, and this equates their bodies.
  | bodies(Equation<C>)
  // Nothing more follows from it until one of these unknowns is filled.
  | stuck(Equation<C>, Set<Unknown>)
  | impossible(Reason, Equation<C>)

pub spec fn Outcome.holds_in(self, context: Context<C>) -> Bool {
  match self {
    :parts(parts) => every part in parts { part.holds_in(context) }
    :bodies(equation) | :stuck(equation, _) => equation.holds_in(context)
    :impossible(_, _) => false
  }
}

pub spec fn Outcome.allows(self, values: Assignment<C>) -> Bool {
  match self {
    :parts(parts) => every part in parts { part.allows(values) }
    :bodies(equation) | :stuck(equation, _) => equation.allows(values)
    :impossible(_, _) => false
  }
}

// Says that the outcome can stand in for the equation, whatever solutions are added to these.
pub spec fn Outcome.implies(self, equation: Equation<C>, context: Context<C>) -> Bool {
  every later: Context<C> {
    if later.extends(context) and @holds_in(later) { equation.holds_in(later) }
  }
}

// Says that a part is only stuck if it's flexible, and on unknowns that are unsolved. Without
// definitions, it's also outside the pattern.
pub spec fn Outcome.waits_rightly(self, substitution: Substitution<C>) -> Bool {
  if self is :stuck(part, blockers) {
    part.is_flexible()
      and are_unsolved(blockers, substitution.solutions)
      and (not substitution.definitions.is_empty() or part.is_outside_pattern())
  }
}

// Says that nothing was guessed. Each answer to the equation is one to the outcome and to the new
// solutions, and a part that's called impossible has no answer even by itself.
pub spec fn Outcome.keeps_answers(
  self,
  equation: Equation<C>,
  before: Substitution<C>,
  after: Substitution<C>,
) -> Bool {
  (if self is :impossible(_, part) { part.has_no_answer() }) and every values: Assignment<C> {
    if values.is_instance_of(before.solutions) and equation.allows(values) {
      @allows(values) and after.spares(before, values)
    }
  }
}

pub fn simplify<C: Equal + Owned>(
  equation: Equation<C>,
  edit substitution: Substitution<C>,
  edit budget: Budget,
  is_anything_waiting: Bool = false,
) -> Outcome<C> {
  claim substitution.extends(old substitution)
  claim if succeeds { result.implies(equation, substitution.context()) }
  claim if succeeds and substitution.definitions.is_empty() {
    result.keeps_answers(equation, old substitution, substitution)
  }

  claim if succeeds { result.waits_rightly(substitution) }

  left = reduce_head(equation.left, substitution.solutions, edit budget)
  right = reduce_head(equation.right, substitution.solutions, edit budget)
  proof can_replace_sides(
    substitution.context(),
    tree(equation.left),
    left.tree(),
    tree(equation.right),
    right.tree(),
  )
  if left.head.shape is :function(_) or right.head.shape is :function(_) {
    return :bodies(bodies_of(left, right, edit budget))
  }

  if left.is_rigid() and right.is_rigid() {
    if not is_named(left, substitution) and not is_named(right, substitution) {
      return match_arguments(left, right)
    }

    if are_identical_calls(left, right, substitution, edit budget) {
      proof equality.still_equates(substitution.context(), left.tree(), right.tree())
      return :parts([])
    }

    sides = unfold_keeping_name(left, right, substitution, edit budget)
    proof equality.equates_sides(
      substitution.context(),
      left.tree(),
      tree(sides.left),
      right.tree(),
      tree(sides.right),
    )
    return :parts([sides])
  }

  proof equality.head_of_spine(tree(left.head), trees(left.arguments))
  proof equality.head_of_spine(tree(right.head), trees(right.arguments))
  normal = Equation {
    left: normalize(left.term(), substitution.solutions, edit budget),
    right: normalize(right.term(), substitution.solutions, edit budget),
  }

  proof can_replace_sides(
    substitution.context(),
    left.tree(),
    tree(normal.left),
    right.tree(),
    tree(normal.right),
  )

  // Without this, the proof only just passes.
  prove every later: Context<C> {
    if later.extends(substitution.context()) and normal.holds_in(later) { equation.holds_in(later) }
  }

  proof equality.reflexivity(substitution.solutions, tree(normal.left))
  proof equality.reflexivity(substitution.solutions, tree(normal.right))
  if not is_named(left, substitution) and not is_named(right, substitution) {
    return simplify_flexible(normal, normal, edit substitution, edit budget)
  }

  (flexible, named) = if left.is_flexible() {
    (normal.left, normal.right)
  } else {
    (normal.right, normal.left)
  }

  if not needs_head(flexible, named, is_anything_waiting, substitution, edit budget) {
    return simplify_flexible(normal, normal, edit substitution, edit budget)
  }

  opened = with_head_unfolded(named, substitution, edit budget)
    else return :bodies(bodies_of(left, right, edit budget))
  heads = if left.is_flexible() {
    Equation { ..normal, right: opened }
  } else {
    Equation { ..normal, left: opened }
  }

  simplify_flexible(normal, heads, edit substitution, edit budget)
}

// Says whether it matters what a name has at its head, when the other side has an unknown there.
fn needs_head<C: Equal + Owned>(
  flexible: Term<C>,
  named: Term<C>,
  is_anything_waiting: Bool,
  substitution: Substitution<C>,
  edit budget: Budget,
) -> Bool {
  proved require is_resolved(named, substitution.solutions)

  pattern = as_pattern(Spine.of(flexible), substitution, edit budget)
    else return not unknowns_used([named], substitution, edit budget).is_empty()

  // In `id ?Y = ?X`, either unknown can be solved, and solving ?X keeps the name. But the choice
  // sets the order in which waiting parts are retried, and that can change which of them get
  // solved. So while any wait, it's made just as it would be with the name written out.
  if is_anything_waiting and glance(named, substitution.definitions) is not none { return true }

  solution_for(pattern, named, substitution, edit budget) is none
}

pub fn bodies_of<C: Owned>(left: Spine<C>, right: Spine<C>, edit budget: Budget) -> Equation<C> {
  claim every context: Context<C> {
    if succeeds and result.holds_in(context) { context.equates(left.tree(), right.tree()) }
  }

  claim every values: Assignment<C> {
    if succeeds and values.equates(left.tree(), right.tree()) { result.allows(values) }
  }

  bodies = Equation {
    left: body_of(left.term(), edit budget),
    right: body_of(right.term(), edit budget),
  }

  proof bodies_suffice(bodies, left.tree(), right.tree())
  bodies
}

// By eta, a term `f` that isn't written as a function is the same as `\x. f x`.
fn body_of<C: Owned>(term: Term<C>, edit budget: Budget) -> Term<C> {
  claim if succeeds {
    every solutions: Solutions<C> { equal(solutions, :function(tree(result)), tree(term)) }
  } by {
    equality.reflexivity(solutions, tree(term))
    equality.eta(solutions, tree(term))
  }

  if term.shape is :function(body) { return body }
  Term.application(shift(term, 1, edit budget), Term.variable(0))
}

// Both heads are rigid, which means that no solution can change them.
fn match_arguments<C: Equal + Owned>(left: Spine<C>, right: Spine<C>) -> Outcome<C> {
  proved require left.head.shape is :constant(_) | :variable(_)
  proved require right.head.shape is :constant(_) | :variable(_)
  claim every values: Assignment<C> {
    if values.equates(left.tree(), right.tree()) { result.allows(values) }
  } by {
    rigid_sides_match(values, left, right)
  }

  claim if result is :impossible(_, part) { part.has_no_answer() }

  claim every context: Context<C> {
    if result.holds_in(context) { context.equates(left.tree(), right.tree()) }
  } by {
    equality.reflexivity(context.solutions, tree(left.head))
    equality.equates_spines(
      context,
      tree(left.head),
      trees(left.arguments),
      tree(right.head),
      trees(right.arguments),
    )
  }

  if left.head != right.head or left.arguments.size != right.arguments.size {
    return :impossible(:mismatch, Equation { left: left.term(), right: right.term() })
  }

  :parts(argument_pairs(left, right))
}

pub fn argument_pairs<C: Owned>(left: Spine<C>, right: Spine<C>) -> List<Equation<C>> {
  require left.arguments.size == right.arguments.size

  List.filled_by(left.arguments.size, i => Equation {
    left: left.arguments[i],
    right: right.arguments[i],
  })
}

// Both sides are in normal form, and at least one has an unknown at its head. `heads` is the same
// equation, except that a name at the other head is unfolded if that matters. What's solved,
// retried or reported comes from `equation`, which still has the name.
fn simplify_flexible<C: Equal + Owned>(
  equation: Equation<C>,
  heads: Equation<C>,
  edit substitution: Substitution<C>,
  edit budget: Budget,
) -> Outcome<C> {
  proved require is_resolved(equation.left, substitution.solutions)
  proved require is_resolved(equation.right, substitution.solutions)
  proved require head_of(tree(equation.left)) is :unknown(_)
    or head_of(tree(equation.right)) is :unknown(_)
  proved require is_normal(tree(equation.left)) and is_normal(tree(equation.right))
  proved require equation.left.shape is not :function(_)
    and equation.right.shape is not :function(_)
  proved require is_resolved(heads.left, substitution.solutions)
  proved require is_resolved(heads.right, substitution.solutions)
  proved require substitution.context().equates(tree(equation.left), tree(heads.left))
  proved require substitution.context().equates(tree(equation.right), tree(heads.right))
  proved require if substitution.definitions.is_empty() { identical(heads, equation) }
  claim substitution.extends(old substitution)
  claim if succeeds { result.implies(equation, substitution.context()) }
  claim if succeeds and substitution.definitions.is_empty() {
    result.keeps_answers(equation, old substitution, substitution)
  }

  claim if succeeds { result.waits_rightly(substitution) }

  if are_identical_as_written(equation.left, equation.right) {
    prove every later: Context<C> { equation.holds_in(later) } by {
      equality.reflexivity(later.solutions, tree(equation.left))
    }

    return :parts([])
  }

  (left_side, right_side) = (Spine.of(heads.left), Spine.of(heads.right))
  if not substitution.definitions.is_empty()
      and left_side.head == right_side.head
      and are_equal_once_unfolded(equation, substitution, edit budget) {
    proof equality.still_equates(substitution.context(), tree(equation.left), tree(equation.right))
    return :parts([])
  }

  left_pattern = as_pattern(left_side, substitution, edit budget)
  right_pattern = as_pattern(right_side, substitution, edit budget)
  proof if left_pattern is some(left) {
    equality.equates_through(
      substitution.context(),
      tree(equation.left),
      tree(heads.left),
      left.tree<C>(),
    )
  }

  proof if right_pattern is some(right) {
    equality.equates_through(
      substitution.context(),
      tree(equation.right),
      tree(heads.right),
      right.tree<C>(),
    )
  }

  match (left_pattern, right_pattern) {
    (some(left), some(right)) if left.unknown == right.unknown =>
      solve_same_unknown(left, right, equation, edit substitution)
    (some(left), some(right)) if should_solve_right(left, right, substitution.chains) =>
      solve_pattern(right, equation.left, equation, edit substitution, edit budget)
    (some(left), _) => solve_pattern(left, equation.right, equation, edit substitution, edit budget)
    (none, some(right)) =>
      solve_pattern(right, equation.left, equation, edit substitution, edit budget)
    (none, none) => {
      // What happens inside a rigid side can't matter while the other side isn't a pattern.
      flexible = [heads.left, heads.right].filter(side => Spine.of(side).is_flexible())
      :stuck(equation, unknowns_used(flexible, substitution, edit budget))
    }
  }
}

// Either pattern can be solved in terms of the other. This picks one that needs no pruning, and if
// both would do, the one that keeps chains short.
fn should_solve_right(left: Pattern, right: Pattern, chains: Chains) -> Bool {
  if not left.has_variables_of(right) { return true }
  right.has_variables_of(left) and chains.weight(right.unknown) < chains.weight(left.unknown)
}

// In `?F x y z = ?F y x z`, the solution can only use the arguments that the sides agree on.
fn solve_same_unknown<C: Owned>(
  left: Pattern,
  right: Pattern,
  equation: Equation<C>,
  edit substitution: Substitution<C>,
) -> Outcome<C> {
  proved require not substitution.solutions.has(left.unknown) and left.unknown == right.unknown
  proved require if substitution.definitions.is_empty() {
    identical((tree(equation.left), tree(equation.right)), (left.tree<C>(), right.tree<C>()))
  }

  claim substitution.extends(old substitution)
  claim result.implies(equation, substitution.context())
  claim if substitution.definitions.is_empty() {
    result.keeps_answers(equation, old substitution, substitution)
  }

  proof if substitution.definitions.is_empty() { only_agreements_are_used(left, right, equation) }

  // Only a function that takes arguments forever could make up for an extra one.
  if left.variables.size != right.variables.size { return :impossible(:contains_itself, equation) }
  is_kept = List.filled_by(left.variables.size, i => left.variables[i] == right.variables[i])
  prune(left, is_kept, edit substitution)
  :parts([equation])
}

// One side of the equation is `pattern`, and the other is `term`.
fn solve_pattern<C: Equal + Owned>(
  pattern: Pattern,
  term: Term<C>,
  equation: Equation<C>,
  edit substitution: Substitution<C>,
  edit budget: Budget,
) -> Outcome<C> {
  proved require not substitution.solutions.has(pattern.unknown)
  proved require is_resolved(term, substitution.solutions) and is_normal(tree(term))
  proved require term.shape is not :function(_) and equation.is_flexible()
  proved require equation.has_sides(pattern.tree<C>(), tree(term), substitution.context())
  proved require if substitution.definitions.is_empty() {
    equation.is_between(pattern.tree<C>(), tree(term)) and not is_pattern_of(term, pattern.unknown)
  }

  proved require is_resolved(equation.left, substitution.solutions)
  proved require is_resolved(equation.right, substitution.solutions)
  claim substitution.extends(old substitution)
  claim if succeeds { result.implies(equation, substitution.context()) }
  claim if succeeds and substitution.definitions.is_empty() {
    result.keeps_answers(equation, old substitution, substitution)
  }

  claim if succeeds { result.waits_rightly(substitution) }

  proof if substitution.definitions.is_empty() { answers_stay_in_reach(pattern, term, equation) }
  if solution_for(pattern, term, substitution, edit budget) is some(solution) {
    proof solution_suffices(substitution.context(), pattern, term, equation, solution)
    substitution.assign(pattern.unknown, solution)
    return :parts([])
  }

  solved_before = substitution.solved.size
  match prune_rigid_parts(pattern, term, edit substitution, edit budget) {
    some(:out_of_scope) => return :impossible(:out_of_scope, equation)
    some(:recurrence(recurrence)) => {
      other_side = Spine.of(opened_for(pattern, term, 0, substitution, edit budget))
      proof equality.normal_spine(tree(other_side.head), trees(other_side.arguments))
      candidate = only_candidate(pattern, other_side, recurrence, edit budget)
        else return :impossible(:contains_itself, equation)
      substitution.assign(pattern.unknown, candidate)
    }
    none => {}
  }

  if substitution.solved.size > solved_before { return :parts([equation]) }
  prove substitution.solved == old substitution.solved
  :stuck(equation, unknowns_used([equation.left, equation.right], substitution, edit budget))
}
