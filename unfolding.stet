// Looks inside defined names, no further than each question needs.

part same_call, proofs/unfolding

import ./answers { Assignment }
import ./budget { Budget }
import ./definitions { Definition, Definitions, definition_of }
import ./equality { Context, Tree, applied, equal, functions, head_of, is_normal, tree, trees }
import ./holes { Hole, around, replace_part }
import ./patterns { Pattern, is_pattern }
import ./reduce { Solutions, Spine, are_unsolved, is_resolved, normalize, reduce_head, unknowns_in }
import ./simplify { Equation, argument_pairs, bodies_of }
import ./substitution { Substitution }
import ./terms { Index, Term, Unknown, check_depth }

// How far `hidden_head` looks. An equation can do without its answer, so a costly name mustn't hold
// it up.
const glance_steps = 10_000

// Returns the definition of the spine's head, if that's a defined name.
pub fn definition_at<C: Owned>(spine: Spine<C>, substitution: Substitution<C>) -> Definition<C>? {
  :constant(constant) = spine.head.shape else return none
  definition_of(constant, substitution.definitions)
}

pub fn is_named<C: Owned>(spine: Spine<C>, substitution: Substitution<C>) -> Bool {
  definition_at(spine, substitution) is not none
}

// Unfolds the name at the head, if there is one, and reduces until there's a new head.
fn unfold<C: Owned>(
  spine: Spine<C>,
  substitution: Substitution<C>,
  edit budget: Budget,
) -> Spine<C> {
  claim if succeeds { substitution.context().equates(spine.tree(), result.tree()) } by {
    equality.reflexivity(substitution.solutions, spine.tree())
    if spine.head.shape is :constant(constant)
        and substitution.definitions.of(constant) is some(definition) {
      (context, arguments) = (substitution.context(), trees(spine.arguments))
      equality.equates_definition(context, constant, arguments)
      equality.equates_through(
        context,
        spine.tree(),
        applied(tree(definition.term), arguments),
        result.tree(),
      )
    }
  }

  definition = definition_at(spine, substitution) else return spine
  call = Spine { head: definition.term, arguments: copy spine.arguments }
  reduce_head(call.term(), substitution.solutions, edit budget)
}

// Returns an equal term in normal form that has no name at its head, or none if that's a function.
pub fn with_head_unfolded<C: Owned>(
  term: Term<C>,
  substitution: Substitution<C>,
  edit budget: Budget,
) -> Term<C>? {
  claim if succeeds and result is some(opened) {
    substitution.context().equates(tree(term), tree(opened))
      and is_resolved(opened, substitution.solutions)
  }

  spine = reduce_head(term, substitution.solutions, edit budget, substitution.definitions)
  if spine.head.shape is :function(_) { return none }
  opened = normalize(spine.term(), substitution.solutions, edit budget)
  proof equality.equates_through(substitution.context(), tree(term), spine.tree(), tree(opened))
  opened
}

// Returns the unknown that a term has at its head, inside any functions, once it's unfolded.
// Returns none if there isn't one, or if a glance doesn't show it.
pub fn hidden_head<C: Owned>(
  term: Term<C>,
  definitions: Definitions<C>,
  solutions: Solutions<C> = Map(),
) -> Unknown? {
  var body = term, budget = Budget.new(glance_steps)
  loop {
    spine = reduce_head(body, solutions, edit budget, definitions) catch _ { return none }
    match spine.head.shape {
      :function(inner) => body = inner
      :unknown(unknown) => return unknown
      else => return none
    }
  }
}

fn have_same_name<C: Owned>(
  left: Spine<C>,
  right: Spine<C>,
  substitution: Substitution<C>,
) -> Bool {
  definition_at(left, substitution) is some(one)
    and definition_at(right, substitution) is some(other)
    and one.number == other.number
}

// Each name in a long chain may look at the same arguments again, so looking has to cost steps.
fn spine_of<C: Owned>(term: Term<C>, edit budget: Budget) -> Spine<C> {
  claim if succeeds { identical(result.tree(), tree(term)) }

  spine = Spine.of(term)
  for _ in 0..=spine.arguments.size { budget.spend() }

  spine
}

// Does what `unfold_sides` does, except that if only one side hides an unknown, the other is left
// as it is, since it will be that unknown's solution.
pub fn unfold_keeping_name<C: Equal + Owned>(
  left: Spine<C>,
  right: Spine<C>,
  substitution: Substitution<C>,
  edit budget: Budget,
) -> Equation<C> {
  spec context = substitution.context()

  claim if succeeds {
    context.equates(left.tree(), tree(result.left))
      and context.equates(right.tree(), tree(result.right))
  }

  if have_same_name(left, right, substitution) {
    return unfold_sides(left, right, substitution, edit budget)
  }

  // A glance can cost far more than it takes for the sides to meet, so that's tried first. It only
  // loses a name if it stops at a function, before it has seen the other side's head.
  var trial = budget.at_most(glance_steps)
  met = some(unfold_sides(left, right, substitution, edit trial)) catch _ { none }
  is_settled =
    met is some(sides) and [sides.left, sides.right].all(side => side.shape is not :function(_))
  if not is_settled {
    var hiding = (hides_unknown(left, substitution), hides_unknown(right, substitution))
    if hiding == (true, true) {
      hiding = (is_only_unknown(left, substitution), is_only_unknown(right, substitution))
    }

    match hiding {
      (true, false) => return Equation {
        left: uncovered(left, substitution, edit budget),
        right: right.term(),
      }
      (false, true) => return Equation {
        left: left.term(),
        right: uncovered(right, substitution, edit budget),
      }
      (true, true) | (false, false) => {}
    }
  }

  sides = met else return unfold_sides(left, right, substitution, edit budget)
  budget.pay_for(trial)
  sides
}

fn hides_unknown<C: Owned>(spine: Spine<C>, substitution: Substitution<C>) -> Bool {
  // No definition has an unknown, so a name can only hide one that it's given.
  spine.arguments.any(argument => argument.shape is not :constant(_) | :variable(_))
    and hidden_head(spine.term(), substitution.definitions, substitution.solutions) is not none
}

// Says whether a spine that hides an unknown has no function left around it, as `first ?Y` has.
fn is_only_unknown<C: Owned>(spine: Spine<C>, substitution: Substitution<C>) -> Bool {
  var budget = Budget.new(glance_steps)
  opened = uncovered(spine, substitution, edit budget) catch _ { return false }
  if opened.shape is not :function(_) { return true }

  // Eta may remove the function.
  normal = normalize(
    opened,
    substitution.solutions,
    edit budget,
    substitution.definitions,
  ) catch _ {
    return false
  }

  normal.shape is not :function(_)
}

// Unfolds the spine until it has no name at its head, inside any functions.
fn uncovered<C: Owned>(
  whole: Spine<C>,
  substitution: Substitution<C>,
  edit budget: Budget,
) -> Term<C> {
  spec context = substitution.context()

  claim if succeeds { context.equates(whole.tree(), tree(result)) }

  var body = whole.term(), depth: Size = 0
  proof equality.reflexivity(context.solutions, whole.tree())
  loop {
    // The functions that have been passed go back around the body.
    invariant context.equates(whole.tree(), functions(depth, tree(body)))

    spine = reduce_head(body, substitution.solutions, edit budget, substitution.definitions)
    proof replace_body(context, whole.tree(), depth, tree(body), spine.tree())
    :function(inner) = spine.head.shape else return Term.functions(depth, spine.term())
    proof equality.one_more_function(depth, tree(inner))
    (body, depth) = (inner, depth + 1)
  }
}

// One side or both has a name at its head. This unfolds them until they can be compared.
fn unfold_sides<C: Equal + Owned>(
  left: Spine<C>,
  right: Spine<C>,
  substitution: Substitution<C>,
  edit budget: Budget,
) -> Equation<C> {
  spec context = substitution.context()

  claim if succeeds {
    context.equates(left.tree(), tree(result.left))
      and context.equates(right.tree(), tree(result.right))
  }

  proof equality.reflexivity(substitution.solutions, left.tree())
  proof equality.reflexivity(substitution.solutions, right.tree())

  // The arguments can't be equated, since the name may ignore them.
  if have_same_name(left, right, substitution) {
    return Equation {
      left: unfold(left, substitution, edit budget).term(),
      right: unfold(right, substitution, edit budget).term(),
    }
  }

  // A side that turns into an unknown or a function is given the other as it was, with its name.
  var one = left, other = right
  loop {
    invariant context.equates(left.tree(), one.tree())
      and context.equates(right.tree(), other.tree())

    spec (before, other_before) = (one.tree(), other.tree())
    if urgency(one, substitution, edit budget) >= urgency(other, substitution, edit budget) {
      one = unfold(one, substitution, edit budget)
      proof equality.equates_through(context, left.tree(), before, one.tree())
      if not one.is_rigid() { return Equation { left: one.term(), right: right.term() } }
    } else {
      other = unfold(other, substitution, edit budget)

      // The same goes for this side.
      proof equality.equates_through(context, right.tree(), other_before, other.tree())
      if not other.is_rigid() { return Equation { left: left.term(), right: other.term() } }
    }

    if not (is_named(one, substitution) or is_named(other, substitution))
        or is_same_call(one, other, substitution, edit budget) {
      return Equation { left: one.term(), right: other.term() }
    }
  }
}

// Of two sides, the one to unfold first is the one that may turn into the other, or into an
// unknown, since the other then needn't be unfolded at all. A name can lead to an earlier name, or
// to one of its arguments. This only affects the cost.
fn urgency<C: Owned>(
  spine: Spine<C>,
  substitution: Substitution<C>,
  edit budget: Budget,
) -> (Int, Int) {
  definition = definition_at(spine, substitution) else return (-1, -1)
  var latest: Int = definition.number
  for argument in spine.arguments {
    inner = spine_of(argument, edit budget)
    if inner.is_flexible() { latest = Int.max_value() }
    if definition_at(inner, substitution) is some(passed) {
      latest = max(latest, passed.number + 1)
    }
  }

  (latest, definition.number)
}

// Says whether the sides are equal already, with nothing more filled.
pub fn are_equal<C: Equal + Owned>(
  equation: Equation<C>,
  substitution: Substitution<C>,
  edit budget: Budget,
) -> Bool {
  spec context = substitution.context()

  claim if succeeds and result { equation.holds_in(context) }

  var unvisited: List<Equation<C>> = [equation]
  while unvisited.pop() is some(pair) {
    invariant if all_hold(unvisited, context) { equation.holds_in(context) }

    left = reduce_head(pair.left, substitution.solutions, edit budget)
    right = reduce_head(pair.right, substitution.solutions, edit budget)
    proof parts_suffice(context, pair, left, right)
    if left.head.shape is :function(_) or right.head.shape is :function(_) {
      unvisited.push(bodies_of(left, right, edit budget))
    } else if is_named(left, substitution) or is_named(right, substitution) {
      if is_same_call(left, right, substitution, edit budget) { continue }
      sides = unfold_sides(left, right, substitution, edit budget)
      proof equality.equates_sides(
        context,
        left.tree(),
        tree(sides.left),
        right.tree(),
        tree(sides.right),
      )
      unvisited.push(sides)
    } else if left.head == right.head and left.arguments.size == right.arguments.size {
      unvisited.append(argument_pairs(left, right))
    } else {
      return false
    }
  }

  true
}

// Returns the pattern that a term in normal form is, once its arguments are unfolded.
pub fn as_pattern<C: Equal + Owned>(
  spine: Spine<C>,
  substitution: Substitution<C>,
  edit budget: Budget,
) -> Pattern? {
  spec context = substitution.context()

  claim if succeeds and result is some(pattern) {
    context.equates(spine.tree(), pattern.tree<C>())
      and identical(head_of(spine.tree()), :unknown(pattern.unknown))
      and spine.head.shape is :unknown(unknown)
      and unknown == pattern.unknown
  }

  claim if succeeds and substitution.definitions.is_empty() {
    (if result is some(pattern) { identical(pattern.tree<C>(), spine.tree()) })
      and (spine.head.shape is :application(_, _)
        or (result is not none) == is_pattern(spine.tree()))
  }

  proof equality.reflexivity(substitution.solutions, spine.tree())
  if substitution.definitions.is_empty() or not spine.is_flexible() { return Pattern.of(spine) }
  var arguments = List<Term<C>>()
  for at, argument in spine.arguments {
    invariant arguments.size == at and every i in 0..at {
      context.equates(tree(spine.arguments[i]), tree(arguments[i]))
    }

    arguments.push(try as_variable(argument, substitution, edit budget))
  }

  spec head = tree(spine.head)
  proof equality.reflexivity(substitution.solutions, head)
  proof equality.head_of_spine(head, trees(spine.arguments))
  proof equality.equates_spines(context, head, trees(spine.arguments), head, trees(arguments))
  Pattern.of(Spine { head: spine.head, arguments })
}

// Returns the variable that a term equals. That can only be the one at the head of its body.
fn as_variable<C: Equal + Owned>(
  term: Term<C>,
  substitution: Substitution<C>,
  edit budget: Budget,
) -> Term<C>? {
  claim if succeeds and result is some(variable) {
    substitution.context().equates(tree(term), tree(variable))
  } by {
    equality.reflexivity(substitution.solutions, tree(term))
  }

  if term.shape is :variable(_) { return term }
  var body = term, depth = 0
  while body.scope > depth {
    head = reduce_head(body, substitution.solutions, edit budget, substitution.definitions).head
    match head.shape {
      :function(inner) => (body, depth) = (inner, depth + 1)
      :variable(index) if index >= depth => {
        variable = Term<C>.variable(index - depth)
        is_equal = are_equal(Equation { left: term, right: variable }, substitution, edit budget)
        return if is_equal { variable } else { none }
      }
      else => break
    }
  }

  none
}

// Unfolds the head of a term in normal form, for as long as that's a name with arguments that the
// pattern's solution can't contain. The term is under `depth` functions.
pub fn opened_for<C: Owned>(
  pattern: Pattern,
  term: Term<C>,
  depth: Index,
  substitution: Substitution<C>,
  edit budget: Budget,
) -> Term<C> {
  spec context = substitution.context()

  claim if succeeds { context.equates(tree(term), tree(result)) }
  claim if succeeds and is_normal(tree(term)) { is_normal(tree(result)) }
  claim if succeeds and is_resolved(term, substitution.solutions) {
    is_resolved(result, substitution.solutions)
  }

  claim if succeeds and substitution.definitions.is_empty() { identical(result, term) }

  proof equality.reflexivity(substitution.solutions, tree(term))
  if substitution.definitions.is_empty() { return term }
  var opened = term
  loop {
    invariant context.equates(tree(term), tree(opened))

    spine = Spine.of(opened)
    if not is_named(spine, substitution) or pattern.can_contain(opened, depth, edit budget) {
      return opened
    }

    unfolded = unfold(spine, substitution, edit budget)
    opened = normalize(unfolded.term(), substitution.solutions, edit budget)
    proof equality.equates_through(context, tree(term), spine.tree(), unfolded.tree())
    proof equality.equates_through(context, tree(term), unfolded.tree(), tree(opened))
  }
}

// Returns an equal term that the pattern's solution can contain, by unfolding the names that are
// given something else. Returns none as soon as it finds such a thing really being used.
fn fitted_to<C: Owned>(
  pattern: Pattern,
  term: Term<C>,
  substitution: Substitution<C>,
  edit budget: Budget,
) -> Term<C>? {
  spec context = substitution.context()

  proved require is_resolved(term, substitution.solutions)
  claim if succeeds and result is some(fitted) {
    context.equates(tree(term), tree(fitted)) and is_resolved(fitted, substitution.solutions)
  }

  var holes = List<Hole<C>>(), part = term, depth: Index = 0
  proof equality.reflexivity(substitution.solutions, tree(term))
  loop {
    invariant context.equates(tree(term), around(holes, tree(part)))

    // Unfolding brings in no unknown.
    invariant are_resolved(holes, context.solutions) and is_resolved(part, context.solutions)

    check_depth(holes.size)
    opened = opened_for(pattern, part, depth, substitution, edit budget)
    proof replace_part(context, tree(term), holes, tree(part), tree(opened))
    if opened.shape is :function(body) {
      budget.spend()
      holes.push(:body)
      (part, depth) = (body, depth + 1)
      continue
    }

    var spine = Spine.of(opened)
    proof patterns.excluded_in_spine(pattern, opened, spine.head, spine.arguments, depth)
    if is_named(spine, substitution) {
      spine = Spine { head: opened, arguments: [] }
    } else if not pattern.can_contain(spine.head, depth, edit budget) {
      return none
    }

    // The head is finished. So is each term that it completes, until one has an argument left.
    while spine.arguments.is_empty() {
      invariant context.equates(tree(term), around(holes, spine.tree()))
      invariant are_resolved(holes, context.solutions) and is_all_resolved(spine, context.solutions)

      match take (holes.pop() else return take spine.head) {
        :body => (spine.head, depth) = (Term.function(spine.head), depth - 1)
        :argument(outer) => spine = outer.given(take spine.head)
      }
    }

    part = spine.next_argument()
    holes.push(:argument(spine))
  }
}

// Returns the one solution that makes the pattern equal to a term in normal form, with as many of
// its names as it can have.
internal fn solution_for<C: Owned>(
  pattern: Pattern,
  term: Term<C>,
  substitution: Substitution<C>,
  edit budget: Budget,
) -> Term<C>? {
  spec context = substitution.context()

  proved require is_resolved(term, substitution.solutions)
  claim if succeeds and result is some(solution) {
    solution.scope == 0
      and is_resolved(solution, substitution.solutions)
      and not solution.mentions(pattern.unknown)
      and context.equates(applied(tree(solution), pattern.arguments<C>()), tree(term))
  }

  claim if succeeds and substitution.definitions.is_empty() and result is none {
    pattern.excludes(term, 0)
  }

  claim every values: Assignment<C> {
    if succeeds
        and substitution.definitions.is_empty()
        and result is some(solution)
        and values.equates(pattern.tree<C>(), tree(term)) {
      values.equates(:unknown(pattern.unknown), tree(solution))
    }
  }

  if substitution.definitions.is_empty() { return pattern.solution(term, edit budget) }
  fitted = try fitted_to(pattern, term, substitution, edit budget)
  solution = try pattern.solution(fitted, edit budget)
  proof {
    equality.equates_flipped(context, tree(term), tree(fitted))
    equality.equates_through(
      context,
      applied(tree(solution), pattern.arguments<C>()),
      tree(fitted),
      tree(term),
    )
  }

  solution
}

// Returns the unknowns that terms in normal form still mention once they're unfolded, from left to
// right.
pub fn unknowns_used<C: Owned>(
  terms: [Term<C>],
  substitution: Substitution<C>,
  edit budget: Budget,
) -> Set<Unknown> {
  claim if succeeds and every term in terms { is_resolved(term, substitution.solutions) } {
    are_unsolved(result, substitution.solutions)
  }

  if substitution.definitions.is_empty() { return unknowns_in(terms, edit budget) }
  var used = Set<Unknown>(), unvisited = terms.reversed()
  while unvisited.pop() is some(term) {
    invariant are_unsolved(used, substitution.solutions)

    spine = reduce_head(term, substitution.solutions, edit budget)
    if is_named(spine, substitution) {
      if used.has_all(unknowns_in(spine.arguments, edit budget)) { continue }
      unvisited.push(unfold(spine, substitution, edit budget).term())
      continue
    }

    if spine.head.shape is :unknown(unknown) { used.add(unknown) }
    if spine.head.shape is :function(body) { unvisited.push(body) }
    unvisited.extend(spine.arguments)
  }

  used
}
