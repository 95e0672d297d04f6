// Finds patterns through the names that disguise them, and fits a term to a pattern's solution.

import ./answers { Assignment }
import ./budget { Budget }
import ./comparing { are_equal_once_unfolded }
import ./equality { applied, head_of, is_normal, tree, trees }
import ./holes { Hole, are_resolved, around, close_holes, replace_part }
import ./patterns { Pattern, is_pattern }
import ./reduce { Spine, is_resolved, normalize, reduce_head }
import ./simplify { Equation }
import ./substitution { Substitution }
import ./terms { Index, Term, check_depth }
import ./unfolding { is_named, unfold }

// Returns the pattern that a term in normal form is, once its arguments are unfolded.
pub fn as_pattern<C: Equal + Owned>(
  spine: Spine<C>,
  substitution: Substitution<C>,
  edit budget: Budget,
) -> Pattern? {
  spec context = substitution.context()

  claim if succeeds and result is some(pattern) {
    context.equates(spine.tree(), pattern.tree<C>())
      and identical(head_of(spine.tree()), :unknown(pattern.unknown))
      and spine.head.shape is :unknown(unknown)
      and unknown == pattern.unknown
  }

  claim if succeeds and substitution.definitions.is_empty() {
    (if result is some(pattern) { identical(pattern.tree<C>(), spine.tree()) })
      and (spine.head.shape is :application(_, _)
        or (result is not none) == is_pattern(spine.tree()))
  }

  proof equality.reflexivity(substitution.solutions, spine.tree())
  if substitution.definitions.is_empty() or not spine.is_flexible() { return Pattern.of(spine) }
  var arguments = List<Term<C>>()
  for at, argument in spine.arguments {
    invariant arguments.size == at and every i in 0..at {
      context.equates(tree(spine.arguments[i]), tree(arguments[i]))
    }

    arguments.push(try as_variable(argument, substitution, edit budget))
  }

  spec head = tree(spine.head)
  proof equality.reflexivity(substitution.solutions, head)
  proof equality.head_of_spine(head, trees(spine.arguments))
  proof equality.equates_spines(context, head, trees(spine.arguments), head, trees(arguments))
  Pattern.of(Spine { head: spine.head, arguments })
}

// Returns the variable that a term equals. That can only be the one at the head of its body.
fn as_variable<C: Equal + Owned>(
  term: Term<C>,
  substitution: Substitution<C>,
  edit budget: Budget,
) -> Term<C>? {
  claim if succeeds and result is some(variable) {
    substitution.context().equates(tree(term), tree(variable))
  } by {
    equality.reflexivity(substitution.solutions, tree(term))
  }

  if term.shape is :variable(_) { return term }
  var body = term, depth = 0
  while body.scope > depth {
    head = reduce_head(body, substitution.solutions, edit budget, substitution.definitions).head
    match head.shape {
      :function(inner) => (body, depth) = (inner, depth + 1)
      :variable(index) if index >= depth => {
        variable = Term<C>.variable(index - depth)
        is_equal = are_equal_once_unfolded(
          Equation { left: term, right: variable },
          substitution,
          edit budget,
        )
        return if is_equal { variable } else { none }
      }
      else => break
    }
  }

  none
}

// Unfolds the head of a term in normal form, for as long as that's a name with arguments that the
// pattern's solution can't contain. The term is under `depth` functions.
pub fn opened_for<C: Owned>(
  pattern: Pattern,
  term: Term<C>,
  depth: Index,
  substitution: Substitution<C>,
  edit budget: Budget,
) -> Term<C> {
  spec context = substitution.context()

  claim if succeeds { context.equates(tree(term), tree(result)) }
  claim if succeeds and is_normal(tree(term)) { is_normal(tree(result)) }
  claim if succeeds and is_resolved(term, substitution.solutions) {
    is_resolved(result, substitution.solutions)
  }

  claim if succeeds and substitution.definitions.is_empty() { identical(result, term) }

  proof equality.reflexivity(substitution.solutions, tree(term))
  if substitution.definitions.is_empty() { return term }
  var opened = term
  loop {
    invariant context.equates(tree(term), tree(opened))

    spine = Spine.of(opened)
    if not is_named(spine, substitution) or pattern.can_contain(opened, depth, edit budget) {
      return opened
    }

    unfolded = unfold(spine, substitution, edit budget)
    opened = normalize(unfolded.term(), substitution.solutions, edit budget)
    proof equality.equates_through(context, tree(term), spine.tree(), unfolded.tree())
    proof equality.equates_through(context, tree(term), unfolded.tree(), tree(opened))
  }
}

// Returns an equal term that the pattern's solution can contain, by unfolding the names that are
// given something else. Returns none as soon as it finds such a thing really being used.
fn fitted_to<C: Owned>(
  pattern: Pattern,
  term: Term<C>,
  substitution: Substitution<C>,
  edit budget: Budget,
) -> Term<C>? {
  spec context = substitution.context()

  proved require is_resolved(term, substitution.solutions)
  claim if succeeds and result is some(fitted) {
    context.equates(tree(term), tree(fitted)) and is_resolved(fitted, substitution.solutions)
  }

  var holes = List<Hole<C>>(), part = term, depth: Index = 0
  proof equality.reflexivity(substitution.solutions, tree(term))
  loop {
    invariant context.equates(tree(term), around(holes, tree(part)))

    // Unfolding brings in no unknown.
    invariant are_resolved(holes, context.solutions) and is_resolved(part, context.solutions)

    check_depth(holes.size)
    opened = opened_for(pattern, part, depth, substitution, edit budget)
    proof replace_part(context, tree(term), holes, tree(part), tree(opened))
    if opened.shape is :function(body) {
      budget.spend()
      holes.push(:body)
      (part, depth) = (body, depth + 1)
      continue
    }

    var spine = Spine.of(opened)
    proof patterns.excluded_in_spine(pattern, opened, spine.head, spine.arguments, depth)
    if is_named(spine, substitution) {
      spine = Spine { head: opened, arguments: [] }
    } else if not pattern.can_contain(spine.head, depth, edit budget) {
      return none
    }

    var (next, closed) = close_holes(edit holes, spine, :kept, edit budget)
    if next.arguments.is_empty() { return take next.head }
    (part, depth) = (next.next_argument(), depth - closed)
    holes.push(:argument(next))
  }
}

// Returns the one solution that makes the pattern equal to a term in normal form, with as many of
// its names as it can have.
internal fn solution_for<C: Owned>(
  pattern: Pattern,
  term: Term<C>,
  substitution: Substitution<C>,
  edit budget: Budget,
) -> Term<C>? {
  spec context = substitution.context()

  proved require is_resolved(term, substitution.solutions)
  claim if succeeds and result is some(solution) {
    solution.scope == 0
      and is_resolved(solution, substitution.solutions)
      and not solution.mentions(pattern.unknown)
      and context.equates(applied(tree(solution), pattern.arguments<C>()), tree(term))
  }

  claim if succeeds and substitution.definitions.is_empty() and result is none {
    pattern.excludes(term, 0)
  }

  claim every values: Assignment<C> {
    if succeeds
        and substitution.definitions.is_empty()
        and result is some(solution)
        and values.equates(pattern.tree<C>(), tree(term)) {
      values.equates(:unknown(pattern.unknown), tree(solution))
    }
  }

  if substitution.definitions.is_empty() { return pattern.solution(term, edit budget) }
  fitted = try fitted_to(pattern, term, substitution, edit budget)
  solution = try pattern.solution(fitted, edit budget)
  proof {
    equality.equates_flipped(context, tree(term), tree(fitted))
    equality.equates_through(
      context,
      applied(tree(solution), pattern.arguments<C>()),
      tree(fitted),
      tree(term),
    )
  }

  solution
}
