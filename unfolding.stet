// Unfolds defined names, one head at a time.

import ./budget { Budget }
import ./comparing { are_identical_calls }
import ./definitions { Definition, definition_of }
import ./equality { applied, tree, trees }
import ./reduce { Spine, is_resolved, normalize, reduce_head }
import ./simplify { Equation }
import ./substitution { Substitution }
import ./terms { Term }

// Returns the definition of the spine's head, if that's a defined name.
pub fn definition_at<C: Owned>(spine: Spine<C>, substitution: Substitution<C>) -> Definition<C>? {
  :constant(constant) = spine.head.shape else return none
  definition_of(constant, substitution.definitions)
}

pub fn is_named<C: Owned>(spine: Spine<C>, substitution: Substitution<C>) -> Bool {
  definition_at(spine, substitution) is not none
}

// Unfolds the name at the head, if there is one, and reduces until there's a new head.
pub fn unfold<C: Owned>(
  spine: Spine<C>,
  substitution: Substitution<C>,
  edit budget: Budget,
) -> Spine<C> {
  claim if succeeds { substitution.context().equates(spine.tree(), result.tree()) } by {
    equality.reflexivity(substitution.solutions, spine.tree())
    if spine.head.shape is :constant(constant)
        and substitution.definitions.of(constant) is some(definition) {
      (context, arguments) = (substitution.context(), trees(spine.arguments))
      equality.equates_definition(context, constant, arguments)
      equality.equates_through(
        context,
        spine.tree(),
        applied(tree(definition.term), arguments),
        result.tree(),
      )
    }
  }

  definition = definition_at(spine, substitution) else return spine
  call = Spine { head: definition.term, arguments: copy spine.arguments }
  reduce_head(call.term(), substitution.solutions, edit budget)
}

// Returns an equal term in normal form that has no name at its head, or none if that's a function.
pub fn with_head_unfolded<C: Owned>(
  term: Term<C>,
  substitution: Substitution<C>,
  edit budget: Budget,
) -> Term<C>? {
  claim if succeeds and result is some(opened) {
    substitution.context().equates(tree(term), tree(opened))
      and is_resolved(opened, substitution.solutions)
  }

  spine = reduce_head(term, substitution.solutions, edit budget, substitution.definitions)
  if spine.head.shape is :function(_) { return none }
  opened = normalize(spine.term(), substitution.solutions, edit budget)
  proof equality.equates_through(substitution.context(), tree(term), spine.tree(), tree(opened))
  opened
}

pub fn have_same_name<C: Owned>(
  left: Spine<C>,
  right: Spine<C>,
  substitution: Substitution<C>,
) -> Bool {
  definition_at(left, substitution) is some(one)
    and definition_at(right, substitution) is some(other)
    and one.number == other.number
}

// Each name in a long chain may look at the same arguments again, so looking has to cost steps.
pub fn spine_of<C: Owned>(term: Term<C>, edit budget: Budget) -> Spine<C> {
  claim if succeeds { identical(result.tree(), tree(term)) }

  spine = Spine.of(term)
  for _ in 0..=spine.arguments.size { budget.spend() }

  spine
}

// One side or both has a name at its head. This unfolds them until they can be compared.
pub fn unfold_sides<C: Equal + Owned>(
  left: Spine<C>,
  right: Spine<C>,
  substitution: Substitution<C>,
  edit budget: Budget,
) -> Equation<C> {
  spec context = substitution.context()

  claim if succeeds {
    context.equates(left.tree(), tree(result.left))
      and context.equates(right.tree(), tree(result.right))
  }

  proof equality.reflexivity(substitution.solutions, left.tree())
  proof equality.reflexivity(substitution.solutions, right.tree())

  // The arguments can't be equated, since the name may ignore them.
  if have_same_name(left, right, substitution) {
    return Equation {
      left: unfold(left, substitution, edit budget).term(),
      right: unfold(right, substitution, edit budget).term(),
    }
  }

  // A side that turns into an unknown or a function is given the other as it was, with its name.
  var one = left, other = right
  loop {
    invariant context.equates(left.tree(), one.tree())
      and context.equates(right.tree(), other.tree())

    spec (before, other_before) = (one.tree(), other.tree())
    if urgency(one, substitution, edit budget) >= urgency(other, substitution, edit budget) {
      one = unfold(one, substitution, edit budget)
      proof equality.equates_through(context, left.tree(), before, one.tree())
      if not one.is_rigid() { return Equation { left: one.term(), right: right.term() } }
    } else {
      other = unfold(other, substitution, edit budget)

      // The same goes for this side.
      proof equality.equates_through(context, right.tree(), other_before, other.tree())
      if not other.is_rigid() { return Equation { left: left.term(), right: other.term() } }
    }

    if not (is_named(one, substitution) or is_named(other, substitution))
        or are_identical_calls(one, other, substitution, edit budget) {
      return Equation { left: one.term(), right: other.term() }
    }
  }
}

// Of two sides, the one to unfold first is the one that may turn into the other, or into an
// unknown, since the other then needn't be unfolded at all. A name can lead to an earlier name, or
// to one of its arguments.
//
// This can change the answer, as well as the cost. In `id ?X = second a ?Y`, where `second` is
// `\x y. y`, both sides turn into unknowns. The name that was defined later is unfolded first, and
// so it's that side's unknown that gets solved.
fn urgency<C: Owned>(
  spine: Spine<C>,
  substitution: Substitution<C>,
  edit budget: Budget,
) -> (Int, Int) {
  definition = definition_at(spine, substitution) else return (-1, -1)
  var latest: Int = definition.number
  for argument in spine.arguments {
    inner = spine_of(argument, edit budget)
    if inner.is_flexible() { latest = Int.max_value() }
    if definition_at(inner, substitution) is some(passed) {
      latest = max(latest, passed.number + 1)
    }
  }

  (latest, definition.number)
}
