// Looks inside defined names, no further than each question needs.

import ./definitions { Definition, definition_of }
import ./reduce { Budget, Spine, reduce_head }
import ./simplify { Equation }
import ./substitution { Substitution }
import ./terms { Term }

// Returns the definition of the spine's head, if that's a defined name.
pub fn definition_at<C: Owned>(spine: Spine<C>, substitution: Substitution<C>) -> Definition<C>? {
  :constant(constant) = spine.head.shape else return none
  definition_of(constant, substitution.definitions)
}

pub fn is_named<C: Owned>(spine: Spine<C>, substitution: Substitution<C>) -> Bool {
  definition_at(spine, substitution) is not none
}

// Unfolds the name at the head, if there is one, and reduces until there's a new head.
fn unfold<C: Owned>(
  spine: Spine<C>,
  substitution: Substitution<C>,
  edit budget: Budget,
) -> Spine<C> {
  definition = definition_at(spine, substitution) else return spine
  reduce_head(Spine { ..spine, head: definition.term }.term(), substitution.solutions, edit budget)
}

fn have_same_name<C: Owned>(
  left: Spine<C>,
  right: Spine<C>,
  substitution: Substitution<C>,
) -> Bool {
  definition_at(left, substitution) is some(one)
    and definition_at(right, substitution) is some(other)
    and one.number == other.number
}

// Says whether both sides are one name with identical arguments, once the solutions are put in.
// Nothing else is reduced, since the name may ignore an argument that reduces forever.
pub fn is_same_call<C: Equal + Owned>(
  left: Spine<C>,
  right: Spine<C>,
  substitution: Substitution<C>,
  edit budget: Budget,
) -> Bool {
  if not have_same_name(left, right, substitution) { return false }
  var unvisited: List<Equation<C>> = [Equation { left: left.term(), right: right.term() }]
  while unvisited.pop() is some(pair) {
    one = with_head_filled(pair.left, substitution, edit budget)
    other = with_head_filled(pair.right, substitution, edit budget)
    if one.arguments.size != other.arguments.size { return false }
    if one.head.shape is :function(body) and other.head.shape is :function(other_body) {
      unvisited.push(Equation { left: body, right: other_body })
    } else if one.head != other.head {
      return false
    }

    for at, argument in one.arguments {
      unvisited.push(Equation { left: argument, right: other.arguments[at] })
    }
  }

  true
}

fn with_head_filled<C: Owned>(
  term: Term<C>,
  substitution: Substitution<C>,
  edit budget: Budget,
) -> Spine<C> {
  budget.spend()
  spine = Spine.of(term)
  if spine.is_flexible() { reduce_head(term, substitution.solutions, edit budget) } else { spine }
}

// One side or both has a name at its head. This unfolds them until they can be compared.
pub fn unfold_sides<C: Equal + Owned>(
  left: Spine<C>,
  right: Spine<C>,
  substitution: Substitution<C>,
  edit budget: Budget,
) -> Equation<C> {
  // The arguments can't be equated, since the name may ignore them.
  if have_same_name(left, right, substitution) {
    return Equation {
      left: unfold(left, substitution, edit budget).term(),
      right: unfold(right, substitution, edit budget).term(),
    }
  }

  // A side that turns into an unknown or a function is given the other as it was, with its name.
  var one = left, other = right
  loop {
    if urgency(one, substitution) >= urgency(other, substitution) {
      one = unfold(one, substitution, edit budget)
      if not one.is_rigid() { return Equation { left: one.term(), right: right.term() } }
    } else {
      other = unfold(other, substitution, edit budget)
      if not other.is_rigid() { return Equation { left: left.term(), right: other.term() } }
    }

    if not (is_named(one, substitution) or is_named(other, substitution))
        or is_same_call(one, other, substitution, edit budget) {
      return Equation { left: one.term(), right: other.term() }
    }
  }
}

// Of two sides, the one to unfold first is the one that may turn into the other, or into an
// unknown, since the other then needn't be unfolded at all. A name can lead to an earlier name, or
// to one of its arguments. This only affects the cost.
fn urgency<C: Owned>(spine: Spine<C>, substitution: Substitution<C>) -> (Int, Int) {
  definition = definition_at(spine, substitution) else return (-1, -1)
  var latest: Int = definition.number
  for argument in spine.arguments {
    inner = Spine.of(argument)
    if inner.is_flexible() { latest = Int.max_value() }
    if definition_at(inner, substitution) is some(passed) {
      latest = max(latest, passed.number + 1)
    }
  }

  (latest, definition.number)
}
