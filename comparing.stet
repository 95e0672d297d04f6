// Compares two terms, and fills nothing.

part same_call, proofs/comparing

import ./budget { Budget }
import ./equality { Context, equal, tree, trees }
import ./reduce { Spine, reduce_head }
import ./simplify { Equation, argument_pairs, bodies_of }
import ./substitution { Substitution }
import ./terms { Term }
import ./unfolding { have_same_name, is_named, spine_of, unfold_sides }

// Says whether the sides are equal already, with nothing more filled.
pub fn are_equal<C: Equal + Owned>(
  equation: Equation<C>,
  substitution: Substitution<C>,
  edit budget: Budget,
) -> Bool {
  spec context = substitution.context()

  claim if succeeds and result { equation.holds_in(context) }

  var unvisited: List<Equation<C>> = [equation]
  while unvisited.pop() is some(pair) {
    invariant if all_hold(unvisited, context) { equation.holds_in(context) }

    left = reduce_head(pair.left, substitution.solutions, edit budget)
    right = reduce_head(pair.right, substitution.solutions, edit budget)
    proof parts_suffice(context, pair, left, right)
    if left.head.shape is :function(_) or right.head.shape is :function(_) {
      unvisited.push(bodies_of(left, right, edit budget))
    } else if is_named(left, substitution) or is_named(right, substitution) {
      if is_same_call(left, right, substitution, edit budget) { continue }
      sides = unfold_sides(left, right, substitution, edit budget)
      proof equality.equates_sides(
        context,
        left.tree(),
        tree(sides.left),
        right.tree(),
        tree(sides.right),
      )
      unvisited.push(sides)
    } else if left.head == right.head and left.arguments.size == right.arguments.size {
      unvisited.append(argument_pairs(left, right))
    } else {
      return false
    }
  }

  true
}
