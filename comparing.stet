// Compares two terms, and fills nothing. Each comparison sees through more than the one before:
// - `are_identical_as_written` sees through nothing.
// - `are_identical_calls` sees through the solutions in the arguments of one name. It leaves the
//   parts that start with a solved unknown to `are_identical_once_filled`. See same_call.stet.
// - `are_equal_once_unfolded` sees through solutions, reduction and names.

part same_call, proofs/comparing

import ./budget { Budget }
import ./equality { Context, equal, tree, trees }
import ./reduce { Spine, reduce_head }
import ./simplify { Equation, argument_pairs, bodies_of }
import ./substitution { Substitution }
import ./terms { Term, check_depth }
import ./unfolding { have_same_name, is_named, spine_of, unfold_sides }

// This is `==`, except that it can't overflow the stack.
pub fn are_identical_as_written<C: Equal + Owned>(left: Term<C>, right: Term<C>) -> Bool {
  claim if succeeds and result { identical(tree(left), tree(right)) }

  // Each pair has the number of levels above it.
  var unvisited: List<(read Term<C>, read Term<C>, Int)> = [(left, right, 0)]
  while unvisited.pop() is some((one, other, levels)) {
    invariant if every (a, b, _) in unvisited { identical(tree(a), tree(b)) } {
      identical(tree(left), tree(right))
    }

    check_depth(levels)
    match one.shape {
      :constant(_) | :variable(_) | :unknown(_) => if one != other { return false }
      :function(body) => {
        :function(other_body) = other.shape else return false
        unvisited.push((body, other_body, levels + 1))
      }
      :application(function, argument) => {
        :application(other_function, other_argument) = other.shape else return false
        unvisited.push((argument, other_argument, levels + 1))
        unvisited.push((function, other_function, levels + 1))
      }
    }
  }

  true
}

// Says whether the sides are equal already, with nothing more filled.
pub fn are_equal_once_unfolded<C: Equal + Owned>(
  equation: Equation<C>,
  substitution: Substitution<C>,
  edit budget: Budget,
) -> Bool {
  spec context = substitution.context()

  claim if succeeds and result { equation.holds_in(context) }

  var unvisited: List<Equation<C>> = [equation]
  while unvisited.pop() is some(pair) {
    invariant if all_hold(unvisited, context) { equation.holds_in(context) }

    left = reduce_head(pair.left, substitution.solutions, edit budget)
    right = reduce_head(pair.right, substitution.solutions, edit budget)
    proof parts_suffice(context, pair, left, right)
    if left.head.shape is :function(_) or right.head.shape is :function(_) {
      unvisited.push(bodies_of(left, right, edit budget))
    } else if is_named(left, substitution) or is_named(right, substitution) {
      if are_identical_calls(left, right, substitution, edit budget) { continue }
      sides = unfold_sides(left, right, substitution, edit budget)
      proof equality.equates_sides(
        context,
        left.tree(),
        tree(sides.left),
        right.tree(),
        tree(sides.right),
      )
      unvisited.push(sides)
    } else if left.head == right.head and left.arguments.size == right.arguments.size {
      unvisited.append(argument_pairs(left, right))
    } else {
      return false
    }
  }

  true
}
