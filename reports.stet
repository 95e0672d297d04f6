// What a solver says of an equation that it hasn't solved.

import ./answers { Assignment }
import ./equality { Context, tree }
import ./simplify { Reason }
import ./terms { Term, Unknown, has_more_nodes }

// Reduction shares an argument among its uses, so a short equation can have a part that would take
// years to print. Nobody reads a message of more than this.
const max_nodes_shown = 10_000

// The equations can't all hold. A pattern can't name a generic type, so catch it by an alias, such
// as `type NoSolution = unify.NoSolution<Text>`.
pub data NoSolution<C: Owned> {
  // The number of the equation that can't hold. It's an earlier one if that was woken and then
  // failed.
  origin: Size,
  reason: Reason,
  // The part of that equation that can't hold, inside any functions that were around it.
  left: Term<C>,
  right: Term<C>,
}

pub spec fn NoSolution.has_no_answer(self) -> Bool {
  every values: Assignment<C> { not values.equates(tree(@left), tree(@right)) }
}

pub NoSolution<C: Owned + Shown> is Shown {
  fn text(self) -> Text {
    why = match @reason {
      :mismatch => "the sides differ"
      :out_of_scope => "a variable would leave its scope"
      :contains_itself => "an unknown would contain itself"
    }

    part = if has_more_nodes([@left, @right], max_nodes_shown) {
      "a part that's too large to show"
    } else {
      "{@left} = {@right}"
    }

    "equation {@origin} has no solution, since {why} in {part}"
  }
}

// A part of an equation that's outside the pattern, in normal form.
pub data Waiting<C: Owned> {
  // The number of the equation that it's a part of.
  origin: Size,
  left: Term<C>,
  right: Term<C>,
  // It's tried again when any of these is filled.
  blockers: List<Unknown>,
}

// Says that the part holds if it's from the equation with this number.
pub spec fn Waiting.holds_for(self, origin: Int, context: Context<C>) -> Bool {
  @origin != origin or context.equates(tree(@left), tree(@right))
}

pub spec fn Waiting.allows(self, values: Assignment<C>) -> Bool {
  values.equates(tree(@left), tree(@right))
}
