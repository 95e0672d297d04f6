// What it means to satisfy equations, by any values at all and not just those that a solver found.
// Only claims use this, and it shares no code with the solver.

part proofs/answers

import ./equality {
  Tree, applied, convertible, equal, functions, is_normal, is_within, shifted, substituted, tree,
}
import ./reduce { Solutions }
import ./terms { Term, Unknown }

// What an unknown may stand for. A term that reduces forever doesn't count, or else a fixed point
// would solve `?F = f ?F`.
pub spec data Value<C: Owned> { term: Tree<C> } where is_within(term, 0) and is_normal(term)

// Values for any number of unknowns. Each of the others stands for itself.
pub spec type Assignment<C: Owned> = empty | set(Unknown, Value<C>, Assignment<C>)

pub spec fn Assignment.value(self, unknown: Unknown) -> Tree<C> {
  claim is_within(result, 0), is_normal(result)

  match self {
    :empty => :unknown(unknown)
    :set(other, value, rest) => if other == unknown { value.term } else { rest.value(unknown) }
  }
}

// Puts the values in place of their unknowns, once.
pub spec fn Assignment.fill(self, term: Tree<C>) -> Tree<C> {
  match term {
    :constant(_) | :variable(_) => term
    :unknown(unknown) => @value(unknown)
    :function(body) => :function(@fill(body))
    :application(f, a) => :application(@fill(f), @fill(a))
  }
}

pub spec fn Assignment.equates(self, left: Tree<C>, right: Tree<C>) -> Bool {
  convertible(@fill(left), @fill(right))
}

// Says that each solved unknown's value is what its solution gives, from the other values. So the
// solutions haven't ruled this assignment out.
pub spec fn Assignment.is_instance_of(self, solutions: Solutions<C>) -> Bool {
  every unknown, solution in solutions { @equates(:unknown(unknown), tree(solution)) }
}
