// The solutions that have been found so far.

import ./chains { Chains }
import ./reduce { Solutions, are_closed, is_resolved, keeps }
import ./terms { Term, Unknown, number_of, numbered_unknown }

pub type Substitution<C: Owned> {
  // A solution may mention unknowns that were solved after it. They're replaced when it's read.
  pub readonly solutions: Solutions<C>,
  // The solved unknowns, oldest first.
  pub readonly solved: List<Unknown>,
  next_number: Int = 0,
  pub readonly chains: Chains = Chains.new(),
}
  claim are_closed(@solutions)
  claim every unknown in @solved { @solutions.has(unknown) }
  claim every unknown, _ in @solutions { @solved.has(unknown) }
  claim every i in 0..@solved.size {
    every j in 0..i { @solved[j] != @solved[i] }
  }

  // A solution mentions neither its own unknown nor an earlier one, so none leads back to itself.
  claim every i, unknown in @solved {
    every j in 0..=i {
      @solutions.get(unknown) is some(solution) and not solution.mentions(@solved[j])
    }
  }

pub fn Substitution.new() -> Substitution<C> { Substitution { solutions: Map(), solved: [] } }

// Says that solutions have only been added since `earlier`.
pub spec fn Substitution.extends(self, earlier: Substitution<C>) -> Bool {
  earlier.solved.is_prefix_of(@solved) and keeps(@solutions, earlier.solutions)
}

// Says that the two have the same solutions, found in the same order, and the same fresh unknowns.
pub spec fn Substitution.matches(self, other: Substitution<C>) -> Bool {
  @extends(other) and other.extends(self) and @next_number == other.next_number
}

// Returns an unknown that hasn't been used yet.
pub fn Substitution.fresh(edit self) -> Unknown {
  @next_number += 1
  numbered_unknown(@next_number - 1)
}

// Keeps `fresh` from returning an unknown, which may have come from another solver.
pub fn Substitution.reserve(edit self, unknown: Unknown) {
  if number_of(unknown) is some(number) { @next_number = max(@next_number, number + 1) }
}

pub fn Substitution.assign(edit self, unknown: Unknown, take solution: Term<C>) {
  proved require solution.scope == 0
  proved require not @solutions.has(unknown)
  proved require is_resolved(solution, @solutions) and not solution.mentions(unknown)
  claim @extends(old self)
  claim @solutions.get(unknown) is some(stored) and identical(stored, old solution)

  @chains.link(unknown, solution)
  @solutions[unknown] = solution
  @solved.push(unknown)
}

pub type Checkpoint { solved_count: Size, next_number: Int }

pub fn Substitution.checkpoint(self) -> Checkpoint {
  Checkpoint { solved_count: @solved.size, next_number: @next_number }
}

// Forgets everything since the checkpoint.
pub fn Substitution.roll_back(edit self, checkpoint: Checkpoint) {
  claim every earlier: Substitution<C> {
    if (old self).extends(earlier) and checkpoint == earlier.checkpoint() { @matches(earlier) }
  }

  while @solved.size > checkpoint.solved_count {
    invariant (old self).extends(self)
    invariant @solved.size >= min(checkpoint.solved_count, old @solved.size)

    unknown = @solved.remove(@solved.size - 1)
    if @solutions.swap_remove(unknown) is some(solution) { @chains.unlink(unknown, solution) }
  }

  @next_number = checkpoint.next_number
}
