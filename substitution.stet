// The solutions that have been found so far, and the definitions that they may mention.

part proofs/substitution

import ./answers { Assignment, Value }
import ./chains { Chains }
import ./definitions { Definitions }
import ./equality { Context, tree }
import ./reduce { Solutions, are_closed, is_resolved, keeps }
import ./terms { Term, Unknown, number_of, numbered_unknown }

pub type Substitution<C: Owned> {
  // A solution may mention unknowns that were solved after it. They're replaced when it's read.
  pub readonly solutions: Solutions<C>,
  // The solved unknowns, oldest first.
  pub readonly solved: List<Unknown>,
  pub readonly definitions: Definitions<C>,
  next_number: Int = 0,
  pub readonly chains: Chains = Chains.new(),
  // The solutions that pruning found, by the number of the unknown that it made up for each.
  prunings: ProofOnly<SpecMap<Int, Pruning<C>>> = proof_only(SpecMap()),
}
  claim every number, pruning in @prunings {
    number < @next_number and pruning.is_before(number + 1)
  }

  claim are_closed(@solutions)
  claim every unknown in @solved { @solutions.has(unknown) }
  claim every unknown, _ in @solutions { @solved.has(unknown) }
  claim every i in 0..@solved.size {
    every j in 0..i { @solved[j] != @solved[i] }
  }

  // A solution mentions neither its own unknown nor an earlier one, so none leads back to itself.
  claim every i, unknown in @solved {
    every j in 0..=i {
      @solutions.get(unknown) is some(solution) and not solution.mentions(@solved[j])
    }
  }

pub fn Substitution.new(definitions: Definitions<C> = Definitions.new()) -> Substitution<C> {
  Substitution { solutions: Map(), solved: [], definitions }
}

pub spec fn Substitution.context(self) -> Context<C> {
  Context { solutions: @solutions, definitions: @definitions }
}

data Pruning<C: Owned> { unknown: Unknown, solution: Term<C> }

spec fn Pruning.is_before(self, limit: Int) -> Bool {
  @unknown.is_before(limit) and every unknown: Unknown {
    if @solution.mentions(unknown) { unknown.is_before(limit) }
  }
}

spec fn Pruning.allows(self, values: Assignment<C>) -> Bool {
  values.equates(:unknown(@unknown), tree(@solution))
}

spec fn Pruning.is_followed(self, number: Int, values: Assignment<C>) -> Bool {
  require Int.min_value() <= number <= Int.max_value()

  @allows(values)
    or every value: Value<C> { not @allows(:set(numbered_unknown(number), value, values)) }
}

// Says that each unknown that pruning made up has a value that suits its pruning, if any value
// does. That leaves every other unknown free, as `extension` shows.
pub spec fn Substitution.is_followed(self, values: Assignment<C>) -> Bool {
  every number, pruning in @prunings { pruning.is_followed(number, values) }
}

// Says that this unknown can't be made up from now on.
pub fn Substitution.has_seen(self, unknown: Unknown) -> Bool {
  number = number_of(unknown) else return true
  number < @next_number
}

pub spec fn Substitution.sees_alike(self, values: Assignment<C>, other: Assignment<C>) -> Bool {
  every unknown: Unknown {
    if @has_seen(unknown) { identical(values.value(unknown), other.value(unknown)) }
  }
}

// Says that solutions have only been added since `earlier`.
pub spec fn Substitution.extends(self, earlier: Substitution<C>) -> Bool {
  earlier.solved.is_prefix_of(@solved)
    and keeps(@solutions, earlier.solutions)
    and identical(@definitions, earlier.definitions)
    and earlier.next_number <= @next_number
    and every number: Int {
      if number < earlier.next_number {
        identical(@prunings.get(number), earlier.prunings.get(number))
      }
    }
}

// Says that the solutions that were added since `earlier` haven't ruled these values out.
pub spec fn Substitution.spares(self, earlier: Substitution<C>, values: Assignment<C>) -> Bool {
  if @is_followed(values) and values.is_instance_of(earlier.solutions) {
    values.is_instance_of(@solutions)
  }
}

// Says that the two have the same solutions, found in the same order, and the same fresh unknowns.
pub spec fn Substitution.matches(self, other: Substitution<C>) -> Bool {
  @extends(other) and other.extends(self)
}

pub spec fn Substitution.is_same_but_for_definitions(self, other: Substitution<C>) -> Bool {
  identical(self, Substitution { ..other, definitions: @definitions })
}

// Returns the unknown that's the next to be made up.
pub fn Substitution.upcoming(self) -> Unknown { numbered_unknown(@next_number) }

// Returns an unknown that hasn't been used yet.
pub fn Substitution.fresh(edit self) -> Unknown {
  unknown = @upcoming()
  @next_number += 1
  unknown
}

// Keeps `fresh` from returning an unknown, which may have come from another solver.
pub fn Substitution.reserve(edit self, unknown: Unknown) {
  if number_of(unknown) is some(number) { @next_number = max(@next_number, number + 1) }
}

// Lets a constant stand for a term, unless the set refuses it.
pub fn Substitution.define<C: Key + Copy + Owned>(
  edit self,
  constant: C,
  term: Term<C>,
  max_steps: Size,
) {
  @definitions.define(constant, term, max_steps)
}

internal fn Substitution.assign(edit self, unknown: Unknown, take solution: Term<C>) {
  proved require solution.scope == 0
  proved require not @solutions.has(unknown)
  proved require is_resolved(solution, @solutions) and not solution.mentions(unknown)
  claim @extends(old self)
  claim @solutions.get(unknown) is some(stored) and identical(stored, old solution)
  claim every values: Assignment<C> {
    if values.equates(:unknown(unknown), tree(old solution)) { @spares(old self, values) }
  }

  @chains.link(unknown, solution, @definitions)
  @solutions[unknown] = solution
  @solved.push(unknown)
}

// Solves an unknown in terms of the upcoming one, which is then used up.
internal fn Substitution.assign_pruned(edit self, unknown: Unknown, take solution: Term<C>) {
  proved require solution.scope == 0 and @has_seen(unknown)
  proved require not @solutions.has(unknown) and not @solutions.has(@upcoming())
  proved require every other: Unknown {
    if solution.mentions(other) { other == @upcoming() }
  }

  claim @extends(old self) and @solved == old @solved + [unknown]
  claim every values: Assignment<C> {
    every value: Value<C> {
      if Assignment.set((old self).upcoming(), value, values)
          .equates(:unknown(unknown), tree(old solution)) {
        @spares(old self, values)
      }
    }
  }

  spec (number, pruning) = (@next_number, Pruning { unknown, solution })
  _ = @fresh()
  @prunings = proof_only(@prunings.with_entry(number, pruning))
  @assign(unknown, solution)
}

pub type Checkpoint { solved_count: Size, next_number: Int }

pub fn Substitution.checkpoint(self) -> Checkpoint {
  Checkpoint { solved_count: @solved.size, next_number: @next_number }
}

// Forgets everything since the checkpoint.
pub fn Substitution.roll_back(edit self, checkpoint: Checkpoint) {
  claim every earlier: Substitution<C> {
    if (old self).extends(earlier) and checkpoint == earlier.checkpoint() { @matches(earlier) }
  }

  while @solved.size > checkpoint.solved_count {
    invariant (old self).extends(self)
    invariant @solved.size >= min(checkpoint.solved_count, old @solved.size)

    unknown = @solved.remove(@solved.size - 1)
    if @solutions.swap_remove(unknown) is some(solution) {
      @chains.unlink(unknown, solution, @definitions)
    }
  }

  @prunings = proof_only(@prunings.filter((number, _) => number < checkpoint.next_number))
  @next_number = checkpoint.next_number
}
