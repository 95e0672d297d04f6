// Works on one equation, and retries the waiting parts whose unknowns that fills.

part proofs/retries

import ./agenda { Agenda, Goal, Postponed }
import ./answers { Assignment }
import ./budget { Budget, OutOfSteps }
import ./equality { Context, tree }
import ./reduce { are_unsolved }
import ./reports { NoSolution }
import ./simplify { Equation, Outcome, Reason, simplify }
import ./solver { all_allow }
import ./substitution { Substitution }
import ./terms { Index, Unknown }

// What a call will do to the agenda. It's kept apart until the call is known to succeed.
pub data Changes<C: Owned> { woken: Set<Int>, postponed: Agenda<C> }

// Says that an equation's parts hold, among those that will wait once the changes are made.
spec fn Changes.holds_for(self, agenda: Agenda<C>, origin: Int, context: Context<C>) -> Bool {
  @postponed.holds_for(origin, context) and every id, entry in agenda.entries {
    @woken.has(id) or entry.goal.holds_for(origin, context)
  }
}

// Says that once the changes are made, nothing will wait for any of these unknowns.
spec fn Changes.has_woken(self, agenda: Agenda<C>, unknowns: [Unknown]) -> Bool {
  every unknown in unknowns {
    (every _, entry in @postponed.entries { not entry.blockers.has(unknown) })
      and every id, entry in agenda.entries { @woken.has(id) or not entry.blockers.has(unknown) }
  }
}

spec fn all_hold_for<C: Owned>(goals: [Goal<C>], origin: Int, context: Context<C>) -> Bool {
  every goal in goals { goal.holds_for(origin, context) }
}

pub fn Changes.commit(self, edit agenda: Agenda<C>) {
  claim every origin: Size {
    every later: Context<C> {
      if agenda.holds_for(origin, later) { @holds_for(old agenda, origin, later) }
    }
  }

  claim every _, entry in agenda.entries {
    @postponed.has(entry)
      or any id, kept in (old agenda).entries { not @woken.has(id) and identical(kept, entry) }
  }

  for id in @woken {
    invariant every other: Int {
      @woken.has(other) or identical(agenda.entries.get(other), (old agenda).entries.get(other))
    }

    _ = agenda.remove(id)
  }

  spec kept = agenda
  for _, entry in @postponed.entries {
    invariant every origin: Size {
      every later: Context<C> {
        if agenda.holds_for(origin, later) {
          kept.holds_for(origin, later) and every id, added in @postponed.entries {
            _rest.has(id) or added.goal.holds_for(origin, later)
          }
        }
      }
    }

    agenda.add(entry)
  }
}

spec fn is_open<C: Owned>(origin: Int, first: Goal<C>, agenda: Agenda<C>) -> Bool {
  origin == first.origin or any _, entry in agenda.entries { entry.goal.origin == origin }
}

// Works on a goal, and on all that it wakes, until everything is either solved or stuck.
internal fn settle<C: Equal + Owned>(
  first: Goal<C>,
  agenda: Agenda<C>,
  edit substitution: Substitution<C>,
  edit budget: Budget,
  _given: ProofOnly<List<Equation<C>>>,
) -> Changes<C> {
  proved require first.follows_from(_given, substitution.context())
  proved require agenda.follows_from(_given, substitution.context())
  proved require every _, entry in agenda.entries {
    are_unsolved(entry.blockers, substitution.solutions)
  }

  claim substitution.extends(old substitution)
  claim if succeeds { result.has_woken(agenda, substitution.solved) }
  claim if succeeds {
    result.postponed.follows_from(_given, substitution.context())
  }

  claim if succeeds {
    every _, entry in result.postponed.entries { is_open(entry.goal.origin, first, agenda) }
  }

  claim if succeeds and substitution.definitions.is_empty() {
    result.postponed.is_outside_pattern()
  }

  claim if succeeds and substitution.definitions.is_empty() {
    spares_answers(_given, old substitution, substitution)
  }

  claim if fails NoSolution(conflict) {
    (not substitution.definitions.is_empty() or conflict.has_no_answer())
      and is_open(conflict.origin, first, agenda)
  }

  claim succeeds
    or fails OutOfSteps
    or fails TooDeep
    or not substitution.definitions.is_empty()
    or refutes(_given, old substitution, substitution)
  claim every origin: Size {
    every later: Context<C> {
      if succeeds
          and later.extends(substitution.context())
          and result.holds_for(agenda, origin, later) {
        first.holds_for(origin, later) and agenda.holds_for(origin, later)
      }
    }
  }

  var changes = Changes { woken: Set(), postponed: Agenda<C>.new() }
  var goals: List<Goal<C>> = [first]

  // The unknowns from this position on haven't yet woken the goals that wait for them.
  var announced = substitution.solved.size
  loop {
    invariant substitution.extends(old substitution)
    invariant every goal in goals { goal.follows_from(_given, substitution.context()) }
    invariant agenda.follows_from(_given, substitution.context())
    invariant changes.postponed.follows_from(_given, substitution.context())
    invariant every goal in goals { is_open(goal.origin, first, agenda) }
    invariant every _, entry in changes.postponed.entries {
      is_open(entry.goal.origin, first, agenda)
    }

    invariant announced <= substitution.solved.size
      and changes.has_woken(agenda, substitution.solved[..announced])
    invariant if substitution.definitions.is_empty() { changes.postponed.is_outside_pattern() }
    invariant if substitution.definitions.is_empty() {
      spares_answers(_given, old substitution, substitution)
    }

    invariant every origin: Size {
      every later: Context<C> {
        if later.extends(substitution.context())
            and all_hold_for(goals, origin, later)
            and changes.holds_for(agenda, origin, later) {
          first.holds_for(origin, later) and agenda.holds_for(origin, later)
        }
      }
    }

    if goals.pop() is some(goal) {
      spec before = substitution
      is_anything_waiting =
        not agenda.entries.is_empty() or not changes.postponed.entries.is_empty()
      outcome = simplify(goal.equation, edit substitution, edit budget, is_anything_waiting)
      proof after_simplifying(_given, goal, outcome, old substitution, before, substitution)
      proof still_follows(_given, before.context(), substitution.context())
      prove changes.postponed.follows_from(_given, substitution.context())
      match outcome {
        :parts(parts) => push_parts(goal, parts, edit goals)
        :bodies(equation) => goals.push(Goal { ..goal, depth: goal.depth + 1, equation })
        :stuck(equation, blockers) =>
          changes.postponed.add(Postponed { goal: Goal { ..goal, equation }, blockers })
        :impossible(reason, equation) => fail no_solution(Goal { ..goal, equation }, reason)
      }
    } else {
      unknown = substitution.solved.get(announced) else return changes
      changes.wake(unknown, agenda, edit goals)
      announced += 1
    }
  }
}

fn push_parts<C: Owned>(whole: Goal<C>, parts: [Equation<C>], edit goals: List<Goal<C>>) {
  claim every origin: Size {
    every later: Context<C> {
      if all_hold_for(goals, origin, later) {
        all_hold_for(old goals, origin, later)
          and (whole.origin != origin or every part in parts { part.holds_in(later) })
      }
    }
  }

  claim every goal in goals {
    (any other in old goals { identical(goal, other) })
      or any equation in parts { identical(goal, Goal { ..whole, equation }) }
  }

  goals.append(parts.map(equation => Goal { ..whole, equation }))
}

// Moves what waits for an unknown to `goals`, whether this call postponed it or an earlier one did.
fn Changes.wake(edit self, unknown: Unknown, agenda: Agenda<C>, edit goals: List<Goal<C>>) {
  claim every origin: Size {
    every later: Context<C> {
      if all_hold_for(goals, origin, later) and @holds_for(agenda, origin, later) {
        all_hold_for(old goals, origin, later) and (old self).holds_for(agenda, origin, later)
      }
    }
  }

  claim every goal in goals {
    (any other in old goals { identical(goal, other) })
      or (old @postponed).has_goal(goal)
      or agenda.has_goal(goal)
  }

  claim every _, entry in @postponed.entries {
    (old @postponed).has(entry) and not entry.blockers.has(unknown)
  }

  claim every id, entry in agenda.entries {
    if (old @woken).has(id) or entry.blockers.has(unknown) { @woken.has(id) }
  }

  ids = @postponed.waiting_for(unknown)
  for at, id in ids {
    invariant every other, entry in @postponed.entries {
      identical((old @postponed).entries.get(other), some(entry)) and not ids[..at].has(other)
    }

    if @postponed.remove(id) is some(goal) { goals.push(goal) }
  }

  earlier_ids = agenda.waiting_for(unknown)
  for at, id in earlier_ids {
    invariant every done in earlier_ids[..at] { @woken.has(done) }
    invariant every done in old @woken { @woken.has(done) }

    if @woken.has(id) { continue }
    entry = agenda.entries.get(id) else panic("an agenda only lists its own entries")
    goals.push(entry.goal)
    @woken.add(id)
  }
}

fn no_solution<C: Owned>(goal: Goal<C>, reason: Reason) -> NoSolution<C> {
  claim result.origin == goal.origin
  claim every values: Assignment<C> {
    if goal.equation.has_no_answer() { not values.equates(tree(result.left), tree(result.right)) }
  } by {
    answers.equates_bodies(values, goal.depth, tree(goal.equation.left), tree(goal.equation.right))
  }

  equation = goal.in_original_scope()
  NoSolution { origin: goal.origin, reason, left: equation.left, right: equation.right }
}
