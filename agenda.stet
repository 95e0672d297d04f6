// The equations that wait, indexed by the unknowns that they wait for.

import ./equality { Context }
import ./simplify { Equation }
import ./terms { Index, Term, Unknown }

// A part of one of the caller's equations.
pub data Goal<C: Owned> {
  // The number of the equation that it came from.
  origin: Size,
  // How many of that equation's functions are around it.
  depth: Index,
  equation: Equation<C>,
}

// Says that the goal holds if it's a part of the equation with this number.
pub spec fn Goal.holds_for(self, origin: Int, context: Context<C>) -> Bool {
  @origin != origin or @equation.holds_in(context)
}

// Says that the goal asks for nothing that its equation doesn't, given the solutions. With
// definitions, it only says that there is such an equation.
pub spec fn Goal.follows_from(self, given: [Equation<C>], context: Context<C>) -> Bool {
  opaque
  @origin < given.size
    and (not context.definitions.is_empty()
      or @equation.follows_from(given[@origin], context.solutions))
}

// Puts the functions back around both sides, so that their variables mean what the caller's did.
pub fn Goal.in_original_scope(self) -> Equation<C> {
  Equation {
    left: Term.functions(@depth, @equation.left),
    right: Term.functions(@depth, @equation.right),
  }
}

pub data Postponed<C: Owned> { goal: Goal<C>, blockers: Set<Unknown> }

pub type Agenda<C: Owned> {
  pub readonly entries: Map<Int, Postponed<C>>,
  // For each unknown, the entries that it blocks. With this, filling an unknown only costs as much
  // as the entries that it wakes.
  blocked_by: Map<Unknown, Set<Int>>,
  next_id: Int,
}
  claim every id, _ in @entries { id < @next_id }

  claim every id, entry in @entries {
    every unknown in entry.blockers { is_listed(@blocked_by, unknown, id) }
  }

  // Nothing is postponed that reduction could advance.
  claim every _, entry in @entries { entry.goal.equation.is_flexible() }

spec fn is_listed(blocked_by: Map<Unknown, Set<Int>>, unknown: Unknown, id: Int) -> Bool {
  blocked_by.get(unknown) is some(ids) and ids.has(id)
}

pub spec fn Agenda.holds_for(self, origin: Int, context: Context<C>) -> Bool {
  every _, entry in @entries { entry.goal.holds_for(origin, context) }
}

pub spec fn Agenda.follows_from(self, given: [Equation<C>], context: Context<C>) -> Bool {
  every _, entry in @entries { entry.goal.follows_from(given, context) }
}

pub spec fn Agenda.is_outside_pattern(self) -> Bool {
  every _, entry in @entries { entry.goal.equation.is_outside_pattern() }
}

pub spec fn Agenda.has(self, entry: Postponed<C>) -> Bool {
  any _, other in @entries { identical(other, entry) }
}

pub spec fn Agenda.has_goal(self, goal: Goal<C>) -> Bool {
  any _, entry in @entries { identical(entry.goal, goal) }
}

pub fn Agenda.new() -> Agenda<C> { Agenda { entries: Map(), blocked_by: Map(), next_id: 0 } }

internal fn Agenda.add(edit self, take entry: Postponed<C>) {
  proved require entry.goal.equation.is_flexible()
  claim every origin: Size {
    every context: Context<C> {
      if @holds_for(origin, context) {
        (old self).holds_for(origin, context) and (old entry).goal.holds_for(origin, context)
      }
    }
  }

  claim every _, kept in @entries { (old self).has(kept) or identical(kept, old entry) }

  for unknown in entry.blockers {
    invariant every id, other in @entries {
      every blocker in other.blockers { is_listed(@blocked_by, blocker, id) }
    }

    invariant every done in entry.blockers {
      _rest.has(done) or is_listed(@blocked_by, done, @next_id)
    }

    @blocked_by.get_or_insert(unknown, Set()).add(@next_id)
  }

  @entries[@next_id] = entry
  @next_id += 1
}

pub fn Agenda.remove(edit self, id: Int) -> Goal<C>? {
  claim identical(result, (old @entries).get(id)?.goal)
  claim not @entries.has(id)
  claim every other: Int {
    other == id or identical(@entries.get(other), (old @entries).get(other))
  }

  entry = try @entries.swap_remove(id)
  for unknown in entry.blockers {
    edit ids = @blocked_by.get(unknown) else panic("an entry is listed under each of its blockers")
    _ = ids.swap_remove(id)
    if ids.is_empty() { _ = @blocked_by.swap_remove(unknown) }
  }

  entry.goal
}

// Returns the ids of the entries that wait for an unknown.
pub fn Agenda.waiting_for(self, unknown: Unknown) -> List<Int> {
  claim every id, entry in @entries {
    if entry.blockers.has(unknown) { result.has(id) }
  }

  ids = @blocked_by.get(unknown) else return []
  ids.keys()
}
