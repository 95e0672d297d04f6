// What follows when a pattern is equated with a term that its solution can't contain as it stands.

part proofs/pruning

import ./answers { Assignment, Value }
import ./budget { Budget }
import ./definitions { Definitions }
import ./equality {
  Tree, called, functions, has_argument, has_free, is_normal, passed, stays_among, tree, trees,
}
import ./fitting { as_pattern, opened_for }
import ./patterns { Pattern, has_only_patterns, is_pattern }
import ./reduce { Spine, is_resolved }
import ./substitution { Substitution }
import ./terms { Index, Term, Unknown, check_depth }
import ./unfolding { is_named }

// What pruning can't remove.
pub type Obstacle = out_of_scope | recurrence(Recurrence)

// The unknown that's being solved was found again, as `pattern`, under `depth` functions. The
// nearest `wrappers` of those are directly around it.
pub data Recurrence { pattern: Pattern, depth: Index, wrappers: Index }

// The recurrence, with the functions that are directly around it.
spec fn Recurrence.tree<C: Owned>(self) -> Tree<C> { functions(@wrappers, @pattern.tree<C>()) }

// Says that it's an argument inside a term, which is itself under `depth` functions.
pub spec fn Recurrence.is_inside<C: Owned>(self, term: Tree<C>, depth: Int) -> Bool {
  has_argument(term, @tree<C>(), @depth - @wrappers - depth)
}

// Says that it's all of a term that's under `depth` functions, with `wrappers` directly around it.
spec fn Recurrence.is_all_of<C: Owned>(self, term: Term<C>, depth: Int, wrappers: Int) -> Bool {
  @depth - @wrappers == depth - wrappers
    and identical(functions(wrappers, tree(term)), @tree<C>())
    and (term.shape is :function(_) or is_pattern_of(term, @pattern.unknown))
}

pub spec fn is_pattern_of<C: Owned>(term: Term<C>, unknown: Unknown) -> Bool {
  is_pattern(tree(term)) and identical(equality.head_of(tree(term)), :unknown(unknown))
}

// Solves a pattern's unknown with a function that passes some of its arguments on to a fresh
// unknown. `is_kept` starts with the last argument.
internal fn prune<C: Owned>(pattern: Pattern, is_kept: [Bool], edit substitution: Substitution<C>) {
  proved require not substitution.solutions.has(pattern.unknown)
  claim substitution.extends(old substitution)
  claim substitution.solved == old substitution.solved + [pattern.unknown]
  claim every values: Assignment<C> {
    if uses_only_kept(values, pattern, is_kept) { substitution.spares(old substitution, values) }
  }

  fresh = substitution.upcoming()
  if not substitution.has_seen(pattern.unknown) or substitution.solutions.has(fresh) {
    panic("every unknown is reserved before it's solved")
  }

  spec made_up = fresh
  var body = Term<C>.unknown(fresh)
  for index in reverse 0..is_kept.size {
    invariant identical(
      tree(body),
      passed<C>(:unknown(made_up), range_list(index, is_kept.size), is_kept[index..]),
    )

    if is_kept[index] { body = Term.application(body, Term.variable(index)) }
  }

  solution = Term.functions(is_kept.size, body)
  proof fresh_can_stand_in(pattern, is_kept, made_up, solution)
  substitution.assign_pruned(pattern.unknown, solution)
}

// Says that the value of the pattern's unknown uses no argument but those that are kept.
pub spec fn uses_only_kept<C: Owned>(
  values: Assignment<C>,
  pattern: Pattern,
  is_kept: [Bool],
) -> Bool {
  is_kept.size == pattern.variables.size and every i, index in pattern.variables {
    is_kept[i] or not has_free(called(values.value(pattern.unknown), pattern.variables), index)
  }
}

// Says that with these values, a term under `depth` functions only needs variables that `pattern`
// allows. That's so of any term that the values make equal to the pattern.
pub spec fn is_in_reach<C: Owned>(
  values: Assignment<C>,
  pattern: Pattern,
  term: Term<C>,
  depth: Int,
) -> Bool {
  stays_among(values.fill(tree(term)), pattern.variables, depth)
}

// A part of a term. It's under `depth` functions, of which `wrappers` are directly around it, and
// has `levels` functions and spines above it.
data Part<C: Owned> { term: Term<C>, depth: Index = 0, wrappers: Index = 0, levels: Int = 0 }

// Removes the variables that `pattern` doesn't allow from the patterns in `term`, and returns any
// obstacle that can't be removed. It never looks in the arguments of an unknown that isn't a
// pattern, since that unknown's solution may drop them or keep them.
internal fn prune_rigid_parts<C: Equal + Owned>(
  pattern: Pattern,
  term: Term<C>,
  edit substitution: Substitution<C>,
  edit budget: Budget,
) -> Obstacle? {
  spec is_among_patterns = (old substitution).definitions.is_empty()
    and has_only_patterns(tree(term))
    and is_resolved(term, old substitution.solutions)

  proved require is_normal(tree(term))
  claim substitution.solutions.has(pattern.unknown)
    == (old substitution).solutions.has(pattern.unknown)
  claim substitution.extends(old substitution)
  claim every values: Assignment<C> {
    if succeeds and substitution.definitions.is_empty() and is_in_reach(values, pattern, term, 0) {
      result is not some(:out_of_scope) and substitution.spares(old substitution, values)
    }
  }

  claim if succeeds and result is some(:recurrence(found)) {
    found.pattern.unknown == pattern.unknown
      and (not substitution.definitions.is_empty()
        or found.is_inside(tree(term), 0)
        or found.is_all_of(term, 0, 0))
  }

  // Among patterns, whatever the solution can't contain is either pruned or an obstacle.
  claim if succeeds and is_among_patterns and pattern.excludes(term, 0) {
    result is not none or substitution.solved.size > old substitution.solved.size
  }

  spec whole = Part { term }
  var unvisited: List<Part<C>> = [Part { term }]
  while unvisited.pop() is some(part) {
    invariant substitution.extends(old substitution)
    invariant substitution.solutions.has(pattern.unknown)
      == (old substitution).solutions.has(pattern.unknown)
    invariant every other in unvisited {
      other.is_rigid_part_of(whole, pattern, substitution.definitions)
    }

    invariant every values: Assignment<C> {
      if substitution.definitions.is_empty() and is_in_reach(values, pattern, term, 0) {
        substitution.spares(old substitution, values)
      }
    }

    invariant if is_among_patterns and pattern.excludes(term, 0) {
      substitution.solved.size > old substitution.solved.size
        or any other in unvisited { pattern.excludes(other.term, other.depth) }
    }

    check_depth(part.levels)
    var inner = List<Part<C>>()
    obstacle = prune_head(pattern, part, edit inner, edit substitution, edit budget)
    if obstacle is not none { return obstacle }
    unvisited.append(inner)
  }

  none
}

// Does that for just the head of a part, and lists the parts inside it, starting with the last.
fn prune_head<C: Equal + Owned>(
  pattern: Pattern,
  part: Part<C>,
  edit inner: List<Part<C>>,
  edit substitution: Substitution<C>,
  edit budget: Budget,
) -> Obstacle? {
  proved require is_normal(tree(part.term)) and inner.is_empty()
  claim substitution.solutions.has(pattern.unknown)
    == (old substitution).solutions.has(pattern.unknown)
  claim substitution.extends(old substitution)
  claim every other in inner {
    other.is_rigid_part_of(part, pattern, substitution.definitions)
  }

  claim every values: Assignment<C> {
    if succeeds
        and substitution.definitions.is_empty()
        and is_in_reach(values, pattern, part.term, part.depth) {
      result is not some(:out_of_scope) and substitution.spares(old substitution, values)
    }
  }

  claim if succeeds and result is some(:recurrence(found)) {
    found.pattern.unknown == pattern.unknown
      and (not substitution.definitions.is_empty() or part.has(found))
  }

  claim if succeeds
      and substitution.definitions.is_empty()
      and has_only_patterns(tree(part.term))
      and is_resolved(part.term, old substitution.solutions)
      and pattern.excludes(part.term, part.depth) {
    result is not none
      or substitution.solved.size > old substitution.solved.size
      or any other in inner { pattern.excludes(other.term, other.depth) }
  }

  (depth, wrappers, levels) = (part.depth, part.wrappers, part.levels + 1)
  budget.spend()
  opened = opened_for(pattern, part.term, depth, substitution, edit budget)
  spine = Spine.of(opened)

  // A name that's left has nothing in its arguments to remove.
  if is_named(spine, substitution) { return none }
  proof equality.normal_spine(tree(spine.head), trees(spine.arguments))
  proof patterns.excluded_in_spine(pattern, opened, spine.head, spine.arguments, depth)
  proof parts_are_in_reach(pattern, opened, spine, depth)
  match spine.head.shape {
    :function(body) => {
      proof equality.one_more_function(wrappers, tree(body))
      inner.push(Part { term: body, depth: depth + 1, wrappers: wrappers + 1, levels })
    }
    :unknown(_) => {
      found = try as_pattern(spine, substitution, edit budget)
      if found.unknown == pattern.unknown {
        return :recurrence(Recurrence { pattern: found, depth, wrappers })
      }

      is_kept = found.variables.map(index => pattern.allows(index, depth))
      proof if substitution.definitions.is_empty() {
        patterns.has_only_its_variables(found, spine)
        only_allowed_are_used(pattern, part.term, found, depth, is_kept)
      }

      // If this walk has pruned the unknown already, it's left for the next attempt.
      if is_kept.has(false) and not substitution.solutions.has(found.unknown) {
        prune(found, is_kept, edit substitution)
      }
    }
    :variable(index) if not pattern.allows(index, depth) => return :out_of_scope
    :constant(_) | :variable(_) | :application(_, _) => {
      inner = spine.arguments.map(term => Part { term, depth, levels })
      proof if substitution.definitions.is_empty() { arguments_have(part, spine) }
    }
  }

  none
}

// An unknown that recurs usually makes the other side deeper than its own, whatever its solution
// is. But without types, eta can flatten the recurrence to a lone variable. That's how `\x. x`
// solves `?F x y = x (?F y)`, and `\x y. y x` solves `?F x y = y (\z. ?F z x)`.
//
// The other side's head is then one of the pattern's arguments, so the solution puts that argument
// first. The recurrence `\z1 .. zn. ?F ys` has to equal its own argument y in that position, and
// `?F ys = y z1 .. zn` has just one solution. This returns it, for the caller to try.
internal fn only_candidate<C: Owned>(
  pattern: Pattern,
  other_side: Spine<C>,
  recurrence: Recurrence,
  edit budget: Budget,
) -> Term<C>? {
  // A name can hide the recurrence, and then this is only so of the term that it unfolds to.
  spec is_visible = recurrence.is_inside(other_side.tree(), 0)
    and other_side.head.shape is not :function(_) | :application(_, _)

  proved require recurrence.pattern.unknown == pattern.unknown
  claim every values: Assignment<C> {
    if succeeds and is_visible and values.equates(pattern.tree<C>(), other_side.tree()) {
      result is some(candidate) and values.equates(:unknown(pattern.unknown), tree(candidate))
    }
  }

  claim if succeeds and result is some(candidate) {
    candidate.scope == 0 and every unknown: Unknown { not candidate.mentions(unknown) }
  }

  proof if is_visible { recurrence_is_flat(pattern, other_side, recurrence) }
  inner = recurrence.pattern
  missing = pattern.variables.size - inner.variables.size
  if other_side.arguments.size != recurrence.wrappers + missing { return none }

  :variable(head) = other_side.head.shape else return none
  inner_head = try inner.variables.get((try pattern.variables.find(head)) - missing)
  if inner_head < recurrence.wrappers or inner_head - recurrence.depth == head { return none }

  parameters = List.filled_by(recurrence.wrappers, index => Term<C>.variable(index))
  flattened = Term<C>.variable(inner_head).applied_to(parameters.reversed())
  prove identical(
    trees(parameters.reversed()).reversed(),
    equality.variables<C>(range_list(0, recurrence.wrappers)),
  )
  proof selection_is_allowed(inner, inner_head, recurrence.wrappers, flattened)
  inner.solution(flattened, edit budget)
}
