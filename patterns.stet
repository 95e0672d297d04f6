// Miller's patterns: an unknown applied to distinct variables.

part proofs/patterns

import ./answers { Assignment }
import ./budget { Budget }
import ./equality { Tree, applied, equal, has_free, head_of, stray, tree, trees }
import ./reduce { Solutions, Spine }
import ./rewrite { Rewrite }
import ./terms { Index, Term, Unknown }

// As in a Spine, the last argument comes first. So `variables[i]` is what the solution's body calls
// variable i, and `positions` is the way back.
pub type Pattern {
  pub readonly unknown: Unknown,
  pub readonly variables: List<Index>,
  positions: Map<Index, Index>,
}
  claim every index, position in @positions {
    position < @variables.size and @variables[position] == index
  }

  claim every position, index in @variables { @positions.get(index) == position }

pub spec fn Pattern.arguments<C: Owned>(self) -> [Tree<C>] { equality.variables<C>(@variables) }

pub spec fn Pattern.tree<C: Owned>(self) -> Tree<C> { applied(:unknown(@unknown), @arguments<C>()) }

// Says that the term is an unknown that's applied to distinct variables.
pub spec fn is_pattern<C: Owned>(term: Tree<C>) -> Bool {
  match term {
    :unknown(_) => true
    :application(f, a) => is_pattern(f) and a is :variable(index) and not has_free(f, index)
    :constant(_) | :variable(_) | :function(_) => false
  }
}

// Says that every unknown in the term is applied only to distinct variables.
pub spec fn has_only_patterns<C: Owned>(term: Tree<C>) -> Bool {
  match term {
    :constant(_) | :variable(_) | :unknown(_) => true
    :function(body) => has_only_patterns(body)
    :application(_, _) if head_of(term) is :unknown(_) => is_pattern(term)
    :application(f, a) => has_only_patterns(f) and has_only_patterns(a)
  }
}

// The spine has to be in normal form, or an argument that reduces to a variable is missed.
pub fn Pattern.of<C: Owned>(spine: Spine<C>) -> Pattern? {
  claim if result is some(pattern) { identical(pattern.tree<C>(), spine.tree()) } by {
    if result is some(pattern) {
      prove identical(pattern.arguments<C>(), trees(spine.arguments))
    }
  }

  claim if spine.head.shape is not :application(_, _) {
    (result is not none) == is_pattern(spine.tree())
  }

  claim if result is some(pattern) { identical(head_of(spine.tree()), :unknown(pattern.unknown)) }

  proof pattern_in_spine(tree(spine.head), trees(spine.arguments))
  :unknown(unknown) = spine.head.shape else return none
  var variables = List<Index>(), positions = Map<Index, Index>()
  for position, argument in spine.arguments {
    invariant variables.size == position
      and every i, index in variables { identical(trees(spine.arguments)[i], :variable(index)) }

    prove identical(trees(spine.arguments)[position], tree(argument))
    :variable(index) = argument.shape else return none
    prove if positions.get(index) is some(earlier) {
      earlier < position and identical(trees(spine.arguments)[earlier], tree(argument))
    }

    if positions.has(index) { return none }
    positions[index] = position
    variables.push(index)
  }

  Pattern { unknown, variables, positions }
}

// Says whether the solution may use a variable that's found under `depth` functions of the other
// side.
pub fn Pattern.allows(self, index: Index, depth: Index) -> Bool {
  index < depth or @positions.has(index - depth)
}

// Returns what the solution's body calls a variable, if the pattern has it.
pub fn Pattern.position_of(self, index: Index) -> Index? { @positions.get(index) }

pub fn Pattern.has_variables_of(self, other: Pattern) -> Bool {
  other.variables.all(index => @positions.has(index))
}

// Says that a term under `depth` functions has something that the solution can't.
pub spec fn Pattern.excludes<C: Owned>(self, term: Term<C>, depth: Int) -> Bool {
  term.mentions(@unknown) or stray(tree(term), @variables, depth) is :variable(_)
}

// Returns the one solution that makes the pattern equal to `term`. Returns none if the term
// mentions the pattern's own unknown, or a variable that the pattern doesn't have.
pub fn Pattern.solution<C: Owned>(self, term: Term<C>, edit budget: Budget) -> Term<C>? {
  claim if succeeds and result is some(solution) { solution.scope == 0 }
  claim if succeeds and result is some(solution) {
    every unknown: Unknown {
      if solution.mentions(unknown) { term.mentions(unknown) and unknown != @unknown }
    }
  }

  claim if succeeds and result is some(solution) {
    every solutions: Solutions<C> {
      equal(solutions, applied(tree(solution), @arguments<C>()), tree(term))
    }
  }

  claim if succeeds and result is none { @excludes(term, 0) }
  claim every values: Assignment<C> {
    if succeeds and result is some(solution) and values.equates(@tree<C>(), tree(term)) {
      values.equates(:unknown(@unknown), tree(solution))
    }
  } by {
    if result is some(solution) { solution_is_forced(values, self, term, solution) }
  }

  body = try Rewrite<C>.rename(self).apply(term, 0, edit budget)
  prove every solutions: Solutions<C> {
    equal(
      solutions,
      applied(equality.functions(@variables.size, tree(body)), @arguments<C>()),
      tree(term),
    )
  } by {
    equality.beta(solutions, tree(body), @arguments<C>())
  }

  Term.functions(@variables.size, body)
}

// Says whether the solution may contain a term that's under `depth` functions, as it's written.
pub fn Pattern.can_contain<C: Owned>(
  self,
  term: Term<C>,
  depth: Index,
  edit budget: Budget,
) -> Bool {
  Rewrite<C>.rename(self).apply(term, depth, edit budget) is not none
}
