// Lists the unknowns that a stuck part has to wait for.

import ./budget { Budget }
import ./reduce { are_unsolved, is_resolved, reduce_head, unknowns_in }
import ./substitution { Substitution }
import ./terms { Term, Unknown }
import ./unfolding { is_named, unfold }

// Returns the unknowns that terms in normal form still mention once they're unfolded, from left to
// right.
pub fn unknowns_used<C: Owned>(
  terms: [Term<C>],
  substitution: Substitution<C>,
  edit budget: Budget,
) -> Set<Unknown> {
  claim if succeeds and every term in terms { is_resolved(term, substitution.solutions) } {
    are_unsolved(result, substitution.solutions)
  }

  if substitution.definitions.is_empty() { return unknowns_in(terms, edit budget) }
  var used = Set<Unknown>(), unvisited = terms.reversed()
  while unvisited.pop() is some(term) {
    invariant are_unsolved(used, substitution.solutions)

    spine = reduce_head(term, substitution.solutions, edit budget)
    if is_named(spine, substitution) {
      if used.has_all(unknowns_in(spine.arguments, edit budget)) { continue }
      unvisited.push(unfold(spine, substitution, edit budget).term())
      continue
    }

    if spine.head.shape is :unknown(unknown) { used.add(unknown) }
    if spine.head.shape is :function(body) { unvisited.push(body) }
    unvisited.extend(spine.arguments)
  }

  used
}
