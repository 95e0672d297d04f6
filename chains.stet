// When one unknown's solution has another at its head, reading the first means following a chain.
// As in union-find, solving the lighter of two unknowns keeps a chain's length logarithmic. It
// misses a link that only appears later, as in `?X = ?K ?Y` once ?K is filled.

import ./definitions { Definitions, definition_of }
import ./hidden { glance }
import ./terms { Term, Unknown }

// For each unknown, how many others lead to it.
pub type Chains { followers: Map<Unknown, Int> }

pub fn Chains.new() -> Chains { Chains { followers: Map() } }

// Counts the unknowns whose chains pass through this one, including itself.
pub fn Chains.weight(self, unknown: Unknown) -> Int { 1 + (@followers.get(unknown) else 0) }

pub fn Chains.link<C: Owned>(
  edit self,
  unknown: Unknown,
  solution: Term<C>,
  definitions: Definitions<C>,
) {
  next = head_unknown(solution, definitions) else return
  weight = @weight(unknown)
  @followers.get_or_insert(next, 0) += weight
}

// Undoes the latest `link`.
pub fn Chains.unlink<C: Owned>(
  edit self,
  unknown: Unknown,
  solution: Term<C>,
  definitions: Definitions<C>,
) {
  next = head_unknown(solution, definitions) else return
  weight = @weight(unknown)
  @followers.get_or_insert(next, 0) -= weight
  if @followers.get(next) == 0 { _ = @followers.swap_remove(next) }
}

fn head_unknown<C: Owned>(solution: Term<C>, definitions: Definitions<C>) -> Unknown? {
  var term = solution
  loop {
    match term.shape {
      :function(inner) | :application(inner, _) => term = inner
      :unknown(unknown) => return unknown
      :constant(constant) if definition_of(constant, definitions) is not none =>
        return glance(solution, definitions)?.unknown
      :constant(_) | :variable(_) => return none
    }
  }
}
