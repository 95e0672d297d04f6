// The constants in a growing list of equations.
//
// A solver's constants only need `==` until one is defined, so an equation can't be indexed as it
// arrives. It's kept whole, and read once, by the next search.

import ./layered { LayeredMap }
import ./simplify { Equation }
import ./terms { Term }

// Copying one is cheap, however large it is.
pub type Mentions<C: Owned> { indexed: LayeredMap<C, Bool>, unread: Unread<C> }

type Unread<C: Owned> = nothing | latest(Equation<C>, Frozen<Unread<C>>)

spec fn Unread.has(self, constant: C) -> Bool {
  self is :latest(equation, rest) and (equation.mentions_constant(constant) or rest.has(constant))
}

// This is what `search` returns, for claims to use.
pub spec fn Mentions.has(self, constant: C) -> Bool {
  opaque
  @indexed.value_of(constant) is not none or @unread.has(constant)
}

pub fn Mentions.new() -> Mentions<C> {
  claim every constant: C { not result.has(constant) }

  Mentions { indexed: LayeredMap.new(), unread: :nothing }
}

// Reading has no limit on steps, so the equation has to be one that has been walked in full.
pub fn Mentions.add(edit self, equation: Equation<C>) {
  claim every constant: C {
    @has(constant) == ((old self).has(constant) or equation.mentions_constant(constant))
  }

  @unread = :latest(equation, Frozen.of(@unread))
}

// Says whether any of the equations mentions the constant.
pub fn Mentions.search<C: Key + Copy + Owned>(edit self, constant: C) -> Bool {
  claim result == @has(constant)
  claim every other: C { @has(other) == (old self).has(other) }

  for mentioned in @unread.constants() { @indexed.add(mentioned, true) }
  @unread = :nothing
  @indexed.get(constant) is not none
}

fn Unread.constants<C: Key + Copy + Owned>(self) -> Set<C> {
  claim every constant: C { result.has(constant) == @has(constant) }

  var unvisited = List<Term<C>>(), unread = self
  while unread is :latest(equation, rest) {
    unvisited.extend([equation.left, equation.right])
    unread = rest.value
  }

  var constants = Set<C>()
  while unvisited.pop() is some(term) {
    match term.shape {
      :constant(constant) => constants.add(constant)
      :function(body) => unvisited.push(body)
      :application(function, argument) => unvisited.extend([argument, function])
      :variable(_) | :unknown(_) => {}
    }
  }

  constants
}
