// Constants that stand for terms.

part proofs/definitions

import ./budget { Budget, OutOfSteps, default_max_steps }
import ./layered { LayeredMap }
import ./simplify { Equation }
import ./terms { Term, Unknown }

// Why a constant can't be defined. The first of these that applies is the one that's given.
pub type DefinitionReason =
  | already_defined
  // The constant is mentioned in its own term, or in an earlier definition.
  | already_mentioned
  | has_outside_variable
  | has_unknown
  // One of a solver's equations relies on the constant being undefined. A set never gives this.
  | used_in_equation

// A pattern can't name a generic type, so catch this by an alias, as you would a NoSolution.
pub data BadDefinition<C: Owned> { constant: C, reason: DefinitionReason }

pub BadDefinition<C: Owned + Shown> is Shown {
  fn text(self) -> Text {
    why = match @reason {
      :already_defined => "it's already defined"
      :already_mentioned => "its own term or an earlier definition mentions it"
      :has_outside_variable => "its term has a variable from outside it"
      :has_unknown => "its term has an unknown"
      :used_in_equation => "an earlier equation mentions it"
    }

    "{@constant} can't be defined, since {why}"
  }
}

// Says that what the message says is so, of this term and of what came before it.
pub spec fn BadDefinition.is_true_of(
  self,
  term: Term<C>,
  earlier: Definitions<C>,
  equations: [Equation<C>],
) -> Bool {
  match @reason {
    :already_defined => earlier.of(@constant) is not none
    :already_mentioned => term.mentions_constant(@constant) or any name: C {
      earlier.of(name) is some(definition) and definition.term.mentions_constant(@constant)
    }
    :has_outside_variable => term.scope > 0
    :has_unknown => has_unknown(term)
    :used_in_equation => any equation in equations { equation.mentions_constant(@constant) }
  }
}

pub type Definition<C: Owned> {
  // How many were made before it.
  pub readonly number: Size,
  pub readonly term: Term<C>,
}
  claim @term.scope == 0 and not has_unknown(@term)

spec fn has_unknown<C: Owned>(term: Term<C>) -> Bool {
  claim every unknown: Unknown {
    if term.mentions(unknown) { result }
  }

  match term.shape {
    :constant(_) | :variable(_) => false
    :unknown(_) => true
    :function(body) => has_unknown(body)
    :application(function, argument) => has_unknown(function) or has_unknown(argument)
  }
}

// A set of definitions. Copying one is cheap, however large it is.
pub type Definitions<C: Owned> {
  // Every constant that's defined or mentioned. One that's mentioned first can't be defined later.
  constants: LayeredMap<C, Role<C>>,
  count: Size,
}
  claim @constants.is_empty() == (@count == 0)
  claim every constant: C {
    if @constants.value_of(constant) is some(:defined(definition)) {
      definition.number < @count and is_grounded(definition, @constants)
    }
  }

  claim every constant: C {
    if @constants.value_of(constant) is some(:mentioned) { is_mentioned(constant, @constants) }
  }

spec fn is_mentioned<C: Owned>(constant: C, constants: LayeredMap<C, Role<C>>) -> Bool {
  any name: C {
    constants.value_of(name) is some(:defined(definition))
      and definition.term.mentions_constant(constant)
  }
}

// Says that each constant in the term was either defined earlier, or can never be.
spec fn is_grounded<C: Owned>(
  definition: Definition<C>,
  constants: LayeredMap<C, Role<C>>,
) -> Bool {
  every constant: C {
    if definition.term.mentions_constant(constant) {
      match constants.value_of(constant) {
        some(:defined(earlier)) => earlier.number < definition.number
        some(:mentioned) => true
        none => false
      }
    }
  }
}

type Role<C: Owned> = mentioned | defined(Definition<C>)

pub fn Definitions.new() -> Definitions<C> { Definitions { constants: LayeredMap.new(), count: 0 } }

pub fn Definitions.is_empty(self) -> Bool {
  claim result == identical(self, Definitions<C>.new())

  @constants.is_empty()
}

// This is what `definition_of` returns, for claims to use.
pub spec fn Definitions.of(self, constant: C) -> Definition<C>? {
  opaque

  claim if @is_empty() { result is none }

  if @constants.value_of(constant) is some(:defined(definition)) { definition } else { none }
}

// Says that this has every one of the earlier definitions.
pub spec fn Definitions.extends(self, earlier: Definitions<C>) -> Bool {
  identical(self, earlier) or (not @is_empty() and @keeps(earlier))
}

spec fn Definitions.keeps(self, earlier: Definitions<C>) -> Bool {
  opaque
  every constant: C {
    if earlier.of(constant) is not none { identical(@of(constant), earlier.of(constant)) }
  }
}

// Returns none if the constant isn't defined.
pub fn definition_of<C: Owned>(constant: C, definitions: Definitions<C>) -> read Definition<C>? {
  claim identical(result, definitions.of(constant))

  :defined(definition) = try definitions.constants.get(constant) else return none
  definition
}

pub spec fn has_no_names<C: Owned>(term: Term<C>, definitions: Definitions<C>) -> Bool {
  every constant: C {
    if term.mentions_constant(constant) { definitions.of(constant) is none }
  }
}

// Returns the first reason, if any, why this constant can't stand for this term.
pub spec fn Definitions.objection(self, constant: C, term: Term<C>) -> DefinitionReason? {
  if @of(constant) is not none { return :already_defined }
  if term.mentions_constant(constant) or is_mentioned(constant, @constants) {
    return :already_mentioned
  }

  if term.scope > 0 { return :has_outside_variable }
  if has_unknown(term) { :has_unknown } else { none }
}

// Lets a constant stand for a term, which isn't reduced. If it fails, the set is left as it was.
// A step is spent at each of the term's nodes, since shared parts can make a small term endless to
// read.
pub fn Definitions.define<C: Key + Copy + Owned>(
  edit self,
  constant: C,
  term: Term<C>,
  max_steps: Size = default_max_steps,
) fails BadDefinition<C> | OutOfSteps {
  claim if fails { identical(self, old self) }
  claim if fails BadDefinition(bad) {
    bad.constant == constant and (old self).objection(constant, term) == bad.reason
  }

  claim if fails BadDefinition(bad) { bad.is_true_of(term, old self, []) }

  claim if succeeds {
    (old self).objection(constant, term) is none
      and @of(constant) is some(added)
      and identical(added.term, term)
  }

  claim every other: C {
    other == constant or identical(@of(other), (old self).of(other))
  }

  claim @extends(old self) and (fails or not @is_empty())

  in_term = check_definition(constant, term, self, max_steps)
  for mentioned in in_term {
    invariant every other: C {
      identical(
        @constants.value_of(other),
        if (old @constants).value_of(other) is none
            and in_term.has(other)
            and not _rest.has(other) {
          some(Role<C>.mentioned)
        } else {
          (old @constants).value_of(other)
        },
      )
    }

    @constants.add(mentioned, :mentioned)
  }

  @constants.add(constant, :defined(Definition { number: @count, term }))
  @count += 1
}

// Fails as `define` would, and otherwise returns the constants in the term.
pub fn check_definition<C: Key + Copy + Owned>(
  constant: C,
  term: Term<C>,
  definitions: Definitions<C>,
  max_steps: Size,
) -> Set<C> {
  claim if fails BadDefinition(bad) {
    bad.constant == constant and definitions.objection(constant, term) == bad.reason
  }

  claim if succeeds { definitions.objection(constant, term) is none }
  claim every other: C {
    if succeeds { result.has(other) == term.mentions_constant(other) }
  }

  match definitions.constants.get(constant) {
    some(:defined(_)) => fail BadDefinition { constant, reason: :already_defined }
    some(:mentioned) => fail BadDefinition { constant, reason: :already_mentioned }
    none => {}
  }

  var budget = Budget.new(max_steps)
  leaves = Leaves.of(term, edit budget)
  if leaves.constants.has(constant) { fail BadDefinition { constant, reason: :already_mentioned } }
  if term.scope > 0 {
    fail BadDefinition { constant, reason: :has_outside_variable }
  }

  if leaves.has_unknown { fail BadDefinition { constant, reason: :has_unknown } }
  leaves.constants
}

data Leaves<C: Key + Owned> { constants: Set<C>, has_unknown: Bool }

fn Leaves.of<C: Key + Copy + Owned>(whole: Term<C>, edit budget: Budget) -> Leaves<C> {
  claim if succeeds { result.has_unknown == has_unknown(whole) }
  claim every constant: C {
    if succeeds {
      result.constants.has(constant) == whole.mentions_constant(constant)
    }
  }

  var leaves = Leaves<C> { constants: Set(), has_unknown: false }
  var unvisited: List<Term<C>> = [whole]
  while unvisited.pop() is some(term) {
    invariant has_unknown(whole)
      == (leaves.has_unknown or any part in unvisited { has_unknown(part) })
    invariant every constant: C {
      whole.mentions_constant(constant)
        == (leaves.constants.has(constant)
          or any part in unvisited { part.mentions_constant(constant) })
    }

    budget.spend()
    match term.shape {
      :constant(constant) => leaves.constants.add(constant)
      :unknown(_) => leaves.has_unknown = true
      :function(body) => unvisited.push(body)
      :application(function, argument) => unvisited.extend([argument, function])
      :variable(_) => {}
    }
  }

  leaves
}
