// Constants that stand for terms.

import ./layered { LayeredMap }
import ./reduce { Budget, OutOfSteps }
import ./solver { default_max_steps }
import ./terms { Term }

// Why a constant can't be defined. The first of these that applies is the one that's given.
pub type DefinitionReason =
  | already_defined
  // The constant is mentioned in its own term, or in an earlier definition.
  | already_mentioned
  | has_outside_variable
  | has_unknown

// A pattern can't name a generic type, so catch this by an alias, as you would a NoSolution.
pub data BadDefinition<C: Owned> { constant: C, reason: DefinitionReason }

pub BadDefinition<C: Owned + Shown> is Shown {
  fn text(self) -> Text {
    why = match @reason {
      :already_defined => "it's already defined"
      :already_mentioned => "its own term or an earlier definition mentions it"
      :has_outside_variable => "its term has a variable from outside it"
      :has_unknown => "its term has an unknown"
    }

    "{@constant} can't be defined, since {why}"
  }
}

pub data Definition<C: Owned> {
  // How many were made before it.
  number: Size,
  term: Term<C>,
}

// A set of definitions. Copying one is cheap, however large it is.
pub type Definitions<C: Owned> {
  // Every constant that's defined or mentioned. One that's mentioned first can't be defined later.
  constants: LayeredMap<C, Role<C>>,
  count: Size,
}

type Role<C: Owned> = mentioned | defined(Definition<C>)

pub fn Definitions.new() -> Definitions<C> { Definitions { constants: LayeredMap.new(), count: 0 } }

pub fn Definitions.is_empty(self) -> Bool { @constants.is_empty() }

// Returns none if the constant isn't defined.
pub fn definition_of<C: Owned>(constant: C, definitions: Definitions<C>) -> read Definition<C>? {
  :defined(definition) = try definitions.constants.get(constant) else return none
  definition
}

// Lets a constant stand for a term, which isn't reduced. If it fails, the set is left as it was.
// A step is spent at each of the term's nodes, since shared parts can make a small term endless to
// read.
pub fn Definitions.define<C: Key + Copy + Owned>(
  edit self,
  constant: C,
  term: Term<C>,
  max_steps: Size = default_max_steps,
) fails BadDefinition<C> | OutOfSteps {
  match @constants.get(constant) {
    some(:defined(_)) => fail BadDefinition { constant, reason: :already_defined }
    some(:mentioned) => fail BadDefinition { constant, reason: :already_mentioned }
    none => {}
  }

  var budget = Budget.new(max_steps)
  leaves = Leaves.of(term, edit budget)
  if leaves.constants.has(constant) { fail BadDefinition { constant, reason: :already_mentioned } }
  if term.scope > 0 {
    fail BadDefinition { constant, reason: :has_outside_variable }
  }

  if leaves.has_unknown { fail BadDefinition { constant, reason: :has_unknown } }

  for mentioned in leaves.constants { @constants.add(mentioned, :mentioned) }
  @constants.add(constant, :defined(Definition { number: @count, term }))
  @count += 1
}

data Leaves<C: Key + Owned> { constants: Set<C>, has_unknown: Bool }

fn Leaves.of<C: Key + Copy + Owned>(whole: Term<C>, edit budget: Budget) -> Leaves<C> {
  var leaves = Leaves<C> { constants: Set(), has_unknown: false }
  var unvisited: List<Term<C>> = [whole]
  while unvisited.pop() is some(term) {
    budget.spend()
    match term.shape {
      :constant(constant) => leaves.constants.add(constant)
      :unknown(_) => leaves.has_unknown = true
      :function(body) => unvisited.push(body)
      :application(function, argument) => unvisited.extend([argument, function])
      :variable(_) => {}
    }
  }

  leaves
}
