// What it means for two terms to be equal. Only claims use this, and it shares no code with the
// solver.

part proofs/equality
part proofs/expansion
part proofs/contexts, proofs/unfolded
part proofs/variables
part proofs/steps
part proofs/confluence
part proofs/rigid, proofs/renaming, proofs/normal, proofs/dropping, proofs/scope, proofs/recurrence

import ./definitions { Definitions, has_no_names }
import ./reduce { Solutions, are_closed, is_resolved, keeps }
import ./substitution { Substitution }
import ./terms { Term, Unknown }

// A term as a textbook has it, with no sharing and no limit on its numbers.
pub spec type Tree<C: Owned> =
  | constant(C)
  | variable(Int)
  | unknown(Unknown)
  | function(Tree<C>)
  | application(Tree<C>, Tree<C>)

pub spec fn tree<C: Owned>(term: Term<C>) -> Tree<C> {
  match term.shape {
    :constant(value) => :constant(value)
    :variable(index) => :variable(index)
    :unknown(unknown) => :unknown(unknown)
    :function(body) => :function(tree(body))
    :application(function, argument) => :application(tree(function), tree(argument))
  }
}

pub spec fn shifted<C: Owned>(term: Tree<C>, amount: Int, cutoff: Int) -> Tree<C> {
  match term {
    :constant(_) | :unknown(_) => term
    :variable(index) => if index < cutoff { term } else { :variable(index + amount) }
    :function(body) => :function(shifted(body, amount, cutoff + 1))
    :application(f, a) => :application(shifted(f, amount, cutoff), shifted(a, amount, cutoff))
  }
}

pub spec fn substituted<C: Owned>(term: Tree<C>, values: [Tree<C>], depth: Int) -> Tree<C> {
  match term {
    :constant(_) | :unknown(_) => term
    :variable(index) if index < depth => term
    :variable(index) if index < depth + values.size => shifted(values[index - depth], depth, 0)
    :variable(index) => :variable(index - values.size)
    :function(body) => :function(substituted(body, values, depth + 1))
    :application(f, a) => :application(substituted(f, values, depth), substituted(a, values, depth))
  }
}

pub spec fn has_free<C: Owned>(term: Tree<C>, index: Int) -> Bool {
  match term {
    :constant(_) | :unknown(_) => false
    :variable(other) => other == index
    :function(body) => has_free(body, index + 1)
    :application(f, a) => has_free(f, index) or has_free(a, index)
  }
}

// Says that the term needs no more than this many variables in scope.
pub spec fn is_within<C: Owned>(term: Tree<C>, scope: Int) -> Bool {
  match term {
    :constant(_) | :unknown(_) => true
    :variable(index) => index < scope
    :function(body) => is_within(body, scope + 1)
    :application(f, a) => is_within(f, scope) and is_within(a, scope)
  }
}

// Says that the body of a function is `f x`, where x is the parameter and f doesn't mention it.
pub spec fn is_eta_body<C: Owned>(body: Tree<C>) -> Bool {
  body is :application(f, :variable(0)) and not has_free(f, 0)
}

// Says that nothing in the term can be reduced, by beta or by eta.
pub spec fn is_normal<C: Owned>(term: Tree<C>) -> Bool {
  match term {
    :constant(_) | :variable(_) | :unknown(_) => true
    :function(body) => is_normal(body) and not is_eta_body(body)
    :application(f, a) => f is not :function(_) and is_normal(f) and is_normal(a)
  }
}

// A reason for two terms to be equal.
pub spec type Derivation<C: Owned> =
  | same
  | flipped(Derivation<C>)
  | through(Tree<C>, Derivation<C>, Derivation<C>)
  | in_function(Derivation<C>)
  | in_application(Derivation<C>, Derivation<C>)
  | beta
  | eta
  | solution

pub spec fn Derivation.size(self) -> Int {
  claim result > 0

  match self {
    :same | :beta | :eta | :solution => 1
    :flipped(inner) | :in_function(inner) => 1 + inner.size()
    :through(_, first, second) | :in_application(first, second) => 1 + first.size() + second.size()
  }
}

pub spec fn shows<C: Owned>(
  why: Derivation<C>,
  solutions: Solutions<C>,
  left: Tree<C>,
  right: Tree<C>,
) -> Bool {
  decreases why.size()

  match why {
    :same => identical(left, right)
    :flipped(inner) => shows(inner, solutions, right, left)
    :through(middle, first, second) =>
      shows(first, solutions, left, middle) and shows(second, solutions, middle, right)
    :in_function(inner) =>
      left is :function(a) and right is :function(b) and shows(inner, solutions, a, b)
    :in_application(first, second) => left is :application(f, a)
      and right is :application(g, b)
      and shows(first, solutions, f, g)
      and shows(second, solutions, a, b)
    :beta => left is :application(:function(body), argument)
      and identical(right, substituted(body, [argument], 0))
    :eta => identical(left, :function(:application(shifted(right, 1, 0), :variable(0))))
    :solution => left is :unknown(unknown)
      and solutions.get(unknown) is some(value)
      and identical(right, tree(value))
  }
}

// Says that one term can be turned into the other by beta, by eta, and by exchanging unknowns with
// their solutions.
pub spec fn equal<C: Owned>(solutions: Solutions<C>, left: Tree<C>, right: Tree<C>) -> Bool {
  opaque
  any why: Derivation<C> { shows(why, solutions, left, right) }
}

// Says that the terms are equal by beta and eta alone.
pub spec fn convertible<C: Owned>(left: Tree<C>, right: Tree<C>) -> Bool {
  equal(Solutions<C>(), left, right)
}

// Puts the solutions in place of their unknowns, once.
pub spec fn filled<C: Owned>(term: Tree<C>, solutions: Solutions<C>) -> Tree<C> {
  match term {
    :constant(_) | :variable(_) => term
    :unknown(unknown) => if solutions.get(unknown) is some(value) { tree(value) } else { term }
    :function(body) => :function(filled(body, solutions))
    :application(f, a) => :application(filled(f, solutions), filled(a, solutions))
  }
}

// What the unknowns and the defined constants stand for.
pub spec data Context<C: Owned> { solutions: Solutions<C>, definitions: Definitions<C> }

// Says that this has all of the solutions and definitions that `earlier` has.
pub spec fn Context.extends(self, earlier: Context<C>) -> Bool {
  keeps(@solutions, earlier.solutions) and @definitions.extends(earlier.definitions)
}

// A reason for two terms to be equal, which may also exchange a constant with its definition.
pub spec type Reasoning<C: Owned> =
  | plain
  | definition
  | flipped(Reasoning<C>)
  | through(Tree<C>, Reasoning<C>, Reasoning<C>)
  | in_function(Reasoning<C>)
  | in_application(Reasoning<C>, Reasoning<C>)

pub spec fn Reasoning.size(self) -> Int {
  claim result > 0

  match self {
    :plain | :definition => 1
    :flipped(inner) | :in_function(inner) => 1 + inner.size()
    :through(_, first, second) | :in_application(first, second) => 1 + first.size() + second.size()
  }
}

pub spec fn Reasoning.shows(self, context: Context<C>, left: Tree<C>, right: Tree<C>) -> Bool {
  decreases @size()

  match self {
    :plain => equal(context.solutions, left, right)
    :definition => left is :constant(constant)
      and context.definitions.of(constant) is some(definition)
      and identical(right, tree(definition.term))
    :flipped(inner) => inner.shows(context, right, left)
    :through(middle, first, second) =>
      first.shows(context, left, middle) and second.shows(context, middle, right)
    :in_function(inner) =>
      left is :function(a) and right is :function(b) and inner.shows(context, a, b)
    :in_application(first, second) => left is :application(f, a)
      and right is :application(g, b)
      and first.shows(context, f, g)
      and second.shows(context, a, b)
  }
}

pub spec fn Context.has_reasoning(self, left: Tree<C>, right: Tree<C>) -> Bool {
  opaque
  any why: Reasoning<C> { why.shows(self, left, right) }
}

// Says that the terms are equal, given the definitions too. With none, this is just `equal`.
pub spec fn Context.equates(self, left: Tree<C>, right: Tree<C>) -> Bool {
  equal(@solutions, left, right) or (not @definitions.is_empty() and @has_reasoning(left, right))
}

// Says that the terms are equal by beta, eta and the definitions alone.
pub spec fn convertible_by<C: Owned>(
  definitions: Definitions<C>,
  left: Tree<C>,
  right: Tree<C>,
) -> Bool {
  Context { solutions: Solutions<C>(), definitions }.equates(left, right)
}
