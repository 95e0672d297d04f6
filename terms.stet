// Terms, and the unknowns in them.
//
// A variable is a de Bruijn index: 0 is the parameter of the nearest function around it, 1 is that
// of the next one out, and so on. So terms that differ only in their bound names are `==`.

import ./equality { tree, trees }
import ./syntax

// How deep a walk over a term may go before it fails with TooDeep. No walk recurses, since a web
// page's stack can't hold this many calls.
const depth_limit = 4_096

// Fails if a part that has this many levels above it is too deep.
pub fn check_depth(levels: Int) {
  if levels >= depth_limit { fail TooDeep {} }
}

// Stands for a term that's yet to be found. Its solution can't mention any variable from around it,
// so apply it to those that it may depend on.
pub type Unknown { id: UnknownId }

type UnknownId = named(Text) | fresh(Int)

pub Unknown is Equal

pub Unknown is Shown {
  fn text(self) -> Text {
    match @id {
      :named(name) => "?{name}"
      :fresh(number) => "?#{number}"
    }
  }
}

// Unknowns with the same name are the same unknown.
pub fn Unknown.named(name: Str) -> Unknown { Unknown { id: :named(name) } }

// Only a Substitution makes these, so that it can keep them apart.
pub fn numbered_unknown(number: Int) -> Unknown { Unknown { id: :fresh(number) } }

// Returns none for a named unknown.
pub fn number_of(unknown: Unknown) -> Int? {
  match unknown.id {
    :named(_) => none
    :fresh(number) => number
  }
}

// Says that the unknown is named, or else that its number is below the limit.
pub spec fn Unknown.is_before(self, limit: Int) -> Bool {
  match @id {
    :named(_) => true
    :fresh(number) => number < limit
  }
}

pub type Index = Int where it >= 0

// The largest variable whose scope fits in an Int.
pub const max_index = Int.max_value() - 1

pub type Shape<C: Owned> =
  | constant(C)
  | variable(Index)
  | unknown(Unknown)
  | function(Term<C>)
  | application(Term<C>, Term<C>)

// A term can't change, and copying one shares its parts.
pub type Term<C: Owned> {
  pub readonly shape: Frozen<Shape<C>>,
  // How many variables have to be in scope around the term. It's 0 for a closed term.
  pub readonly scope: Index,
}
  claim @scope == match @shape {
    :constant(_) | :unknown(_) => 0
    :variable(index) => index + 1
    :function(body) => max(body.scope - 1, 0)
    :application(function, argument) => max(function.scope, argument.scope)
  }

pub Term is Equal

pub Term<C: Owned + Shown> is Shown {
  fn text(self) -> Text { syntax.show(self) }
}

pub spec fn Term.mentions(self, unknown: Unknown) -> Bool {
  match @shape {
    :constant(_) | :variable(_) => false
    :unknown(other) => other == unknown
    :function(body) => body.mentions(unknown)
    :application(function, argument) => function.mentions(unknown) or argument.mentions(unknown)
  }
}

pub spec fn Term.mentions_constant(self, constant: C) -> Bool {
  match @shape {
    :constant(other) => identical(other, constant)
    :variable(_) | :unknown(_) => false
    :function(body) => body.mentions_constant(constant)
    :application(function, argument) =>
      function.mentions_constant(constant) or argument.mentions_constant(constant)
  }
}

pub fn Term.constant(take value: C) -> Term<C> {
  Term { shape: Frozen.of(:constant(value)), scope: 0 }
}

pub fn Term.variable(index: Index) -> Term<C> {
  require index <= max_index

  Term { shape: Frozen.of(:variable(index)), scope: index + 1 }
}

pub fn Term.unknown(take unknown: Unknown) -> Term<C> {
  Term { shape: Frozen.of(:unknown(unknown)), scope: 0 }
}

// Returns a function of one parameter, which is variable 0 in the body.
pub fn Term.function(take body: Term<C>) -> Term<C> {
  scope = max(body.scope - 1, 0)
  Term { shape: Frozen.of(:function(body)), scope }
}

pub fn Term.application(take function: Term<C>, take argument: Term<C>) -> Term<C> {
  scope = max(function.scope, argument.scope)
  Term { shape: Frozen.of(:application(function, argument)), scope }
}

// Applies the term to each argument in turn.
pub fn Term.applied_to(self, arguments: [Term<C>]) -> Term<C> {
  claim every unknown: Unknown {
    if result.mentions(unknown) {
      @mentions(unknown) or any argument in arguments { argument.mentions(unknown) }
    }
  }

  claim identical(tree(result), equality.applied(tree(self), trees(arguments).reversed()))

  var term = self
  for done, argument in arguments {
    invariant identical(
      tree(term),
      equality.applied(tree(self), trees(arguments[..done]).reversed()),
    )

    term = Term.application(term, argument)
  }

  term
}

// Returns a function of `count` parameters, the last of which is variable 0 in the body.
pub fn Term.functions(count: Size, take body: Term<C>) -> Term<C> {
  claim result.scope == max(body.scope - count, 0)
  claim every unknown: Unknown { result.mentions(unknown) == (old body).mentions(unknown) }
  claim identical(tree(result), equality.functions(count, tree(old body)))

  var term = body
  for done in 0..count {
    invariant identical(tree(term), equality.functions(done, tree(old body)))

    term = Term.function(term)
  }

  term
}

// Says whether the terms have more than `limit` nodes in all, without visiting more than that. A
// shared part is counted each time that it appears.
pub fn has_more_nodes<C: Owned>(terms: [Term<C>], limit: Size) -> Bool {
  var unvisited = copy terms
  for _ in 0..limit {
    term = unvisited.pop() else return false
    match term.shape {
      :function(body) => unvisited.push(body)
      :application(function, argument) => unvisited.extend([function, argument])
      :constant(_) | :variable(_) | :unknown(_) => {}
    }
  }

  not unvisited.is_empty()
}
