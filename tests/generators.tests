// Helpers that list or draw terms, and answers for their unknowns.

import random
import unify { Term, Unknown }
import ./helpers { Expression }
import ./judging { Values }

// The unknowns that drawn terms use.
pub const names = ["F", "G", "H"]

// Returns every term of this size that has no beta redex.
fn all_terms(size: Int, leaves: [Expression], scope: Int) -> List<Expression> {
  if size == 1 {
    return leaves + List.filled_by(scope, index => Expression.variable(index))
  }

  var terms = all_terms(size - 1, leaves, scope + 1).map(body => Term.function(body))
  for left in 1..size {
    arguments = all_terms(size - left, leaves, scope)
    for function in all_terms(left, leaves, scope) {
      if function.shape is :function(_) { continue }
      for argument in arguments { terms.push(Term.application(function, argument)) }
    }
  }

  terms
}

pub fn terms_up_to(size: Int, leaves: [Expression], scope: Int) -> List<Expression> {
  List.filled_by(size, i => all_terms(i + 1, leaves, scope)).flat_map(terms => terms)
}

// How terms are drawn. Unknowns are patterns of `arity` arguments, apart from a share of `oddness`.
pub data Mix { oddness: F64, arity: Size = 2 }

// Returns a term with no beta redex.
pub fn any_term(edit rng: random.Rng, height: Int, scope: Size, mix: Mix) -> Expression {
  if height > 0 and rng.chance(0.2) {
    return Term.function(any_term(edit rng, height - 1, scope + 1, mix))
  }

  variables = List.filled_by(scope, index => Expression.variable(index))
  var head = Expression.constant("c")
  if rng.chance(0.5) {
    head = Term.unknown(Unknown.named(names[rng.below(names.size)]))
    if not rng.chance(mix.oddness) {
      return head.applied_to(rng.sample(variables, min(scope, mix.arity)))
    }
  } else if scope > 0 and rng.chance(0.4) {
    head = variables[rng.below(scope)]
  }

  count = if height > 0 { rng.below(mix.arity + 1) } else { 0 }
  head.applied_to(List.filled_by(count, _ => any_term(edit rng, height - 1, scope, mix)))
}

// Returns values for all of the unknowns.
pub fn any_answer(edit rng: random.Rng, bodies: [Expression], arity: Size) -> Values {
  Map.of(
    names,
    name => (Unknown.named(name), Term.functions(arity, bodies[rng.below(bodies.size)])),
  )
}

// Applies the answer at some of the places where it applies, which leaves an equal term.
pub fn partly_applied(edit rng: random.Rng, term: Expression, answer: Values) -> Expression {
  match term.shape {
    :unknown(unknown) if rng.chance(0.6) => answer.get(unknown) else term
    :function(body) => Term.function(partly_applied(edit rng, body, answer))
    :application(function, argument) => Term.application(
      partly_applied(edit rng, function, answer),
      partly_applied(edit rng, argument, answer),
    )
    else => term
  }
}
