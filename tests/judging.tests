// Helpers that judge terms and equations, without the solver's code.

import unify { Unknown }
import ../model { normal_form }
import ./helpers { Expression }

pub type Values = Map<Unknown, Expression>

// Takes an application apart, into its head and its arguments.
pub fn spine(term: Expression) -> (Expression, List<Expression>) {
  :application(function, argument) = term.shape else return (term, [])
  (head, arguments) = spine(function)
  (head, arguments + [argument])
}

pub fn subterms(term: Expression) -> List<Expression> {
  match term.shape {
    :function(body) => [term] + subterms(body)
    :application(function, argument) => [term] + subterms(function) + subterms(argument)
    :constant(_) | :variable(_) | :unknown(_) => [term]
  }
}

pub fn is_closed(term: Expression, depth: Int = 0) -> Bool {
  match term.shape {
    :variable(index) => index < depth
    :function(body) => is_closed(body, depth + 1)
    :application(function, argument) => is_closed(function, depth) and is_closed(argument, depth)
    :constant(_) | :unknown(_) => true
  }
}

pub fn is_outside_pattern(term: Expression) -> Bool {
  (head, arguments) = spine(term)
  head.shape is :unknown(_)
    and arguments.any(
      argument => argument.shape is not :variable(_)
        or arguments.count(other => other == argument) > 1
    )
}

pub fn holds(left: Expression, right: Expression, values: Values) -> Bool {
  normal_form(left, values) == normal_form(right, values)
}
