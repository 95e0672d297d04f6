// Checks the solver against the model, on small worlds in full and on larger ones at random.

import random
import unify { Solver, Term, Unknown, parse }
import ../model { normal_form }

pub type Expression = Term<Text>
pub type NoSolution = unify.NoSolution<Text>
pub type Values = Map<Unknown, Expression>
pub type Equation = (Expression, Expression)

pub const names = ["F", "G", "H"]

// Takes an application apart, into its head and its arguments.
pub fn spine(term: Expression) -> (Expression, List<Expression>) {
  :application(function, argument) = term.shape else return (term, [])
  (head, arguments) = spine(function)
  (head, arguments + [argument])
}

pub fn subterms(term: Expression) -> List<Expression> {
  match term.shape {
    :function(body) => [term] + subterms(body)
    :application(function, argument) => [term] + subterms(function) + subterms(argument)
    :constant(_) | :variable(_) | :unknown(_) => [term]
  }
}

fn is_closed(term: Expression, depth: Int = 0) -> Bool {
  match term.shape {
    :variable(index) => index < depth
    :function(body) => is_closed(body, depth + 1)
    :application(function, argument) => is_closed(function, depth) and is_closed(argument, depth)
    :constant(_) | :unknown(_) => true
  }
}

pub fn is_outside_pattern(term: Expression) -> Bool {
  (head, arguments) = spine(term)
  head.shape is :unknown(_)
    and arguments.any(
      argument => argument.shape is not :variable(_)
        or arguments.count(other => other == argument) > 1
    )
}

pub fn holds(equation: Equation, values: Values) -> Bool {
  normal_form(equation.0, values) == normal_form(equation.1, values)
}

// Checks the rules that don't depend on knowing an answer.
fn expect_sound(solver: Solver<Text>, equations: [Equation]) {
  solutions = solver.solutions()
  for _, solution in solutions {
    expect is_closed(solution)
    expect not subterms(solution).any(part => part.shape is :unknown(u) and solutions.has(u))
  }

  for unknown in solutions.keys() + names.map(name => Unknown.named(name)) {
    expect solver.solution(unknown) == solutions.get(unknown)
  }

  waiting = solver.waiting()
  for number, equation in equations {
    expect solver.is_solved(number) == not waiting.any(part => part.origin == number)
    if not solver.is_solved(number) { continue }
    expect holds(equation, solutions)
    expect solver.apply(equation.0) == solver.apply(equation.1)
  }

  for part in waiting {
    expect (subterms(part.left) + subterms(part.right)).any(is_outside_pattern)

    // No retry was missed, since a new solver can do nothing with it either.
    var other = Solver<Text>.new()
    expect not other.is_solved(other.unify(part.left, part.right)) and other.solutions().is_empty()
  }
}

// Checks that an answer is an instance of the solver's solutions. A copy of the solver is used to
// find values for the remaining unknowns, and the model judges them.
fn expect_instance(solver: Solver<Text>, answer: Values) {
  var finished = copy solver
  for unknown, value in answer { _ = finished.unify(Term.unknown(unknown), value) }
  expect finished.waiting().is_empty()

  rest = finished.solutions()
  for part in solver.waiting() { expect holds((part.left, part.right), rest) }
  for unknown, value in answer {
    general = solver.solution(unknown) else Expression.unknown(unknown)
    expect normal_form(general, rest) == normal_form(value)
  }
}

// Returns every term of this size that has no beta redex.
fn all_terms(size: Int, leaves: [Expression], scope: Int) -> List<Expression> {
  if size == 1 {
    return leaves + List.filled_by(scope, index => Expression.variable(index))
  }

  var terms = all_terms(size - 1, leaves, scope + 1).map(body => Term.function(body))
  for left in 1..size {
    arguments = all_terms(size - left, leaves, scope)
    for function in all_terms(left, leaves, scope) {
      if function.shape is :function(_) { continue }
      for argument in arguments { terms.push(Term.application(function, argument)) }
    }
  }

  terms
}

pub fn terms_up_to(size: Int, leaves: [Expression], scope: Int) -> List<Expression> {
  List.filled_by(size, i => all_terms(i + 1, leaves, scope)).flat_map(terms => terms)
}

test "every small answer to a small equation is an instance of the solution" {
  set_time_limit(120s)
  left = parse(each("?F", "?F #0", "?F #1 #0", "?F #0 #0", "?F c"))
  candidates =
    terms_up_to(4, [parse("c")], 0).map(value => Map.of_pairs([(Unknown.named("F"), value)]))
  lefts = candidates.map(answer => normal_form(left, answer))
  for right in terms_up_to(4, [parse("c"), parse("?F")], 2) {
    var solver = Solver<Text>.new(), is_refused = false
    _ = solver.unify(left, right) catch NoSolution(_) { is_refused = true }
    if not is_refused { expect_sound(solver, [(left, right)]) }
    for i, answer in candidates {
      value = normal_form(right, answer) catch _ { continue }

      // With nothing solved, what waits has to say just what the equation did.
      if not is_refused and solver.solutions().is_empty() {
        expect (value == lefts[i])
          == solver.waiting().all(part => holds((part.left, part.right), answer))
      }

      if value != lefts[i] { continue }
      if is_refused {
        panic("{left} = {right} was refused, but {answer} solves it")
      }

      expect_instance(solver, answer)
    }
  }
}

test "every small answer for two unknowns is an instance of the solution" {
  set_time_limit(120s)
  left = parse(each("?F", "?F #0", "?F #1 #0", "?F #0 #0", "?F c", "?F ?G", "?F (?G #0)"))
  values =
    terms_up_to(2, [parse("c")], 0) + [parse(`\x y. x`), parse(`\x y. y`), parse(`\x. c x x`)]
  candidates = values.flat_map(f => values.map(g => Map.of_pairs([
    (Unknown.named("F"), f),
    (Unknown.named("G"), g),
  ])))
  lefts = candidates.map(answer => normal_form(left, answer))
  var checked = 0
  for right in terms_up_to(4, [parse("c"), parse("?F"), parse("?G")], 2) {
    var solver = Solver<Text>.new(), is_refused = false
    _ = solver.unify(left, right) catch NoSolution(_) { is_refused = true }
    if not is_refused { expect_sound(solver, [(left, right)]) }
    for i, answer in candidates {
      if normal_form(right, answer) != lefts[i] { continue }
      if is_refused {
        panic("{left} = {right} was refused, but {answer} solves it")
      }

      expect_instance(solver, answer)
      checked += 1
    }
  }

  expect checked > 500
}

// How terms are drawn. Unknowns are patterns of `arity` arguments, apart from a share of `oddness`.
pub data Mix { oddness: F64, arity: Size = 2 }

// Returns a term with no beta redex.
pub fn any_term(edit rng: random.Rng, height: Int, scope: Size, mix: Mix) -> Expression {
  if height > 0 and rng.chance(0.2) {
    return Term.function(any_term(edit rng, height - 1, scope + 1, mix))
  }

  variables = List.filled_by(scope, index => Expression.variable(index))
  var head = Expression.constant("c")
  if rng.chance(0.5) {
    head = Term.unknown(Unknown.named(names[rng.below(names.size)]))
    if not rng.chance(mix.oddness) {
      return head.applied_to(rng.sample(variables, min(scope, mix.arity)))
    }
  } else if scope > 0 and rng.chance(0.4) {
    head = variables[rng.below(scope)]
  }

  count = if height > 0 { rng.below(mix.arity + 1) } else { 0 }
  head.applied_to(List.filled_by(count, _ => any_term(edit rng, height - 1, scope, mix)))
}

test "solved equations hold, and those that are refused change nothing" {
  set_time_limit(120s)
  mix = Mix { oddness: each(0.0, 0.4) }
  var rng = random.new(2), solved = 0
  for _ in 0..3_000 {
    var solver = Solver<Text>.new(max_steps: 10_000), equations = List<Equation>()
    for _ in 0..4 {
      equation = (any_term(edit rng, 2, 3, mix), any_term(edit rng, 2, 3, mix))
      before = (solver.solutions(), solver.waiting())
      number = solver.unify(equation.0, equation.1) catch _ {
        expect (solver.solutions(), solver.waiting()) == before
        continue
      }

      equations.push(equation)
      expect_sound(solver, equations)
      if solver.is_solved(number) { solved += 1 }
    }

    if mix.oddness == 0.0 { expect solver.waiting().is_empty() }
  }

  expect solved > 2_000
}

// Returns values for all of the unknowns.
pub fn any_answer(edit rng: random.Rng, bodies: [Expression], arity: Size) -> Values {
  Map.of(
    names,
    name => (Unknown.named(name), Term.functions(arity, bodies[rng.below(bodies.size)])),
  )
}

// Applies the answer at some of the places where it applies, which leaves an equal term.
pub fn partly_applied(edit rng: random.Rng, term: Expression, answer: Values) -> Expression {
  match term.shape {
    :unknown(unknown) if rng.chance(0.6) => answer.get(unknown) else term
    :function(body) => Term.function(partly_applied(edit rng, body, answer))
    :application(function, argument) => Term.application(
      partly_applied(edit rng, function, answer),
      partly_applied(edit rng, argument, answer),
    )
    else => term
  }
}

test "equations with a known answer are never refused, and the answer is never ruled out" {
  set_time_limit(120s)
  mix = Mix { oddness: each(0.0, 0.4), arity: each(2, 3, 4) }
  bodies = terms_up_to(each(1, 3), [parse("c")], mix.arity)
  var rng = random.new(3), checked = 0
  for _ in 0..1_000 {
    answer = any_answer(edit rng, bodies, mix.arity)

    // Terms that the answer happens to make equal give the equations between unknowns.
    terms = List
      .filled_by(12, _ => any_term(edit rng, 2, mix.arity + 1, mix))
      .filter_map(term => some((term, normal_form(term, answer))) catch _ { none })
    var solver = Solver<Text>.new(), equations = List<Equation>()
    for (term, value) in terms {
      (twin, _) = terms.last_where(((_, other)) => other == value) else panic("it has itself")
      right = if rng.chance(0.15) { partly_applied(edit rng, twin, answer) } else { twin }
      _ = solver.unify(term, right)
      equations.push((term, right))
      expect_instance(solver, answer)
      checked += 1
    }

    expect_sound(solver, equations)
  }

  expect checked > 10_000
}
