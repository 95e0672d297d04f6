// Compares a solver that has definitions with one that's given the same equations written out.

import random
import unify { Definitions, OutOfSteps, Solver, Term, Unknown, parse }
import ../model { normal_form, written_out }
import ./generators { names }
import ./helpers { BadDefinition, Equation, Expression, NoSolution, equation }
import ./judging { subterms }

// Each is a name, how many arguments it's usually given, and its term.
const shapes: List<(Text, Size, Text)> = [
  ("nats", 0, "c nat"),
  ("id", 1, `\x. x`),
  ("first", 2, `\x y. x`),
  ("second", 2, `first id`),
  ("twice", 2, `\f x. f (f x)`),
  ("apply", 2, `\f x. f (id x)`),
  ("flip", 3, `\f x y. f y x`),
  ("both", 2, `\f x. f x x`),
  ("cons", 2, `\x y. c x y`),
  ("wrap", 2, `\x y. cons (first x y) nats`),
  ("at_nats", 1, `\f. f nats`),
]

// Returns the definitions as the model takes them, and as a solver does.
fn defined() -> (Map<Text, Expression>, Definitions<Text>) {
  terms = Map.of(shapes, ((name, _, term)) => (name, parse(term)))
  var definitions = Definitions<Text>.new()
  for name, term in terms { definitions.define(name, term) }

  (terms, definitions)
}

// Returns a term whose unknowns are mostly applied to variables, which names often disguise.
fn any_named(edit rng: random.Rng, height: Int, scope: Size) -> Expression {
  if height > 0 and rng.chance(0.12) {
    return Term.function(any_named(edit rng, height - 1, scope + 1))
  }

  variables = List.filled_by(scope, index => Expression.variable(index))
  if rng.chance(0.4) {
    arguments = rng.sample(variables, rng.below(3)).map(variable => {
      match rng.below(12) {
        0 => any_named(edit rng, height - 1, scope)
        1 => parse(["id", "apply", "twice id"][rng.below(3)]).applied_to([variable])
        2 => parse("first").applied_to([variable, any_named(edit rng, height - 1, scope)])
        else => variable
      }
    })

    return Expression.unknown(Unknown.named(names[rng.below(names.size)])).applied_to(arguments)
  }

  var head = if rng.chance(0.5) { parse("c") } else { variables[rng.below(scope)] }
  var count = rng.below(3)
  if rng.chance(0.7) {
    (name, arity, _) = shapes[rng.below(shapes.size)]
    head = parse(name)
    if rng.chance(0.85) { count = arity }
  }

  if height <= 0 { return head }
  head.applied_to(List.filled_by(count, _ => any_named(edit rng, height - 1, scope)))
}

// Says what became of an equation, and of those before it.
fn verdict(edit solver: Solver<Text>, left: Expression, right: Expression) -> Text {
  _ = solver.unify(left, right) catch NoSolution(conflict) {
    return "refused: {conflict.origin} {conflict.reason.name}"
  }

  "solved: {List.filled_by(solver.equation_count, number => solver.is_solved(number))}"
}

// Returns the unknowns' values, and then the sides of the parts that wait, all unfolded.
fn state(solver: Solver<Text>) -> List<Expression> {
  sides = solver.waiting().flat_map(part => [part.left, part.right].map(side => side))
  (names.map(name => parse("?{name}")) + sides).map(term => solver.apply_unfolded(term))
}

// Checks that filling the unknowns in `general` can give `specific`, whose own are left alone.
fn expect_matches(general: [Expression], specific: [Expression]) {
  unknowns = specific.flat_map(subterms).filter_map(part => {
    if part.shape is :unknown(unknown) { unknown } else { none }
  })

  frozen = Map.of(unknowns, unknown => (unknown, Expression.constant("{unknown}")))
  targets = specific.map(term => normal_form(term, frozen))

  var matcher = Solver<Text>.new()
  for at in 0..names.size { _ = matcher.unify(general[at], targets[at]) }
  expect general.map(term => normal_form(term, matcher.solutions())) == targets
}

fn expect_well_formed(solver: Solver<Text>, terms: Map<Text, Expression>) {
  solutions = solver.solutions()
  for unknown, solution in solutions {
    expect solution.scope == 0
    expect not subterms(solution).any(part => part.shape is :unknown(u) and solutions.has(u))
    expect solver.apply_unfolded(Term.unknown(unknown)) == normal_form(written_out(solution, terms))
  }
}

test "equations fare just as they do with every definition written out" {
  set_time_limit(120s)
  (terms, definitions) = defined()
  height = each(1, 2, 3)
  var rng = random.new(11), counts = Map<Text, Int>()
  for _ in 0..4_000 {
    var named = Solver<Text>.new(100_000, definitions), plain = Solver<Text>.new(100_000)
    for _ in 0..5 {
      (left, right) = (any_named(edit rng, height, 2), any_named(edit rng, height, 2))

      // Terms that reduce forever reach a limit.
      (plain_left, plain_right) = (written_out(left, terms), written_out(right, terms))
      _ = (normal_form(plain_left), normal_form(plain_right)) catch _ { continue }
      (expected, plain_state) = (
        verdict(edit plain, plain_left, plain_right),
        state(plain),
      ) catch _ {
        break
      }

      actual = verdict(edit named, left, right)
      expect actual == expected
      counts.increment(actual.cut(':').0)
      if not named.waiting().is_empty() { counts.increment("waiting") }

      expect_well_formed(named, terms)
      expect_matches(state(named), plain_state)
      expect_matches(plain_state, state(named))
      expect named.waiting().map(part => part.blockers.size)
        == plain.waiting().map(part => part.blockers.size)
    }
  }

  expect counts.size == 3 and counts.all((_, count) => count > 1_000)
}

// Longer random runs found these, when a name could change the order of retries.
const retried: List<List<Text>> = [
  ["both (?I #0) nats = #1 c", "?G = c", `apply ?I nats = \x. ?F #0`, "id ?I = ?F", `\x. ?G = ?F`],
  [
    "?H = twice ?F (id ?I (?I #1))",
    `first ?H (\x. ?I x (?H #1)) = both (id ?G (?G (id #0))) (twice (?I (twice id #1) #0) at_nats)`,
    `apply (\x. ?G) (id cons) = ?I`,
    "?I = twice (both ?F ?F) (flip both wrap #0)",
    `\x y. c = ?I`,
  ],
]

test "waiting parts are retried in the order that they would be if written out" {
  (terms, definitions) = defined()
  var named = Solver<Text>.new(definitions: definitions), plain = Solver<Text>.new()
  for text in retried[each(0..retried.size)] {
    Equation { left, right } = equation(text)
    expect verdict(edit named, left, right)
      == verdict(edit plain, written_out(left, terms), written_out(right, terms))
  }
}

test "a term that an unknown can contain is its solution, with every name" (seed: u32) {
  (_, definitions) = defined()
  var rng = random.new(seed)
  for _ in 0..20 {
    (pattern, term) = (parse("?New #0 #1"), any_named(edit rng, 3, 2))
    var solver = Solver<Text>.new(definitions: definitions)
    _ = solver.unify(pattern, term)
    expect solver.apply(pattern) == normal_form(term)
  }
}

test "running out of steps while unfolding changes nothing that follows" (seed: u32) {
  (_, definitions) = defined()
  var rng = random.new(seed)
  var solver = Solver<Text>.new(100_000, definitions), untouched = copy solver
  for _ in 0..8 {
    (left, right) = (any_named(edit rng, 2, 2), any_named(edit rng, 2, 2))
    _ = untouched.unify(left, right) catch _ { continue }

    // Any other failure would be a limit that was reported as something else.
    solver.max_steps = 0
    loop {
      _ = solver.unify(left, right) catch OutOfSteps(_) {
        solver.max_steps += 1 + solver.max_steps / 10
        continue
      }

      break
    }

    solver.max_steps = untouched.max_steps
    expected = (untouched.solutions(), untouched.waiting()) catch _ { break }
    expect (solver.solutions(), solver.waiting()) == expected
  }
}

test "equations fare as if each definition had been there from the start, and written out" {
  set_time_limit(120s)
  height = each(0, 1, 2)
  var rng = random.new(12), counts = Map<Text, Int>()
  for _ in 0..2_000 {
    var running = Solver<Text>.new(100_000), added = List<(Expression, Expression, Text)>()
    var terms = Map<Text, Expression>(), definitions = Definitions<Text>.new()
    for (name, _, text) in shapes {
      // The equations use names whether or not they're defined yet, and some hold already.
      if rng.chance(0.5) {
        left = any_named(edit rng, height, 2)
        right = if rng.chance(0.3) { left } else { any_named(edit rng, height, 2) }
        outcome = verdict(edit running, left, right) catch _ { continue }
        if outcome.starts_with("solved") { added.push((left, right, outcome)) }
      }

      term = parse(text)
      running.define(name, term) catch BadDefinition(_) {
        counts.increment("refused")
        continue
      }

      definitions.define(name, term)
      terms[name] = term
      sides = added.flat_map(((left, right, _)) => [left, right].map(side => side))
      if sides.flat_map(subterms).has(parse(name)) { counts.increment("mentioned") }
    }

    // Terms that reduce forever reach a limit.
    plain_sides =
      added.map(((left, right, _)) => [left, right].map(side => written_out(side, terms)))
    _ = plain_sides.flat_map(sides => sides.map(side => normal_form(side))) catch _ { continue }
    var early = Solver<Text>.new(100_000, definitions), plain = Solver<Text>.new(100_000)
    for at, (left, right, outcome) in added {
      expect verdict(edit early, left, right) == outcome
      expect verdict(edit plain, plain_sides[at][0], plain_sides[at][1]) == outcome
    }

    plain_state = state(plain) catch _ { continue }
    expect (running.solutions(), running.waiting()) == (early.solutions(), early.waiting())
    expect_matches(state(running), plain_state)
    expect_matches(plain_state, state(running))
    if not running.waiting().is_empty() { counts.increment("waiting") }
  }

  expect counts.size == 3 and counts.all((_, count) => count > 50)
}
