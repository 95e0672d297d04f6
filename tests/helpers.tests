// What the tests share, for writing equations and reading answers as text.

import unify { Definitions, Solver, Term, parse }

pub type Expression = Term<Text>
pub type Equation = unify.Equation<Text>
pub type NoSolution = unify.NoSolution<Text>
pub type BadDefinition = unify.BadDefinition<Text>

// Reads an equation that's written as "left = right".
pub fn equation(text: Str) -> Equation {
  (left, right) = text.cut('=')
  Equation { left: parse(left), right: parse(right else panic("an equation has two sides")) }
}

// Adds equations that are separated by semicolons.
pub fn add(edit solver: Solver<Text>, equations: Str) {
  for text in equations.split(';') {
    sides = equation(text)
    _ = solver.unify(sides.left, sides.right)
  }
}

pub fn solver_for(
  equations: Str,
  definitions: Definitions<Text> = Definitions.new(),
) -> Solver<Text> {
  var solver = Solver<Text>.new(definitions: definitions)
  add(edit solver, equations)
  solver
}

// Lists the solutions, and then the parts that wait, each after its equation's number.
pub fn describe(solver: Solver<Text>) -> Text {
  solutions = solver.solutions().map((unknown, term) => "{unknown} := {term}")
  waiting = solver.waiting()
    .map(part => "{part.origin}: {part.left} = {part.right} waits for {part.blockers}")
  (solutions + waiting).join("; ")
}

// Describes a new solver that's given the equations, or else its refusal.
pub fn outcome(equations: Str, definitions: Definitions<Text> = Definitions.new()) -> Text {
  describe(solver_for(equations, definitions)) catch NoSolution(conflict) {
    "{conflict.reason.name} in {conflict.left} = {conflict.right}"
  }
}

// Returns `s (s (… inner))`.
pub fn nested(depth: Int, inner: Expression) -> Expression {
  var term = inner
  for _ in 0..depth { term = Term.application(Term.constant("s"), term) }
  term
}

// Defines each name as its term, in this order.
pub fn definitions_of(pairs: [(Text, Text)]) -> Definitions<Text> {
  var definitions = Definitions<Text>.new()
  for (name, term) in pairs { definitions.define(name, parse(term)) }
  definitions
}

pub fn basics() -> Definitions<Text> {
  definitions_of([
    ("nats", "list nat"),
    ("id", `\x. x`),
    ("first", `\x y. x`),
    ("twice", `\f x. f (f x)`),
  ])
}

// Adds `loop`, and two rows of names that each use the last one twice: `t0` to `t100`, and the
// functions `p0` to `p100`.
pub fn examples() -> Definitions<Text> {
  var definitions = basics()
  definitions.define("loop", parse(`(\x. x x) (\x. x x)`))
  definitions.define("t0", parse("a"))
  definitions.define("p0", parse(`\x. x`))
  for i in 1..=100 {
    definitions.define("t{i}", parse("pair t{i - 1} t{i - 1}"))
    definitions.define("p{i}", parse("\\x. pair (p{i - 1} x) (p{i - 1} x)"))
  }

  definitions
}
