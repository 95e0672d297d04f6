// A generic function is only proved for the types that something gives it, so this file uses every
// public call with constants of type Text. The package's users can't import it.

import ./unify { Answer, Definitions, Equation, Solver, Term }

pub fn solve(equations: [Equation<Text>]) -> Answer<Text> { unify.solve(equations) }

pub fn use_solver(edit solver: Solver<Text>, term: Term<Text>) -> Term<Text>? {
  unknown = solver.fresh()
  number = solver.unify(Term.unknown(unknown), term)
  if solver.is_solved(number) { solver.solution(unknown) } else { solver.apply(term) }
}

// A program whose claims rely on the package's proves those again, for its own constants. A proof
// that only just passes for Text can fail there, so a typical type of theirs is tried too.
pub type Symbol = arrow | number(Int)

pub fn solve_symbols(equations: [Equation<Symbol>]) -> Answer<Symbol> { unify.solve(equations) }

pub fn define(edit definitions: Definitions<Text>, constant: Text, term: Term<Text>) {
  definitions.define(constant, term)
}

pub fn define_in_solver(edit solver: Solver<Text>, constant: Text, term: Term<Text>) {
  solver.define(constant, term)
}
