// Solves for unknown functions in terms that bind variables, by Miller's pattern unification.

pub module

import scan
import ./reduce
import ./simplify
import ./solver
import ./syntax
import ./terms

pub type Term<C: Owned> = terms.Term<C>
pub type Shape<C: Owned> = terms.Shape<C>
pub type Index = terms.Index
pub type Unknown = terms.Unknown

pub type Solver<C: Owned> = solver.Solver<C>
pub type Waiting<C: Owned> = solver.Waiting<C>

pub type NoSolution<C: Owned> = solver.NoSolution<C>
pub type Conflict<C: Owned> = solver.Conflict<C>
pub type Reason = simplify.Reason
pub type OutOfSteps = reduce.OutOfSteps

// Reads a term such as `\x y. ?F x (succ y)`. README.md has the syntax.
pub fn parse(text: Str) -> Term<Text> fails scan.ParseError | TooDeep { syntax.parse(text) }
