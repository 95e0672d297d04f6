// Solves for unknown functions in terms that bind variables, by Miller's pattern unification.

pub module

import scan
import ./syntax
import ./terms

pub type Index = terms.Index

pub type Term<C: Owned> = terms.Term<C>
pub type Shape<C: Owned> = terms.Shape<C>
pub type Unknown = terms.Unknown

// Reads a term such as `\x y. ?F x (succ y)`. README.md has the syntax.
pub fn parse(text: Str) -> Term<Text> fails scan.ParseError | TooDeep { syntax.parse(text) }
