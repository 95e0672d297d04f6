// Solves for unknown functions in terms that bind variables, by Miller's pattern unification.

pub module

import ./terms

pub type Index = terms.Index

pub type Term<C: Owned> = terms.Term<C>
pub type Shape<C: Owned> = terms.Shape<C>
pub type Unknown = terms.Unknown
