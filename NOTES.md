# Notes

## Open questions
- **Does "equal after reduction" include eta?** We take it that it does, as Miller's algorithm does, so `\x. f x` equals `f`.
- **What happens to a term that reduces forever?** The spec's terms have no types, so `(\x. x x) (\x. x x)` is one. A call gives up after a number of steps that the caller can set, and never reports that as "no solution".
- **Does a solution that reduces forever count?** We take it that it doesn't, since no solution may contain itself. Otherwise a fixed point would solve `?F = f ?F`. Rule 4 is about values that have a normal form.
- **Should arguments be removed from an unknown that isn't a pattern?** We take it that they shouldn't, since the spec postpones what's outside the pattern. So `?F = f (?G x x)` and `?F = f (?G x a)` wait, although ?G can't use x. Some solvers prune these too.
- **Should made-up unknowns be unique across solvers?** Each solver counts from `?#0`, so terms from two answers can share an unknown by accident, and equations about them may then be refused or given a less general solution. The alternative is for the caller to give each solver a prefix of its own.
- **Should a refused call use up the unknowns that it made up?** It doesn't, by rule 6. So a `NoSolution` may mention an unknown that `fresh` or pruning later makes again, and a later `apply` on its terms would fill that with something unrelated. The alternative is to let a refusal advance the numbering.
- **How large are the problems?** The spec gives no sizes, and README.md lists the costs that grow faster than the input. 4,000 unknowns that equal one solved term of 16,000 nodes take 1.5 GB. Filling, one at a time, 4,000 unknowns in one waiting part takes 5 s. Asking `is_solved` of 80,000 equations that all wait takes 11 s. Curing the first means letting a solution refer to earlier ones, which changes the occurs check, pruning and their proofs.

## Rules that must always hold
1. When I apply the solutions, both sides of every solved equation are equal after reduction, apart from bound names.
2. No solution mentions a variable outside its scope.
3. No solution contains itself, directly or through other solutions.
4. Nothing is guessed. Every way of satisfying my equations is an instance of the solutions that I get, and equations that can be satisfied are never refused.
5. An equation waits only while it's outside the pattern, and it's never lost: it's either solved or handed back to me.
6. An equation that's refused leaves my solver as it was.

## Other rules
- A pattern is solved even if the other side holds unknowns that aren't patterns, as in `?F x = f (?G a)`, unless it would take a guess about what those do with their arguments.
- The parts of an equation that are patterns are solved, and pruned, even if other parts have to wait.
- Parts that wait aren't compared with each other, so `?F a = a` and `?F a = b` both wait.
- An equation outside the pattern is solved, with nothing filled, once its sides reduce to the same term.
- An unknown that recurs as a pattern is refused, unless eta flattens the recurrence to a variable, as `\x. x` does in `?F x y = x (?F y)`. That can't happen with simple types. When the one possible solution of that kind fails, the reason given is how it failed.
- The terms of a `NoSolution` for a mismatch are only reduced as far as their heads, so their arguments may still mention solved unknowns. Those of any `NoSolution` may mention unknowns that the refused call made up.
- Which of two equal unknowns is solved in terms of the other isn't promised.
- `solutions()` includes the unknowns that the solver made up and then solved.
- An unknown that one solver made up may be given to another, which then never makes up the same one. If it has already, they count as the same unknown. `solve` looks at all of its equations first, so it never makes up one of theirs.
