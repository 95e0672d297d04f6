# Notes

## Open questions
- **Does "equal after reduction" include eta?** We take it that it does, as Miller's algorithm does, so `\x. f x` equals `f`.
- **What happens to a term that reduces forever?** The spec's terms have no types, so `(\x. x x) (\x. x x)` is one. A call gives up after a number of steps that the caller can set, and never reports that as "no solution".

## Rules that must always hold
1. When I apply the solutions, both sides of every solved equation are equal after reduction, apart from bound names.
2. No solution mentions a variable outside its scope.
3. No solution contains itself, directly or through other solutions.
4. Nothing is guessed. Every way of satisfying my equations is an instance of the solutions that I get, and equations that can be satisfied are never refused.
5. An equation waits only while it's outside the pattern, and it's never lost: it's either solved or handed back to me.
6. An equation that's refused leaves my solver as it was.
