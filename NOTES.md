# Notes

## Open questions
None.

## Rules that must always hold
1. When I apply the solutions and unfold the definitions, both sides of every solved equation are equal after reduction, apart from bound names.
2. No solution, as it's handed to me, mentions a variable outside its scope, even in an argument that a definition ignores.
3. No solution contains itself, directly or through other solutions, even in an argument that a definition ignores.
4. Nothing is guessed. Every way of satisfying my equations is an instance of the solutions that I get, and equations that can be satisfied are never refused.
5. An equation waits only while it's outside the pattern, and it's never lost: it's either solved or handed back to me.
6. An equation that's refused leaves my solver as it was, and a definition that's refused, or runs out of steps, leaves my set or my solver as it was.
7. Unless a limit is reached, my equations are solved, left waiting or refused just as if I had written every definition out by hand. Once unfolded, the solutions are the same, apart from the choice and names of the unknowns left open.
8. No constant ever stands for a term that leads back to it.
9. A definition that I give to one solver changes no other solver, no earlier copy and no set.
10. Importing the package never stops my program from being proved or released, whatever I call my constants.
11. When only one side unfolds to an unknown, the other keeps its name, whatever the order of my definitions.
12. The reason that I'm given for a refused definition is true.
13. However deep my term is, solving gives me an answer or a failure that I can catch, in a page too.

## Other rules
- "Equal after reduction" includes eta, so `\x. f x` equals `f`.
- A term that reduces forever runs out of steps, and that's never reported as "no solution".
- An answer has a normal form, so a fixed point doesn't solve `?F = f ?F`. Rule 4 is about such answers.
- Only patterns are pruned. So `?F = f (?G x x)` and `?F = f (?G x a)` wait, although ?G can't use x.
- Each solver numbers the unknowns that it makes up from `?#0`, so terms from two answers can share one by accident.
- A refused call uses up no numbers. So a `NoSolution` may mention an unknown that `fresh` or pruning later makes again.
- The costs that README.md lists are acceptable. 4,000 unknowns that equal one solved term of 16,000 nodes take 1.5 GB. Filling, one at a time, 4,000 unknowns in one waiting part takes 5 s. Asking `is_solved` of 80,000 equations that all wait takes 11 s. Remembering the constants of equations may take what it does today, and copying a solver may take time for each unknown that's solved.
- A pattern is solved even if the other side holds unknowns that aren't patterns, as in `?F x = f (?G a)`, unless it would take a guess about what those do with their arguments.
- The parts of an equation that are patterns are solved, and pruned, even if other parts have to wait.
- Parts that wait aren't compared with each other, so `?F a = a` and `?F a = b` both wait.
- An equation outside the pattern is solved, with nothing filled, once its sides reduce to the same term.
- An unknown that recurs as a pattern is refused, unless eta flattens the recurrence to a variable, as `\x. x` does in `?F x y = x (?F y)`. That can't happen with simple types. When the one possible solution of that kind fails, the reason given is how it failed.
- The terms of a `NoSolution` for a mismatch are only reduced as far as their heads, so their arguments may still mention solved unknowns. Those of any `NoSolution` may mention unknowns that the refused call made up.
- Which of two equal unknowns is solved in terms of the other isn't promised.
- `solutions()` includes the unknowns that the solver made up and then solved.
- An unknown that one solver made up may be given to another, which then never makes up the same one. If it has already, they count as the same unknown. `solve` looks at all of its equations first, so it never makes up one of theirs.

With definitions:
- A definition is refused for the first of these that applies: its constant is already defined, its constant is mentioned in its term or in an earlier definition, its term has a variable from outside, or its term has an unknown. Defining reduces nothing.
- Defining may run out of steps, since it visits every node of its term, and shared parts can make that huge.
- A solver has the definitions that it began with and those that it was given since, however the set grows. A definition isn't an equation, and takes no number.
- A solver refuses what a set of its definitions would, with the same reason, and an unknown counts even if it's solved. Only after those reasons, and after reading the term within its own `max_steps`, does it refuse a constant that its equations mention, as `:used_in_equation`.
- That refusal is there because the solver has acted on the constant standing for nothing, so accepting could break rules 4, 5 and 7. Some harmless definitions are refused too, such as that of `c` after `?X = c`.
- An equation that filled an unknown or left a part waiting counts as a mention for good, even where reduction drops the constant. One that already held, such as `c = c`, doesn't count. Nor does one that failed, or a term that was only applied. Looking through the equations costs no steps.
- The arguments of a name that's kept are reduced, even if it ignores them. So `?X = first a ((\x. x x) (\x. x x))` runs out of steps, though it's solved when written out. `?X = first a loop` is solved.
- The solver looks for 10,000 steps to see whether a name hides an unknown, so `?X = loop ?Y` is solved. If a name takes longer to turn into an unknown, it's kept, and waiting parts may later be retried in another order than if it were written out. That can change which of them are solved or refused, so it counts as a limit in rule 7.
- An argument that a definition ignores causes no refusal, pruning or waiting, and an unknown that's only there isn't a blocker.
- A solution keeps the names in the term that solved it. One may only be unfolded if its arguments mention the unknown, or a variable that the unknown can't see. `apply` keeps names, and waiting parts and refusals keep those that the solver didn't have to look inside.
- When both sides start with the same name and their arguments differ, both are unfolded, so `first ?X b = first a c` gives `?X := a`. That comes before rule 11, so `id ?X = id nats` gives `?X := nats`.
- Rule 11 holds for a part that waits too, and for an unknown that's inside functions once it's unfolded. That gives way to one that isn't, so `id ?X = first ?Y` gives `?X := first ?Y`. If a side is written as a function, the rule applies to the bodies. If a side takes over 10,000 steps to show its unknown, the other may lose its name.
- `id ?Y = ?X` gives `?X := id ?Y`. But while any part waits, the unknown that's solved is the one that would be with the name written out, here ?Y, since rule 7 depends on the order of retries.
- A waiting part may be inside more functions than it would be if written out, or fewer. It has the same answers either way.
- A name is equal to itself without being unfolded, if its arguments are identical once the solutions are put in, however those were reached. Arguments that are written identically always are, even if they'd reduce forever. Comparing through a solution that has no normal form can take most of a call's steps, and the name is then unfolded with the rest.
- Unfolding counts toward the limits on steps and depth, so `p18 nats = p18 (list nat)` may run out of steps, if each `p` uses the last one twice.
