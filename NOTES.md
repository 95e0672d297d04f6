# Notes

## Open questions
None.

## Rules that must always hold
1. When I apply the solutions and unfold the definitions, both sides of every solved equation are equal after reduction, apart from bound names.
2. No solution, as it's handed to me, mentions a variable outside its scope, even in an argument that a definition ignores.
3. No solution contains itself, directly or through other solutions, even in an argument that a definition ignores.
4. Nothing is guessed. Every way of satisfying my equations is an instance of the solutions that I get, and equations that can be satisfied are never refused. Only terms that have a normal form count, so a fixed point doesn't solve `?F = f ?F`.
5. An equation waits only while it's outside the pattern, and it's never lost: it's either solved or handed back to me.
6. An equation that's refused leaves my solver as it was, and a definition that's refused, or runs out of steps, leaves my set or my solver as it was.
7. Unless a limit is reached, my equations are solved, left waiting or refused just as if I had written every definition out by hand. Once unfolded, the solutions are the same, apart from the choice and names of the unknowns left open.
8. No constant ever stands for a term that leads back to it.
9. A definition that I give to one solver changes no other solver, no earlier copy and no set.
10. Importing the package never stops my program from being proved or released, whatever I call my constants.
11. When only one side unfolds to an unknown, the other keeps its name, whatever the order of my definitions.
12. The reason that I'm given for a refused definition is true.
13. However deep my term is, solving gives me an answer or a failure that I can catch, in a page too.

## Other rules

### Solving and waiting
- The parts of an equation that are patterns are solved, and pruned, even if other parts have to wait. A pattern is solved even if the other side holds unknowns that aren't patterns, as in `?F x = f (?G a)`, unless it would take a guess about what those do with their arguments.
- Only patterns are pruned. So `?F = f (?G x x)` and `?F = f (?G x a)` wait, although ?G can't use x.
- Parts that wait aren't compared with each other, so `?F a = a` and `?F a = b` both wait.
- An equation outside the pattern is solved, with nothing filled, once its sides reduce to the same term.
- An unknown that recurs as a pattern is refused, unless eta flattens the recurrence to a variable, as `\x. x` does in `?F x y = x (?F y)`. That can't happen with simple types. When the one possible solution of that kind fails, the reason given is how it failed.
- The terms of a `NoSolution` for a mismatch are only reduced as far as their heads, so their arguments may still mention solved unknowns.
- Which of two equal unknowns is solved in terms of the other isn't promised, and may depend on the order of the definitions.
- The known limits and the other costs that README.md lists are accepted.

### Unknowns that a solver makes up
- `solutions()` includes those that were made up and then solved.
- A refused call uses up none of their numbers. So a `NoSolution` may mention one that the refused call made up, and that `fresh` or pruning later makes again.
- One that a solver made up may be given to another, which then never makes up the same one, unless it has already. `solve` looks at all of its equations first, so it never makes up one of theirs.

### Defining
- A solver reads a definition's term, within its own `max_steps`, before it refuses the constant as `:used_in_equation`. Looking through the equations costs no steps.
- When an equation rules its constants out as `:used_in_equation`, it does so for good, even for one that reduction drops. The solver has acted on them standing for nothing, so a definition could break rules 4, 5 and 7. Some harmless ones are refused too, such as that of `c` after `?X = c`. An equation that held already, such as `c = c`, rules out nothing. Nor does one that failed, or a term that was only applied.

### Unfolding
- An argument that a definition ignores causes no refusal, pruning or waiting, and an unknown that's only there isn't a blocker.
- A name is equal to itself without being unfolded, if its arguments are identical once the solutions are put in, however those were reached. Arguments that are written identically always are, even if they'd reduce forever. Comparing through a solution that has no normal form can take most of a call's steps, and the name is then unfolded with the rest.
- When both sides start with the same name and their arguments differ, both are unfolded, so `first ?X b = first a c` gives `?X := a`. That comes before rule 11, so `id ?X = id nats` gives `?X := nats`.

### Keeping names
- A solution keeps each name in the term that solved it, unless the name's arguments mention the unknown, or a variable that the unknown can't see. So `?X = pair nats (first a ?X)` gives `?X := pair nats a`. Waiting parts and refusals keep the names that the solver didn't have to look inside.
- The arguments of a name that's kept are reduced, even if it ignores them. So `?X = first a ((\x. x x) (\x. x x))` runs out of steps, though it's solved when written out. `?X = first a loop` is solved.
- By rule 11, `id (id ?X) = nats` gives `?X := nats`. The rule holds for a part that waits too, and for an unknown that's inside functions once it's unfolded. That gives way to one that isn't, so `id ?X = first ?Y` gives `?X := first ?Y`. If a side is written as a function, the rule applies to the bodies.
- `id ?Y = ?X` gives `?X := id ?Y`. But while any part waits, the unknown that's solved is the one that would be with the name written out, here ?Y, since rule 7 depends on the order of retries.
- The solver looks for 10,000 steps to see whether a name hides an unknown, so `?X = loop ?Y` is solved. If a name takes longer to turn into an unknown, the other side may lose its name despite rule 11. Against a bare unknown the slow name is kept, and waiting parts may later be retried in another order than if it were written out. That can change which of them are solved or refused, so it counts as a limit in rule 7.
- A waiting part may be inside more functions than it would be if written out, or fewer. It has the same answers either way.
