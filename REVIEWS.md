# Reviews
Bugs 1 and 4 of the first review and bugs 2, 3 and 4 of the second have since been fixed, and NOTES.md has the owner's answers on the gaps. Bugs 2 and 3 of the first, and 1 and 5 of the second, are still open.

## 2027-01-09, at ddccb72
I found four bugs, and no wrong solution or wrong refusal of an equation.

**What I tried,** all from programs that import the package:
- About 239,000 random sessions that define as they go, with names that drop, swap or repeat their arguments. Half were built from a known answer. Each was compared with the same session written out, and checked by a separate reducer. None differed, leaving out the 110 that reached a limit.
- README.md's four examples, and eight other programs with different types of constant, through `stet run` or `stet prove`.
- Ten thousand turns of defining and solving, with chains of aliases, waiting parts and copies. One large set serving many solvers. Odd text for `parse`.
- Time and memory against 31a1994, the commit before the ticket, for programs that define nothing.

### Bugs, worst first
**1. README.md's own example can no longer be proved or released.**
- Input: make a project with `stet new DIR tool`, empty src/ and test/, and `stet add` this package as `local/unify`. Make the example under "Adding equations as they come" its src/main.stet, unchanged. Run `stet prove` or `stet release`.
- Right answer: both pass, as they do with the package at 31a1994. The example defines nothing, and the ticket says that such a program "compiles as it is, with the same answers and guarantees".
- What happened: ``solver.stet:119: not proved: `Solver.unify` couldn't be proved to preserve it. The search reached its limit where the function fails at line 300``, for `Solver.unify<Symbol>`, and then `The release wasn't built`. It failed in two fresh projects, and with `--thorough`. Ten other importers passed, even this one with its cases renamed to `yes | no`, so a user can't tell which programs will fail.

**2. At some sizes of a set, every solver's first definition is thousands of times slower.**
- Input: a set of n definitions, `d1` as `list d0` up to `dn`. Then 10,000 times, make a solver from the set, define `h` as `list d1` on it, and solve `h = list ?E`.
- Right answer: about 0.02 s for the 10,000, which is what n = 11,332 and n = 108,966 take. README.md says that a large set stays cheap, and that `define` stays quick when it takes turns with `unify`.
- What happened: 5.8 s for n = 11,331, and 79 s for n = 108,965. The more that each solver defines, the more sizes are slow: with 50 definitions each, n = 11,300 takes 6.1 s, against 0.4 s. Backtracking is hit too. On a solver with 108,965 definitions, 1,000 rounds of defining, solving and going back to a copy take 6.5 s, against 0.002 s with one definition more.

**3. `max_steps` doesn't limit the work when an unknown is solved by a name.**
- Input: define `d0` as `a`, `d1` as `d0`, and so on up to `d10000`. With `max_steps` of 20, solve `?X1 = d10000`, `?X2 = d10000`, and so on for 100,000 unknowns.
- Right answer: about 0.1 s, as with `d0` on the right. README.md says that work on an equation stops after `max_steps` visits to nodes, that "unfolding counts too", and that a name is only unfolded where it has to be. NOTES.md allows 10,000 steps of looking for a hidden unknown, but doesn't say that they're on top of `max_steps`, or that each unknown that's filled spends them.
- What happened: all were solved, in 25 s. One call can do it too. Let `k` be `(\x. x x) (\x. x x)`, and equate `p T a` with `p U b`, where T is a balanced tree of `p` over 500,000 unknowns, and U is the same tree over `k`. With the default limit, that takes 58 s to run out of steps, against 1 s if `k` is `a`.

**4. A refused definition's message gives a false reason.**
- Input: on a new solver, solve `?X = c`, define `c` as `a`, and print the `BadDefinition`.
- Right answer: a message that's true. There are no definitions and `a` doesn't mention `c`. It was refused because of equation 0.
- What happened: `c can't be defined, since its own term or an earlier definition mentions it`.

### Gaps for the owner to decide
README.md or NOTES.md names both of these. I left out the costs and limits that you've already settled.
- **A program that never defines anything now pays for `Solver.define`,** though the ticket asks for "much the same speed". 100,000 equations that each fill one unknown, with 1,000 constants on each side, went from 13 MB to 4.1 GB. With 32 on each side, drawn from only 17 different ones, they went from 13 MB to 122 MB. Time can be worse than README.md says, too. With qualified names (a `List<Text>`) as constants, 16 different ones add about 50%, not a quarter, and 17 add 80% or more. Is that acceptable?
- **A constant can't be defined once an equation has used it,** which is the open question in NOTES.md. The ticket lists no such refusal. It happens even if no solution or waiting part has the constant, as after `pair ?X c = pair a c` or `?Z = (\x. a) c`. So a type checker that checks a recursive helper's body before defining it, or that meets any other use first, has to start a new solver. The reason is the same `:already_mentioned` as for a definition that leads back to itself, so the caller can't tell the two apart.

## 2027-01-09, second review, at c4c89f2
I found five more bugs, and no wrong solution or wrong refusal. The code hasn't changed since the review above, so its four still stand.

**What I tried,** from importers, and where that review didn't look:
- Whether names are kept, and unfolded only where that's needed, when the same equation is reached in different ways.
- 600,000 random sessions, of 4.2 million equations, with and without definitions. Adding a waiting part again never advanced it, and its blockers were in it. A refused equation left no trace, and every side that was printed read back. No verdict differed from the written-out one, and no limit was reached only with names. A session stopped where the written-out one reached a limit.
- Long chains of unknowns, copies of a large solver, and terms with 3 million arguments or parameters.
- The deepest terms in tasks and in a web page, a solver as a `const`, and constants that hold terms. There's no Chromium here, so the page ran only in `stet test`'s simulated browser.

### Bugs, worst first
Bugs 2, 3 and 5 and the second gap define these, in this order: `id` as `\x. x`, `first` as `\x y. x`, `dup` as `\x. pair x x`, `loop` as `(\x. x x) (\x. x x)`, `p0` as `\x. x` and `q0` as `\x. a`. Then `p1` is `\x. pair (p0 x) (p0 x)`, `q1` is the same over `q0`, and so on.

**1. Reading the solutions takes minutes when unknowns become equal through ones that are filled later.**
- Input, with no definitions: `?X0 = ?K0 ?X1`, `?X1 = ?K1 ?X2`, and so on for 60,000 equations. Then `?Ki = \x. x` for each, and `solutions()`.
- Right answer: about 0.03 s, which it takes if the ?Ks are filled first. Every solution is a lone unknown or `\x. x`, so none of README.md's costs applies.
- What happened: the equations took 0.1 s, and `solutions()` took 276 s. It takes 2.4 s for 10,000 and 11 s for 20,000.

**2. A name with identical arguments runs out of steps when it's compared with itself.**
- Input: `\x. ?F x = \x. s x`, which gives `?F := s`, and then `p18 ?F = p18 s`.
- Right answer: solved at once. NOTES.md says that a name is equal to itself without being unfolded "if its arguments are identical once the solutions are put in". If the first equation is `?F = s`, the solution is the same and even `p100 ?F = p100 s` is solved.
- What happened: `OutOfSteps`. The same goes for `loop ?F = loop s`, and `p100 ?F = p100 ?G` after `?F #0 = ?G #0`, which gives `?F := ?G`.
- It can happen even if the sides are written identically. After `?G = \x. x x`, `first a (?G ?G) = first a (?G ?G)` runs out of steps, though it's solved with `first` written out.

**3. A solution loses its name, depending on the order of the definitions.**
- Input: `id (id ?X) = dup`.
- Right answer: `?X := dup`. NOTES.md says that "when only one side unfolds to an unknown, the other keeps its name", and README.md that a solution keeps each name unless its arguments mention the unknown or a variable that it can't see. That's the answer for `id ?X = dup`, and for this input if `dup` is defined before `id`.
- What happened: `?X := \x. pair x x`. `id (first ?X a) = dup` gives that too, and `id (id (?F a)) = dup` waits without its name. `id (id ?X) = loop` runs out of steps, though `id ?X = loop` is solved.

**4. In a web page, a term within the limit on depth overflows the stack.**
- Input: a page from `stet new DIR web` whose button calls `unify`, tried by `stet test`. Let T be `z` inside 4,000 applications of `s`. With no definitions, solve `?X = f (?G #0) T`. Or define `one` as `s z`, which isn't used, and solve `?X = T`.
- Right answer: solved, or else `TooDeep`. README.md says that the limit of 4,096 "keeps the stack from overflowing", and makes no exception for pages. In the same page with no definitions, `?X = T` is solved, and at 5,000 levels it's `TooDeep`.
- What happened: both panic with `RangeError: Maximum call stack size exceeded`. Both are solved at 3,000 levels. Native programs didn't overflow, even in tasks.

**5. An equation that only has to wait runs out of steps, if a name on its rigid side ignores an unknown.**
- Input: `?F a = q19 ?X`.
- Right answer: it waits for ?F, which one unfolding shows. README.md says that a name is "only unfolded where it has to be". `?F a = pair (q18 ?X) (q18 ?X)`, which is that unfolding, waits. So do `?F a = pair (q99 ?X) (q99 ?X)` and `?F a = q100 b`.
- What happened: `OutOfSteps`.

### Gaps for the owner to decide
README.md's costs list neither.
- **Backtracking by a copy, as README.md advises, takes time for every unknown that's been solved.** Keeping a copy before each of 100,000 equations `?Xi = a` took 344 s, against 0.07 s with no copies. For 20,000 it took 4 s. Should it be cheap, or be listed as a cost?
- **One row of names can run out of steps against itself,** where README.md only warns of two separate rows. With `nats` as `list nat`, `p18 nats = p18 (list nat)` gives `OutOfSteps`, though the arguments are equal after one unfolding. NOTES.md does say that both sides are unfolded when their arguments differ. Is that acceptable?
