// A proof tool applies induction to a goal, and has to work out what the rule's ?P stands for.

import unify { Definitions, Equation, Solver, parse }

type NoSolution = unify.NoSolution<Text>

fn report(solver: Solver<Text>) {
  for unknown, solution in solver.solutions() { Console.print("  {unknown} := {solution}") }
  for part in solver.waiting() { Console.print("  waiting: {part.left} = {part.right}") }
}

fn equate(edit solver: Solver<Text>, left: Str, right: Str) {
  Console.print("{left} = {right}")
  _ = solver.unify(parse(left), parse(right)) catch NoSolution(conflict) {
    Console.print("  {conflict}")
    return
  }

  report(solver)
}

fn main() {
  // A rule that needs just one equation can be matched in one call.
  (rule, goal) = (parse("equal ?A ?A"), parse("equal zero ?Answer"))
  for unknown, solution in unify.solve([Equation { left: rule, right: goal }]).solutions {
    Console.print("By reflexivity, {unknown} := {solution}")
  }

  var definitions = Definitions<Text>.new()
  definitions.define("one", parse("succ zero"))
  var solver = Solver<Text>.new(definitions: definitions)

  // The name is unfolded to match `succ ?Low`, and kept in the solution of ?High.
  equate(edit solver, "less one one", "less (succ ?Low) ?High")

  // The base case alone doesn't say which zeros ?P abstracts, so it waits.
  equate(edit solver, "?P zero", "equal (plus zero zero) ?Sum")

  // The conclusion is a pattern. It fills ?P, which wakes the base case.
  equate(edit solver, `all \n. ?P n`, `all \m. equal (plus m zero) m`)

  // ?Limit isn't applied to n, so it can't depend on it.
  equate(edit solver, `all \n. less n ?Limit`, `all \n. less n (succ n)`)

  // Neither can ?Bound, then, so its first argument is removed.
  equate(edit solver, `\n k. ?Limit k`, `\n k. succ (?Bound n k)`)

  // A helper can be defined along the way, before any equation uses it.
  solver.define("two", parse("succ one"))
  equate(edit solver, "two", "succ ?Half")

  Console.print("The step to prove is {solver.apply(parse(`\n. implies (?P n) (?P (succ n))`))}")
}
