// Prints what becomes of equations that have a deep term, for each way of being deep and each place
// where the term can stand. test/small_stack.sh runs it.

import unify { Definitions, Equation, Solver, Term, parse }

type Expression = Term<Text>
type NoSolution = unify.NoSolution<Text>

const max_steps = 100_000

// In all of these, `_` stands for another term.
const layers = ["s _", `\x. _`, "_ a", "_ #0", "id _", `(\x. x) _`, `s ((\x y. y) #0 _)`]
const cores = ["z", "#1", "?X", "?G #0 #1"]

const equations = [
  ("?X", "_"),
  ("?F #0", "_"),
  ("?X", "f (?G #0) _"),
  ("?F a", "_"),
  ("?F _", "?F _"),
  ("?F _", "?F (id _)"),
  ("id _", "id _"),
  ("_", `\x. a`),
  (`?F #0 #1`, `(\x y. _) _`),
  (`?F #0 #1`, `c (\x. _ x)`),
]

fn put_in(template: Expression, inner: Expression) -> Expression {
  match template.shape {
    :constant("_") => inner
    :function(body) => Term.function(put_in(body, inner))
    :application(f, a) => Term.application(put_in(f, inner), put_in(a, inner))
    else => template
  }
}

fn outcome(left: Expression, right: Expression, has_definition: Bool) -> Text {
  var definitions = Definitions<Text>.new(), solver = Solver<Text>.new(max_steps)
  if has_definition {
    definitions.define("id", parse(`\x. x`))
    solver.define("id", parse(`\x. x`))
  }

  equation = Equation { left, right }
  answer = unify.solve([equation], max_steps, definitions) catch NoSolution(conflict) {
    return "{conflict}".first_bytes(60)
  }

  sizes = answer.solutions.map((_, solution) => "{solution}".size)
  "{sizes}, {answer.waiting.size} waiting, {"{solver.apply_unfolded(right)}".size}"
}

fn main() {
  depth = Env.args()[0].to_int() else panic("the argument is a depth")
  for layer in layers {
    for core in cores {
      var deep = parse(core)
      template = parse(layer)
      for _ in 0..depth { deep = put_in(template, deep) }

      Console.print("{layer} around {core}: {"{parse("{deep}")}".size catch TooDeep(_) { -1 }}")
      for (left, right) in equations {
        for has_definition in [false, true] {
          sides = (put_in(parse(left), deep), put_in(parse(right), deep))
          shown = outcome(sides.0, sides.1, has_definition) catch problem { "{problem}" }
          Console.print("  {left} = {right}: {shown}")
        }
      }
    }
  }
}
