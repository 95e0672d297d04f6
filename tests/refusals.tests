// Checks what a NoSolution says: which equation can't hold, which part of it, and why.

import random
import unify { Reason, Solver, Term, parse }
import ./generators { Mix, any_answer, any_term, terms_up_to }
import ./helpers { Equation, Expression, NoSolution }
import ./judging { holds, spine, subterms }

// The solver reports each of these whole, with its sides in this order.
const conflicts: List<(Text, Text, Reason)> = [
  ("a", "b", :mismatch),
  ("#0 a", "#1 a", :mismatch),
  ("f a", "f a ?X", :mismatch),
  ("?X #1", "f #0", :out_of_scope),
  (`f (\x. g x #2)`, "?X #0 #1", :out_of_scope),
  ("?X #0", "f (?X #1)", :contains_itself),
  ("#0 (?X #0)", "?X #0", :contains_itself),
  ("?X #0 #1", "?X #0", :contains_itself),
]

// Puts the sides in one context, which has `depth` functions around them.
fn buried(edit rng: random.Rng, equation: Equation, depth: Size) -> Equation {
  var left = equation.left, right = equation.right
  for _ in 0..depth {
    beside = any_term(edit rng, 2, 3, Mix { oddness: 0.3 })
    (before, after) = (rng.below(2), rng.below(2))
    (head, rest) = (parse("k").applied_to(List.filled(before, beside)), List.filled(after, beside))
    left = head.applied_to([Term.function(left)] + rest)
    right = head.applied_to([Term.function(right)] + rest)
  }

  Equation { left, right }
}

test "a conflict is traced to its equation and its part, even if it's only found on a retry" {
  (left, right, reason) = conflicts[each(0..conflicts.size)]
  (depth, is_delayed) = (each(0..4), each(false, true))
  var rng = random.new(6)
  for earlier in 0..5 {
    var solver = Solver<Text>.new()
    for i in 0..earlier { _ = solver.unify(parse("?Earlier{i} a"), parse("a")) }

    var last = buried(edit rng, Equation { left: parse(left), right: parse(right) }, depth)
    if is_delayed {
      // Nothing shows that this can't hold, until ?Delay is the identity.
      _ = solver.unify(parse("?Delay a").applied_to([last.left]), last.right)
      _ = solver.unify(parse("?Later a"), parse("a"))
      last = Equation { left: parse("?Delay"), right: parse(`\x y. y`) }
    }

    _ = solver.unify(last.left, last.right) catch NoSolution(conflict) {
      expect (conflict.origin, conflict.reason) == (earlier, reason)
      expect conflict.left == Term.functions(depth, parse(left))
      expect conflict.right == Term.functions(depth, parse(right))
      continue
    }

    panic("{last.left} = {last.right} wasn't refused")
  }
}

// Says whether the reason describes the sides, inside the functions that they both have.
fn describes(reason: Reason, left: Expression, right: Expression) -> Bool {
  if left.shape is :function(a) and right.shape is :function(b) { return describes(reason, a, b) }
  ((left_head, left_arguments), (right_head, right_arguments)) = (spine(left), spine(right))
  match reason {
    :mismatch => [left_head, right_head].all(head => head.shape is :constant(_) | :variable(_))
      and (left_head != right_head or left_arguments.size != right_arguments.size)
    :out_of_scope => lacks_variable(left, right) or lacks_variable(right, left)
    :contains_itself => recurs(left_head, right) or recurs(right_head, left)
  }
}

fn free_variables(term: Expression) -> List<Int> {
  match term.shape {
    :variable(index) => [index]
    :function(body) => free_variables(body).filter(index => index > 0).map(index => index - 1)
    :application(function, argument) => free_variables(function) + free_variables(argument)
    :constant(_) | :unknown(_) => []
  }
}

fn lacks_variable(pattern: Expression, other: Expression) -> Bool {
  spine(pattern).0.shape is :unknown(_)
    and free_variables(other).any(index => not free_variables(pattern).has(index))
}

fn recurs(head: Expression, other: Expression) -> Bool {
  head.shape is :unknown(_) and subterms(other).has(head)
}

test "a refusal names an equation that was open, and a part that has no answer for its reason" {
  set_time_limit(120s)
  bodies = terms_up_to(2, [parse("c")], 2)
  var rng = random.new(7), reasons = Map<Reason, Int>(), retried = 0
  for _ in 0..3_000 {
    var solver = Solver<Text>.new(max_steps: 10_000), equations = List<Equation>()
    for _ in 0..5 {
      mix = Mix { oddness: 0.4 }
      equation = Equation {
        left: any_term(edit rng, 2, 3, mix),
        right: any_term(edit rng, 2, 3, mix),
      }

      _ = solver.unify(equation.left, equation.right) catch problem {
        NoSolution(conflict) = problem else continue
        expect conflict.origin <= equations.size and not solver.is_solved(conflict.origin)
        expect describes(conflict.reason, conflict.left, conflict.right)

        // The part has no variable that its equation doesn't.
        whole = equations.get(conflict.origin) else equation
        variables = free_variables(whole.left) + free_variables(whole.right)
        expect (free_variables(conflict.left) + free_variables(conflict.right)).all(
          index => variables.has(index)
        )

        for _ in 0..3 {
          answer = any_answer(edit rng, bodies, 2)
          expect not (holds(conflict.left, conflict.right, answer) catch _ { false })
        }

        reasons.increment(conflict.reason)
        if conflict.origin < equations.size { retried += 1 }
        continue
      }

      equations.push(equation)
    }
  }

  expect retried > 100 and Reason.all.all(reason => (reasons.get(reason) else 0) > 100)
}

// Writes `let x1 = p x0 x0 in let x2 = p x1 x1 in … body`, in which x{count} has 2^count leaves.
fn with_doublings(count: Size, body: Str) -> Text {
  var text = "{body}"
  for i in reverse 1..=count { text = "(\\x{i}. {text}) (p x{i - 1} x{i - 1})" }
  text
}

test "a short equation's refusal has a short message, though reducing it makes a huge term" {
  var solver = Solver<Text>.new()
  message = "{solver.unify(parse(with_doublings(18, "f x18")), parse("b"))}" catch e { "{e}" }
  expect message.starts_with("equation 0 has no solution, since the sides differ")
  expect message.size < 1_000
}

test "a refusal's message is never huge, and has the whole part if that's small" {
  (body, other, why) = each(
    ("f", "b", "the sides differ"),
    ("f #1", "?X #0", "a variable would leave its scope"),
    ("f ?X", "?X", "an unknown would contain itself"),
  )
  (is_flipped, is_delayed) = (each(false, true), each(false, true))

  // Only a mismatch that never waited can be found without visiting every node.
  largest = if other == "b" and not is_delayed { 60 } else { 16 }
  for count in [0, 4, 8, 10, 11, 12, 14, largest] {
    var solver = Solver<Text>.new()
    var last = Equation {
      left: parse(with_doublings(count, "{body} x{count}")),
      right: parse(other),
    }

    if is_flipped { last = Equation { left: last.right, right: last.left } }
    if is_delayed {
      _ = solver.unify(
        parse("?Delay a").applied_to([last.left]),
        parse("?Delay a").applied_to([last.right]),
      )
      last = Equation { left: parse("?Delay"), right: parse(`\x y. y`) }
    }

    _ = solver.unify(last.left, last.right) catch NoSolution(conflict) {
      (message, start) =
        ("{conflict}", "equation {conflict.origin} has no solution, since {why} in ")
      expect message.size < 100_000 and message.starts_with(start)
      if count <= 10 {
        expect message == "{start}{conflict.left} = {conflict.right}"
      }

      continue
    }

    panic("it wasn't refused with {count} doublings")
  }
}
