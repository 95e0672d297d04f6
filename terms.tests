type Symbol = plus | zero

fn variable(index: Index) -> Term<Symbol> { Term.variable(index) }

test "a term's scope counts the variables that it needs from outside" {
  sum = Term<Symbol>.constant(:plus).applied_to([variable(2), variable(0)])
  expect sum.scope == 3
  expect Term.function(sum).scope == 2
  expect Term.functions(3, sum).scope == 0
  expect Term.functions(4, sum).scope == 0
}

test "arguments are applied from left to right" {
  zero = Term<Symbol>.constant(:zero)
  expected = Term.application(Term.application(variable(1), zero), variable(0))
  expect variable(1).applied_to([zero, variable(0)]) == expected
}

expect Unknown.named("F") == Unknown.named("F")
expect Unknown.named("F") != Unknown.named("G")
expect "{Unknown.named("F")}" == "?F"

test "nodes are counted across terms, up to a limit" {
  terms = [Term.function(variable(0).applied_to([variable(1)])), variable(0)]
  expect has_more_nodes(terms, 4) and not has_more_nodes(terms, 5) and not has_more_nodes(terms, 6)
}
