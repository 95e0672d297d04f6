import random
import ./budget { OutOfSteps }
import ./model
import ./rewrite { shift, unshift }
import ./syntax { parse }
import ./tests/helpers { nested }

fn reduced(text: Str, solutions: Solutions<Text> = Map()) -> Text {
  var budget = Budget.new(10_000)
  "{normalize(parse(text), solutions, edit budget)}"
}

expect reduced(`(\a b. f b a) p q r`) == "f q p r"
expect reduced(`\y. (\a b. b a) y`) == `\x y. y x`
expect reduced(`(\a. f #0 a) #1`) == "f #0 #1"
expect reduced(`\a b. f #0 a b`) == "f #0"
expect reduced(`\a. f a a`) == `\x. f x x`

// An argument that's dropped is never reduced.
expect reduced(`(\a. c) ((\x. x x) (\x. x x))`) == "c"
expect reduced(`(\x. x x) (\x. x x)`) fails OutOfSteps { max_steps: 10_000 }

test "solved unknowns are replaced, even inside other solutions" {
  var solutions = Solutions<Text>()
  solutions[Unknown.named("F")] = parse(`\a b. ?G b ?H`)
  solutions[Unknown.named("G")] = parse(`\a. f a a`)
  expect reduced("?F p q", solutions) == "f q q ?H"
}

fn any_term(edit rng: random.Rng, size: Int, scope: Int) -> Term<Text> {
  if size <= 1 {
    if rng.chance(0.2) { return Term.constant("c") }
    return Term.variable(rng.below(scope))
  }

  if rng.chance(0.4) {
    return Term.function(any_term(edit rng, size - 1, scope + 1))
  }

  left = rng.between(1, size - 1)
  Term.application(any_term(edit rng, left, scope), any_term(edit rng, size - left, scope))
}

test "normal forms agree with the model's" {
  var rng = random.new(1), compared = 0
  for round in 0..10_000 {
    term = any_term(edit rng, 2 + round % 30, 2)
    expected = model.normal_form(term) catch _ { continue }
    var budget = Budget.new(1_000_000)
    expect normalize(term, Map(), edit budget) == expected
    compared += 1
  }

  expect compared > 9_900
}

type Walk = shift | substitute | unshift | unknowns_in | reduce_head | call | normalize

// Makes one walk visit at least `count` nodes.
fn run(walk: Walk, count: Size, max_steps: Size) {
  var budget = Budget.new(max_steps)
  deep = nested(count, parse("#1"))
  arguments = List.filled(count, parse("a"))
  var call = Spine { head: Term.functions(count, parse("c")), arguments }
  match walk {
    :shift => _ = shift(deep, 1, edit budget)
    :substitute => _ = substitute(deep, [parse("a")], edit budget)
    :unshift => _ = unshift(deep, edit budget)
    :unknowns_in => _ = unknowns_in([deep], edit budget)
    :reduce_head => _ = reduce_head(parse("c").applied_to(arguments), Map(), edit budget)
    :call => call.call(edit budget)
    :normalize => _ = normalize(deep, Map(), edit budget)
  }
}

test "every walk spends a step or a few at each node" {
  walk = each(Walk.all)
  expect run(walk, 100, max_steps: 99) fails OutOfSteps { max_steps: 99 }
  expect run(walk, 100, max_steps: 500) succeeds
}

test "every walk that rebuilds a term stops at the limit on depth" {
  walk = each(Walk.shift, :substitute, :unshift, :normalize)
  expect run(walk, 4_000, max_steps: 100_000) succeeds
  expect run(walk, 5_000, max_steps: 100_000) fails TooDeep {}
}
