import random
import ./model
import ./syntax { parse }

fn reduced(text: Str, solutions: Solutions<Text> = Map()) -> Text {
  var budget = Budget.new(10_000)
  "{normalize(parse(text), solutions, edit budget)}"
}

expect reduced(`(\a b. f b a) p q r`) == "f q p r"
expect reduced(`\y. (\a b. b a) y`) == `\x y. y x`
expect reduced(`(\a. f #0 a) #1`) == "f #0 #1"
expect reduced(`\a b. f #0 a b`) == "f #0"
expect reduced(`\a. f a a`) == `\x. f x x`

// An argument that's dropped is never reduced.
expect reduced(`(\a. c) ((\x. x x) (\x. x x))`) == "c"
expect reduced(`(\x. x x) (\x. x x)`) fails OutOfSteps { max_steps: 10_000 }

test "solved unknowns are replaced, even inside other solutions" {
  var solutions = Solutions<Text>()
  solutions[Unknown.named("F")] = parse(`\a b. ?G b ?H`)
  solutions[Unknown.named("G")] = parse(`\a. f a a`)
  expect reduced("?F p q", solutions) == "f q q ?H"
}

fn any_term(edit rng: random.Rng, size: Int, scope: Int) -> Term<Text> {
  if size <= 1 {
    if rng.chance(0.2) { return Term.constant("c") }
    return Term.variable(rng.below(scope))
  }

  if rng.chance(0.4) {
    return Term.function(any_term(edit rng, size - 1, scope + 1))
  }

  left = rng.between(1, size - 1)
  Term.application(any_term(edit rng, left, scope), any_term(edit rng, size - left, scope))
}

test "normal forms agree with the model's" {
  var rng = random.new(1), compared = 0
  for round in 0..10_000 {
    term = any_term(edit rng, 2 + round % 30, 2)
    expected = model.normal_form(term) catch _ { continue }
    var budget = Budget.new(1_000_000)
    expect normalize(term, Map(), edit budget) == expected
    compared += 1
  }

  expect compared > 9_900
}
