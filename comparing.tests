import ./syntax { parse }
import ./terms { Unknown }

// Lists the passes that find the sides the same, once ?F is solved, and then ?K and ?G.
fn passes_that_match(solution: Str, left: Str, right: Str) -> List<Pass> {
  var substitution = Substitution<Text>.new()
  substitution.assign(Unknown.named("F"), parse(solution))
  substitution.assign(Unknown.named("K"), parse(`\x. x`))
  substitution.assign(Unknown.named("G"), parse(`\x. x x`))

  forever = `((\x. x x) (\x. x x))`
  pair = Equation {
    left: parse(left.replace("Ω", forever)),
    right: parse(right.replace("Ω", forever)),
  }

  Pass.all.filter(pass => {
    var budget = Budget.new(1_000)
    (pass.compare(pair, substitution, edit budget) catch _ { Likeness.unclear }) == :same
  })
}

test "each pass has an input that only it finds the same" {
  expect passes_that_match("?G ?G", "?F", "?G ?G") == [:nothing_reduced]
  expect passes_that_match(`\x. pair x x`, "?F Ω", "pair Ω Ω") == [:solutions_called]
  expect passes_that_match(`\x. f (?K x) x`, "?F Ω", `(\x. f x x) Ω`) == [:solutions_reduced]
  expect passes_that_match(`\x. f (x a)`, `?F (\y. y)`, "f a") == [:calls_reduced]
}
