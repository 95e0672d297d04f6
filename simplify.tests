import ./syntax { parse }

fn describe(equation: Equation<Text>) -> Text { "{equation.left} = {equation.right}" }

// Returns the outcome of one step, followed by the solutions that it found.
fn step(left: Str, right: Str) -> Text {
  var substitution = Substitution<Text>.new(), budget = Budget.new(1_000)
  equation = Equation { left: parse(left), right: parse(right) }
  outcome = match simplify(equation, edit substitution, edit budget) {
    :parts(parts) => "parts [{parts.reversed().map(describe).join(", ")}]"
    :bodies(bodies) => "bodies {describe(bodies)}"
    :stuck(_, _) => "stuck"
    :impossible(reason, _) => reason.name
  }

  ([outcome] + substitution.solutions.map((unknown, term) => "{unknown} := {term}")).join("; ")
}

expect step("f a ?X", `(\x. f x b) ?Y`) == "parts [a = ?Y, ?X = b]"
expect step("f a", "g a") == "mismatch"
expect step("f a", "f a a") == "mismatch"
expect step("#0", "#1") == "mismatch"

expect step(`\x. f x x`, "#0 a") == "bodies f #0 #0 = #1 a #0"

expect step("?F #1 #0", "f #0 #1") == `parts []; ?F := \x y. f y x`
expect step("f #0 #0", `?F \x. #0 x`) == `parts []; ?F := \x. f x x`
expect step("?F #0", "f #1") == "out_of_scope"
expect step("?F #0", "f (?F #0)") == "contains_itself"

expect step("?F a", "a") == "stuck"
expect step("?F a", `?F ((\x. x) a)`) == "parts []"
expect step("?F", "f (?G (f #0))") == "stuck"
expect step("?F", "f (?G ?F)") == "stuck"
expect step("?F", "f (?G (f #0)) #0") == "out_of_scope"

expect step("?F #0", "?G #1 #0") == `parts []; ?G := \x y. ?F y`

expect step("?F #2 #1 #0", "?F #1 #2 #0")
  == `parts [?F #2 #1 #0 = ?F #1 #2 #0]; ?F := \x y z. ?#0 z`

expect step("?F #1 #0", "?F #1") == "contains_itself"

test "an argument that can't be used is pruned, and then the equation is tried again" {
  expect step("?F #0", `f \a. ?G a #1 #0`)
    == `parts [?F #0 = f (\x. ?G x #1 #0)]; ?G := \x y z. ?#0 x z`
}

// ?G might drop its argument, and then ?H could keep its own.
expect step("?F", "f (?G (?H #0))") == "stuck"

// ?G might be `\a b. b a`, which uses its first argument and still loses #0.
expect step("?F", `f (?G #0 \a. c)`) == "stuck"
