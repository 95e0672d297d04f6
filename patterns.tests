import ./syntax { parse }

fn pattern(text: Str) -> Pattern? { Pattern.of(Spine.of(parse(text))) }

fn solution(left: Str, right: Str) -> Text? {
  var budget = Budget.new(1_000)
  found = try (try pattern(left)).solution(parse(right), edit budget)
  "{found}"
}

expect pattern("?F") is not none
expect pattern("?F #2 #0") is not none

test "a pattern's arguments are distinct variables" {
  expect pattern(each("?F #0 #0", "?F a", "?F (#0 #1)", "?F ?G", "f #0", "#1 #0")) is none
}

expect solution("?F", "f ?G") == "f ?G"
expect solution("?F #0 #5", "f #5 (?G #0)") == `\x y. f y (?G x)`
expect solution("?F #1", `f \a. a #1`) == `\x. f (\y. y x)`
expect solution("?F #1", `f \a. a #0`) is none
expect solution("?F #0", "f (?G ?F)") is none
