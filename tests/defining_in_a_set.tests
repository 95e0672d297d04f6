// Which definitions a set accepts.

import unify { DefinitionReason, Definitions, OutOfSteps, parse }
import ./helpers { BadDefinition, basics, nested }

fn refusal(edit definitions: Definitions<Text>, name: Text, term: Str) -> DefinitionReason? {
  definitions.define(name, parse(term)) catch BadDefinition(bad) {
    expect bad.constant == name
    return bad.reason
  }

  none
}

test "a definition is refused for the first reason that applies, and then changes nothing" {
  var definitions = basics()
  expect refusal(edit definitions, "nats", "?X") == :already_defined
  expect refusal(edit definitions, "nats", "nats #0 ?X") == :already_defined
  expect refusal(edit definitions, "nat", "a") == :already_mentioned
  expect refusal(edit definitions, "nat", "#0 ?X") == :already_mentioned
  expect refusal(edit definitions, "c", "s c") == :already_mentioned
  expect refusal(edit definitions, "c", `?X #0 (\x. first x c)`) == :already_mentioned
  expect refusal(edit definitions, "c", "pair #0 ?X") == :has_outside_variable
  expect refusal(edit definitions, "c", "pair b ?X") == :has_unknown

  expect refusal(edit definitions, "b", "z") is none
  expect refusal(edit definitions, "c", "s b") is none
  expect refusal(edit definitions, "b", "z") == :already_defined
}

test "a refusal's message has the constant and the reason" {
  (name, term, why) = each(
    ("nats", "a", "it's already defined"),
    ("nat", "a", "its own term or an earlier definition mentions it"),
    ("c", "#0", "its term has a variable from outside it"),
    ("c", "s ?X", "its term has an unknown"),
  )
  var definitions = basics()
  definitions.define(name, parse(term)) catch problem {
    expect "{problem}" == "{name} can't be defined, since {why}"
    return
  }

  panic("it wasn't refused")
}

test "defining reduces nothing" {
  var definitions = basics()
  expect refusal(edit definitions, "loop", `(\x. x x) (\x. x x)`) is none
  expect refusal(edit definitions, "c", `(\x. a) ?X`) == :has_unknown
  expect refusal(edit definitions, "c", "first a #0") == :has_outside_variable
}

test "a term can be of any depth, and one whose shared parts make it huge is given up on" {
  var definitions = basics(), huge = parse("a")
  definitions.define("deep", nested(100_000, parse("z")))

  for _ in 0..100 { huge = parse("f").applied_to([huge, huge]) }
  expect definitions.define("huge", huge, max_steps: 1_000) fails OutOfSteps { max_steps: 1_000 }
  expect refusal(edit definitions, "f", "a") is none
  expect refusal(edit definitions, "huge", "f") is none
}
