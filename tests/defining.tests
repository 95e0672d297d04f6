// Which definitions a set accepts.

import unify { DefinitionReason, Definitions, OutOfSteps, Term, parse }

type BadDefinition = unify.BadDefinition<Text>

// The definitions that the examples share.
pub fn basics() -> Definitions<Text> {
  var definitions = Definitions<Text>.new()
  definitions.define("nats", parse("list nat"))
  definitions.define("id", parse(`\x. x`))
  definitions.define("first", parse(`\x y. x`))
  definitions.define("twice", parse(`\f x. f (f x)`))
  definitions
}

fn refusal(edit definitions: Definitions<Text>, name: Text, term: Str) -> DefinitionReason? {
  definitions.define(name, parse(term)) catch BadDefinition(bad) {
    expect bad.constant == name
    return bad.reason
  }

  none
}

test "a definition is refused for the first reason that applies, and then changes nothing" {
  var definitions = basics()
  expect refusal(edit definitions, "nats", "?X") == :already_defined
  expect refusal(edit definitions, "nats", "nats #0 ?X") == :already_defined
  expect refusal(edit definitions, "nat", "a") == :already_mentioned
  expect refusal(edit definitions, "nat", "#0 ?X") == :already_mentioned
  expect refusal(edit definitions, "c", "s c") == :already_mentioned
  expect refusal(edit definitions, "c", `?X #0 (\x. first x c)`) == :already_mentioned
  expect refusal(edit definitions, "c", "pair #0 ?X") == :has_outside_variable
  expect refusal(edit definitions, "c", "pair b ?X") == :has_unknown

  expect refusal(edit definitions, "b", "z") is none
  expect refusal(edit definitions, "c", "s b") is none
  expect refusal(edit definitions, "b", "z") == :already_defined
}

test "a refusal's message has the constant and the reason" {
  var definitions = basics()
  definitions.define("nat", parse("a")) catch problem {
    expect "{problem}"
      == "nat can't be defined, since its own term or an earlier definition mentions it"
    return
  }

  panic("it wasn't refused")
}

test "defining reduces nothing" {
  var definitions = basics()
  expect refusal(edit definitions, "loop", `(\x. x x) (\x. x x)`) is none
  expect refusal(edit definitions, "c", `(\x. a) ?X`) == :has_unknown
  expect refusal(edit definitions, "c", "first a #0") == :has_outside_variable
}

test "a term can be of any depth, and one whose shared parts make it huge is given up on" {
  var definitions = basics(), deep = parse("z"), huge = parse("a")
  for _ in 0..100_000 { deep = Term.application(Term.constant("s"), deep) }
  definitions.define("deep", deep)

  for _ in 0..100 { huge = parse("f").applied_to([huge, huge]) }
  expect definitions.define("huge", huge, max_steps: 1_000) fails OutOfSteps { max_steps: 1_000 }
  expect refusal(edit definitions, "f", "a") is none
  expect refusal(edit definitions, "huge", "f") is none
}
