import ./tests/helpers { nested }

fn reprint(text: Str) -> Text { "{parse(text)}" }

expect parse(`\a b. a`) == Term.functions(2, Term<Text>.variable(1))
expect parse(`\a. \a. a`) == parse(`\p q. q`)
expect parse(`\a. #1`) == Term.function(Term<Text>.variable(2))
expect parse("f a b") == parse(" ( f\n(a) ) b ")
expect parse(`f \a. a b`) == parse(`f (\a. (a b))`)

expect reprint(`\a b. ?F a (succ b) #0`) == `\x y. ?F x (succ y) #0`
expect reprint(`(\a. a) (\a. a) a`) == `(\x. x) (\x. x) a`
expect reprint(`\a b c d. x z a b c d`) == `\y x1 y1 z1. x z y x1 y1 z1`

test "text that isn't a term is refused" {
  text = each("", "()", "(a", "a)", `\. a`, `\x a`, `\x.`, "?", "? F", "#", "#4294967296", "a + b")
  expect parse(text) fails scan.ParseError { .. }
}

test "nesting that's too deep is refused" { expect parse("(".repeat(1_000_000)) fails TooDeep {} }

test "a very deep term can be printed" {
  number = nested(100_000, parse("z"))
  expect "{number}" == "s (".repeat(99_999) + "s z" + ")".repeat(99_999)
}

// The constants have the names that the printer would like to give to parameters.
type Name = x | y | z | x1

type Sketch =
  | constant(Name)
  | unknown(Name)
  | variable(u8)
  | function(Sketch)
  | application(Sketch, Sketch)

fn Sketch.term(self) -> Term<Text> {
  match self {
    :constant(name) => Term.constant(name.name)
    :unknown(name) => Term.unknown(Unknown.named(name.name))
    :variable(index) => Term.variable(index)
    :function(body) => Term.function(body.term())
    :application(function, argument) => Term.application(function.term(), argument.term())
  }
}

test "what's printed reads back the same" (sketch: Sketch) {
  expect parse("{sketch.term()}") == sketch.term()
}

test "no text makes the parser panic" (text: Text) {
  _ = parse(text) catch _ { return }
}

fn numbered_names(count: Size) -> Text { List.filled_by(count, i => "x{i}").join(" ") }

test "a function with very many parameters is read quickly" {
  expect parse("\\{numbered_names(100_000)}. {"c ".repeat(100_000)}").scope == 0
}

// Quadratic work would exceed the limit on a test's steps.
test "long texts are read and printed in linear time" {
  count = 100_000
  parameters = each("x0", numbered_names(count), "x0 ".repeat(count))
  operand = each("c", "x0", "?F", "#0", `(\x0. x0)`, `(\y. c)`)
  term = parse("\\{parameters}. {"{operand} ".repeat(count)}")
  expect parse("{term}").scope == if operand == "#0" { 1 } else { 0 }
}

// A term whose variables have names, which may hide one another.
type Written = name(Name) | function(Name, Name?, Written) | application(Written, Written)

fn Written.source(self) -> Text {
  match self {
    :name(name) => name.name
    :function(first, second, body) => "(\\{first.name} {second?.name else ""}. {body.source()})"
    :application(function, argument) => "({function.source()} {argument.source()})"
  }
}

// `scope` has the nearest parameter first.
fn Written.term(self, scope: [Name]) -> Term<Text> {
  match self {
    :name(name) => Term.variable(scope.find(name) else return Term.constant(name.name))
    :function(first, none, body) => Term.function(body.term([first] + scope))
    :function(first, some(second), body) => Term.functions(2, body.term([second, first] + scope))
    :application(function, argument) => Term.application(function.term(scope), argument.term(scope))
  }
}

test "a name is the nearest parameter that has it, or else a constant" (written: Written) {
  expect parse(written.source()) == written.term([])
}
