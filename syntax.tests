fn reprint(text: Str) -> Text { "{parse(text)}" }

expect parse(`\a b. a`) == Term.functions(2, Term<Text>.variable(1))
expect parse(`\a. \a. a`) == parse(`\p q. q`)
expect parse(`\a. #1`) == Term.function(Term<Text>.variable(2))
expect parse("f a b") == parse(" ( f\n(a) ) b ")
expect parse(`f \a. a b`) == parse(`f (\a. (a b))`)

expect reprint(`\a b. ?F a (succ b) #0`) == `\x y. ?F x (succ y) #0`
expect reprint(`(\a. a) (\a. a) a`) == `(\x. x) (\x. x) a`
expect reprint(`\a b c d. x z a b c d`) == `\y x1 y1 z1. x z y x1 y1 z1`

test "text that isn't a term is refused" {
  text = each("", "()", "(a", "a)", `\. a`, `\x a`, `\x.`, "?", "? F", "#", "#4294967296", "a + b")
  expect parse(text) fails scan.ParseError { .. }
}

test "nesting that's too deep is refused" { expect parse("(".repeat(1_000_000)) fails TooDeep {} }

test "a very deep term can be printed" {
  var number = Term<Text>.constant("z")
  for _ in 0..100_000 { number = Term.application(Term.constant("s"), number) }
  expect "{number}" == "s (".repeat(99_999) + "s z" + ")".repeat(99_999)
}

// The constants have the names that the printer would like to give to parameters.
type Name = x | y | z | x1

type Sketch =
  | constant(Name)
  | unknown(Name)
  | variable(u8)
  | function(Sketch)
  | application(Sketch, Sketch)

fn Sketch.term(self) -> Term<Text> {
  match self {
    :constant(name) => Term.constant(name.name)
    :unknown(name) => Term.unknown(Unknown.named(name.name))
    :variable(index) => Term.variable(index)
    :function(body) => Term.function(body.term())
    :application(function, argument) => Term.application(function.term(), argument.term())
  }
}

test "what's printed reads back the same" (sketch: Sketch) {
  expect parse("{sketch.term()}") == sketch.term()
}

test "no text makes the parser panic" (text: Text) {
  _ = parse(text) catch _ { return }
}

fn numbered_names(count: Size) -> Text { List.filled_by(count, i => "x{i}").join(" ") }

test "a function with very many parameters is read quickly" {
  expect parse("\\{numbered_names(100_000)}. {"c ".repeat(100_000)}").scope == 0
}
