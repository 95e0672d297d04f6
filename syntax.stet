// Terms as text, such as `\x y. ?F x (succ y)`.

import scan
import ./terms { Term, Unknown, check_depth }

const name_characters = ascii_set_where(c => c is 'a'..='z' | 'A'..='Z' | '0'..='9' | '_' | '\'')
const digits = ascii_set("0123456789")

// Reads a term.
// - `\x y. body` is a function, whose body goes as far to the right as it can.
// - `f a b` is an application, and parentheses group.
// - `?F` is an unknown.
// - `#0` is the nearest variable from outside the whole term, and `#1` is the next.
// - Any other name is the nearest parameter that has it, or else a constant.
pub fn parse(text: Str) -> Term<Text> {
  var input = scan.new(text), parameters = Parameters {}
  term = parse_term(edit input, edit parameters)
  input.expect_end()
  term
}

// The parameters that are in scope. For each name, `positions` lists those that have it, counting
// from the outermost.
type Parameters { count: Int = 0, positions: Map<Text, List<Int>> = Map() }

fn Parameters.enter(edit self, name: Str) {
  @positions.get_or_insert(name, []).push(@count)
  @count += 1
}

fn Parameters.leave(edit self, name: Str) {
  edit positions = @positions.get(name) else panic("a name is entered before it's left")
  _ = positions.pop()
  @count -= 1
}

// Returns the index of the nearest parameter that has this name.
fn Parameters.index_of(self, name: Str) -> Int? {
  position = try (try @positions.get(name)).last()
  @count - 1 - position
}

// What a term that's inside another begins with.
type Opening = parenthesis | function(List<Text>)

fn parse_term(edit input: scan.Scanner, edit parameters: Parameters) -> Term<Text> {
  // Each term that's around this one, as far as it's been read.
  var unfinished = List<(Term<Text>?, Opening)>(), term: Term<Text>? = none
  loop {
    check_depth(unfinished.size)
    if input.skip_to_token() is none | some(')') {
      inner = term.take() else fail input.error("expected a term")
      (outer, opening) = unfinished.pop() else return inner
      term = followed_by(outer, close(opening, inner, edit input, edit parameters))
    } else if input.eat("(") {
      unfinished.push((term.take(), :parenthesis))
    } else if input.eat("\\") {
      names = parse_parameters(edit input)
      for name in names { parameters.enter(name) }
      unfinished.push((term.take(), :function(names)))
    } else {
      term = followed_by(term, parse_atom(edit input, parameters))
    }
  }
}

fn followed_by(take term: Term<Text>?, take operand: Term<Text>) -> Term<Text> {
  if take term is some(function) { Term.application(function, operand) } else { operand }
}

fn close(
  opening: Opening,
  take inner: Term<Text>,
  edit input: scan.Scanner,
  edit parameters: Parameters,
) -> Term<Text> {
  match opening {
    :parenthesis => {
      input.expect_token(")")
      inner
    }
    :function(names) => {
      for name in names { parameters.leave(name) }
      Term.functions(names.size, inner)
    }
  }
}

fn parse_parameters(edit input: scan.Scanner) -> List<Text> {
  var names = List<Text>()
  loop {
    _ = input.skip_to_token()
    names.push(parse_name(edit input))
    if input.eat_token(".") { return names }
  }
}

fn parse_atom(edit input: scan.Scanner, parameters: Parameters) -> Term<Text> {
  if input.eat("?") { return Term.unknown(Unknown.named(parse_name(edit input))) }
  if input.eat("#") {
    number = input.eat_while(digits).to_int() else fail input.error("expected a variable's number")
    if not 0 <= number < 1 << 32 { fail input.error("a variable's number has to be below 2^32") }
    return Term.variable(parameters.count + number)
  }

  name = parse_name(edit input)
  index = parameters.index_of(name) else return Term.constant(name)
  Term.variable(index)
}

fn parse_name(edit input: scan.Scanner) -> Text {
  name = input.eat_while(name_characters)
  if name.is_empty() { fail input.error("expected a name") }
  name
}

// Where a term stands, which decides whether it needs parentheses.
type Position = alone | applied | argument

// What's left to write. `depth` counts the functions around the term.
type Piece<C: Owned> = subterm(Term<C>, Position, Size) | punctuation(Text)

// Writes a term in the form that `parse` reads. It keeps its own stack, so that no term is too deep
// to print.
pub fn show<C: Owned + Shown>(term: Term<C>) -> Text {
  var names = ParameterNames { taken: constant_names(term) }, out = ""
  var pieces: List<Piece<C>> = [:subterm(term, :alone, 0)]
  while pieces.pop() is some(piece) {
    match piece {
      :punctuation(text) => out.add(text)
      :subterm(subterm, position, depth) => {
        if needs_parentheses(subterm, position) {
          out.add("(")
          pieces.push(:punctuation(")"))
        }

        match subterm.shape {
          :constant(value) => out.add("{value}")
          :unknown(unknown) => out.add("{unknown}")
          :variable(index) if index < depth => out.add(names.at(depth - 1 - index))
          :variable(index) => out.add("#{index - depth}")
          :function(_) => {
            var body = subterm, inner_depth = depth
            while body.shape is :function(inner) {
              out.add("{if inner_depth == depth { "\\" } else { " " }}{names.at(inner_depth)}")
              body = inner
              inner_depth += 1
            }

            out.add(". ")
            pieces.push(:subterm(body, :alone, inner_depth))
          }
          :application(function, argument) => {
            pieces.push(:subterm(argument, :argument, depth))
            pieces.push(:punctuation(" "))
            pieces.push(:subterm(function, :applied, depth))
          }
        }
      }
    }
  }

  out
}

fn needs_parentheses<C: Owned>(term: Term<C>, position: Position) -> Bool {
  match term.shape {
    :function(_) => position != :alone
    :application(_, _) => position == :argument
    :constant(_) | :variable(_) | :unknown(_) => false
  }
}

fn constant_names<C: Owned + Shown>(term: Term<C>) -> Set<Text> {
  var names = Set<Text>(), unvisited: List<Term<C>> = [term]
  while unvisited.pop() is some(next) {
    match next.shape {
      :constant(value) => names.add("{value}")
      :function(body) => unvisited.push(body)
      :application(function, argument) => unvisited.extend([function, argument])
      :variable(_) | :unknown(_) => {}
    }
  }

  names
}

// Names parameters x, y, z, x1, y1 and so on, but skips any name that would hide a constant.
type ParameterNames { taken: Set<Text>, chosen: List<Text> = [], tried: Size = 0 }

fn ParameterNames.at(edit self, depth: Size) -> Text {
  while @chosen.size <= depth {
    letter = ["x", "y", "z"][@tried % 3]
    name = if @tried < 3 { "{letter}" } else { "{letter}{@tried / 3}" }
    if not @taken.has(name) { @chosen.push(name) }
    @tried += 1
  }

  @chosen[depth]
}
