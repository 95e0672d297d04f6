// A slow, plain lambda calculus for the tests to judge by. Its variables have names, and it
// rewrites one redex at a time. It uses nothing of the package's but the type Term.

import ./terms { Term, Unknown }

// A negative name is a variable from outside the whole term.
type Named = leaf(Term<Text>) | variable(Int) | function(Int, Named) | application(Named, Named)

// The term has no normal form, or only one that's very costly to reach.
pub data Diverges {}

type Names { used: Int = 0 }

fn Names.fresh(edit self) -> Int {
  if @used > 2_000 { fail Diverges {} }
  @used += 1
  @used
}

// Puts the values in place of their unknowns, once, and reduces the result by beta and eta.
pub fn normal_form(term: Term<Text>, values: Map<Unknown, Term<Text>> = Map()) -> Term<Text> {
  var names = Names {}
  var named = with_names(term, [], values, edit names)
  for _ in 0..200 {
    named = rewrite(named, edit names) else return without_names(named, [])
    if size(named) > 2_000 { break }
  }

  fail Diverges {}
}

fn with_names(
  term: Term<Text>,
  scope: [Int],
  values: Map<Unknown, Term<Text>>,
  edit names: Names,
) -> Named {
  match term.shape {
    :constant(_) => :leaf(term)
    :unknown(unknown) => {
      value = values.get(unknown) else return :leaf(term)
      with_names(value, [], Map(), edit names)
    }
    :variable(index) =>
      :variable(if index < scope.size { scope[index] } else { scope.size - index - 1 })
    :function(body) => {
      name = names.fresh()
      :function(name, with_names(body, [name] + scope, values, edit names))
    }
    :application(f, a) => :application(
      with_names(f, scope, values, edit names),
      with_names(a, scope, values, edit names),
    )
  }
}

fn without_names(term: Named, scope: [Int]) -> Term<Text> {
  match term {
    :leaf(leaf) => leaf
    :variable(name) if name < 0 => Term.variable(scope.size - name - 1)
    :variable(name) => Term.variable(scope.find(name) else panic("a variable escaped"))
    :function(name, body) => Term.function(without_names(body, [name] + scope))
    :application(f, a) => Term.application(without_names(f, scope), without_names(a, scope))
  }
}

// Rewrites the leftmost, outermost redex, if there is one.
fn rewrite(term: Named, edit names: Names) -> Named? {
  match term {
    :application(:function(name, body), a) => replaced(body, name, a, edit names)
    :function(name, :application(f, :variable(last))) if last == name and not is_free(name, f) => f
    :function(name, body) => :function(name, try rewrite(body, edit names))
    :application(f, a) => {
      if rewrite(f, edit names) is some(reduced) { return :application(reduced, a) }
      :application(f, try rewrite(a, edit names))
    }
    :leaf(_) | :variable(_) => none
  }
}

fn replaced(term: Named, name: Int, value: Named, edit names: Names) -> Named {
  if not is_free(name, term) { return term }
  match term {
    :leaf(_) => term
    :variable(_) => value
    :function(parameter, body) if is_free(parameter, value) => {
      fresh = names.fresh()
      renamed = replaced(body, parameter, :variable(fresh), edit names)
      :function(fresh, replaced(renamed, name, value, edit names))
    }
    :function(parameter, body) => :function(parameter, replaced(body, name, value, edit names))
    :application(f, a) =>
      :application(replaced(f, name, value, edit names), replaced(a, name, value, edit names))
  }
}

fn is_free(name: Int, term: Named) -> Bool {
  match term {
    :leaf(_) => false
    :variable(other) => other == name
    :function(parameter, body) => parameter != name and is_free(name, body)
    :application(f, a) => is_free(name, f) or is_free(name, a)
  }
}

fn size(term: Named) -> Int {
  match term {
    :leaf(_) | :variable(_) => 1
    :function(_, body) => 1 + size(body)
    :application(f, a) => 1 + size(f) + size(a)
  }
}

// Writes every definition out by hand, and reduces nothing.
pub fn written_out(term: Term<Text>, definitions: Map<Text, Term<Text>>) -> Term<Text> {
  match term.shape {
    :constant(name) if definitions.get(name) is some(value) => written_out(value, definitions)
    :function(body) => Term.function(written_out(body, definitions))
    :application(f, a) => Term.application(written_out(f, definitions), written_out(a, definitions))
    :constant(_) | :variable(_) | :unknown(_) => term
  }
}
