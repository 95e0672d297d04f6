// Beta and eta reduction, which also replaces each solved unknown by its solution. It only
// unfolds the definitions that it's given.

import ./budget { Budget }
import ./definitions { Definitions, definition_of, has_no_names }
import ./equality {
  Context, Tree, applied, equal, functions, head_of, is_normal, substituted, tree, trees,
}
import ./holes {
  Hole, are_finished, around, close_holes, fits, functions_in, replace_part, starts_with,
}
import ./rewrite { substitute }
import ./terms { Index, Term, Unknown, check_depth }

// Every solution is a closed term, so it can be put under a function without being shifted.
pub type Solutions<C: Owned> = Map<Unknown, Term<C>>

pub spec fn are_closed<C: Owned>(solutions: Solutions<C>) -> Bool {
  every _, solution in solutions { solution.scope == 0 }
}

// Says that `later` has every one of the earlier solutions.
pub spec fn keeps<C: Owned>(later: Solutions<C>, earlier: Solutions<C>) -> Bool {
  every unknown, solution in earlier {
    later.get(unknown) is some(kept) and identical(kept, solution)
  }
}

// Says that the term mentions no solved unknown.
pub spec fn is_resolved<C: Owned>(term: Term<C>, solutions: Solutions<C>) -> Bool {
  every unknown, _ in solutions { not term.mentions(unknown) }
}

pub spec fn are_unsolved<C: Owned>(unknowns: Set<Unknown>, solutions: Solutions<C>) -> Bool {
  every unknown in unknowns { not solutions.has(unknown) }
}

pub spec fn are_within<C: Owned>(terms: [Term<C>], scope: Int) -> Bool {
  every term in terms { term.scope <= scope }
}

// Says that no reduction, solution or definition can change the term's head.
pub spec fn has_fixed_head<C: Owned>(term: Tree<C>, context: Context<C>) -> Bool {
  match head_of(term) {
    :unknown(unknown) => not context.solutions.has(unknown)
    :constant(constant) => context.definitions.of(constant) is none
    :variable(_) => true
    :function(_) | :application(_, _) => false
  }
}

// A head and what it's applied to. The last argument comes first, so when the head is a function of
// that many parameters, `arguments[i]` is the value of variable i.
pub data Spine<C: Owned> { head: Term<C>, arguments: List<Term<C>> }

pub spec fn Spine.is_within(self, scope: Int) -> Bool {
  @head.scope <= scope and are_within(@arguments, scope)
}

pub spec fn Spine.tree(self) -> Tree<C> { applied(tree(@head), trees(@arguments)) }

pub fn Spine.of(term: Term<C>) -> Spine<C> {
  claim if result.head.shape is :unknown(unknown) { term.mentions(unknown) }
  claim identical(result.tree(), tree(term)) and result.head.shape is not :application(_, _)

  var head = term, arguments = List<Term<C>>()
  while head.shape is :application(function, argument) {
    invariant every unknown: Unknown {
      if head.mentions(unknown) { term.mentions(unknown) }
    }

    invariant identical(applied(tree(head), trees(arguments)), tree(term))

    proof equality.one_more_argument(tree(function), arguments, argument)
    arguments.push(argument)
    head = function
  }

  Spine { head, arguments }
}

pub fn Spine.term(self) -> Term<C> {
  claim identical(tree(result), @tree())

  var term = @head
  for argument in reverse @arguments { term = Term.application(term, argument) }

  term
}

// Removes the first argument, and returns it.
pub fn Spine.next_argument(edit self) -> Term<C> {
  claim identical(@head, old @head) and identical(old @arguments, @arguments + [result])
  claim identical(
    (old self).tree(),
    applied(:application(tree(@head), tree(result)), trees(@arguments)),
  )

  argument = @arguments.pop() else panic("the spine has an argument")
  proof equality.one_more_argument(tree(@head), @arguments, argument)
  argument
}

// Returns the spine with its head applied to a term, which comes before the other arguments.
pub fn Spine.given(take self, take argument: Term<C>) -> Spine<C> {
  Spine { head: Term.application(take @head, argument), arguments: take @arguments }
}

// Says whether filling an unknown could change the head.
pub fn Spine.is_flexible(self) -> Bool { @head.shape is :unknown(_) }

// Says whether the head is a constant or a variable, which no solution can change.
pub fn Spine.is_rigid(self) -> Bool { @head.shape is :constant(_) | :variable(_) }

// Returns the unknowns that the terms mention, from left to right.
pub fn unknowns_in<C: Owned>(terms: [Term<C>], edit budget: Budget) -> Set<Unknown> {
  claim every unknown: Unknown {
    if succeeds and any term in terms { term.mentions(unknown) } { result.has(unknown) }
  }

  claim if succeeds {
    every unknown in result {
      any term in terms { term.mentions(unknown) }
    }
  }

  var unknowns = Set<Unknown>(), unvisited = terms.reversed()
  while unvisited.pop() is some(term) {
    invariant every unknown: Unknown {
      if unknowns.has(unknown) or any part in unvisited { part.mentions(unknown) } {
        any whole in terms { whole.mentions(unknown) }
      }
    }

    invariant every unknown: Unknown {
      if any whole in terms { whole.mentions(unknown) } {
        unknowns.has(unknown) or any part in unvisited { part.mentions(unknown) }
      }
    }

    budget.spend()
    match term.shape {
      :unknown(unknown) => unknowns.add(unknown)
      :function(body) => unvisited.push(body)
      :application(function, argument) => unvisited.extend([argument, function])
      :constant(_) | :variable(_) => {}
    }
  }

  unknowns
}

// Applies a function to as many of the waiting arguments as it has parameters for, in one walk.
fn Spine.call(edit self, edit budget: Budget) {
  claim every scope: Index {
    if succeeds and (old self).is_within(scope) { @is_within(scope) }
  }

  claim if succeeds {
    every solutions: Solutions<C> { equal(solutions, (old self).tree(), @tree()) }
  }

  var body = @head, unused = @arguments.size
  while unused > 0 and body.shape is :function(inner) {
    invariant body.scope <= @head.scope + @arguments.size - unused
    invariant identical(tree(@head), functions(@arguments.size - unused, tree(body)))

    proof equality.one_more_function(@arguments.size - unused, tree(inner))

    budget.spend()
    body = inner
    unused -= 1
  }

  spec (later, first) = (trees(@arguments[..unused]), trees(@arguments[unused..]))
  prove identical(trees(@arguments), later + first)
  prove every solutions: Solutions<C> {
    equal(solutions, @tree(), applied(substituted(tree(body), first, 0), later))
  } by {
    equality.applied_in_turn(tree(@head), later, first)
    equality.beta(solutions, tree(body), first)
    equality.equal_heads(
      solutions,
      applied(tree(@head), first),
      substituted(tree(body), first, 0),
      later,
    )
  }

  @head = substitute(body, @arguments[unused..], edit budget)
  @arguments.truncate(unused)
}

// Reduces a term until its head is a constant, a variable, an unsolved unknown or a function with
// no arguments. The arguments are left alone, since they may never be needed.
pub fn reduce_head<C: Owned>(
  term: Term<C>,
  solutions: Solutions<C>,
  edit budget: Budget,
  definitions: read Definitions<C>? = none,
) -> Spine<C> {
  spec context = Context { solutions, definitions: definitions else Definitions.new() }

  claim if succeeds and are_closed(solutions) { result.is_within(term.scope) }
  claim if succeeds {
    match result.head.shape {
      :constant(constant) => context.definitions.of(constant) is none
      :variable(_) => true
      :unknown(unknown) => not solutions.has(unknown)
      :function(_) => result.arguments.is_empty()
      :application(_, _) => false
    }
  }

  claim if succeeds { context.equates(tree(term), result.tree()) }
  claim if succeeds and has_fixed_head(tree(term), context) {
    identical(tree(result.head), head_of(tree(term)))
  }

  var spine = Spine { head: term, arguments: [] }
  proof equality.reflexivity(solutions, tree(term))
  loop {
    invariant if are_closed(solutions) { spine.is_within(term.scope) }
    invariant if has_fixed_head(tree(term), context) {
      identical(head_of(tree(spine.head)), head_of(tree(term)))
    }

    // Each pass replaces the spine by an equal one.
    invariant context.equates(tree(term), spine.tree())

    spec before = spine
    budget.spend()
    match spine.head.shape {
      :variable(_) => return spine
      :constant(constant) => {
        known = definitions else return spine
        definition = definition_of(constant, known) else return spine
        proof equality.equates_definition(context, constant, trees(spine.arguments))
        spine.head = definition.term
      }
      :unknown(unknown) => {
        solution = solutions.get(unknown) else return spine
        proof {
          equality.equals_solution(solutions, unknown)
          equality.equal_heads(solutions, :unknown(unknown), tree(solution), trees(spine.arguments))
        }

        spine.head = solution
      }
      :function(_) if spine.arguments.is_empty() => return spine
      :function(_) => spine.call(edit budget)
      :application(function, argument) => {
        proof equality.one_more_argument(tree(function), spine.arguments, argument)
        spine.arguments.push(argument)
        spine.head = function
      }
    }

    proof equality.equates_through(context, tree(term), before.tree(), spine.tree())
  }
}

// Returns the term with its solved unknowns replaced, and with nothing left to reduce.
pub fn normalize<C: Owned>(
  term: Term<C>,
  solutions: Solutions<C>,
  edit budget: Budget,
  definitions: read Definitions<C>? = none,
) -> Term<C> {
  spec context = Context { solutions, definitions: definitions else Definitions.new() }

  claim if succeeds and are_closed(solutions) { result.scope <= term.scope }
  claim if succeeds {
    is_resolved(result, solutions) and has_no_names(result, context.definitions)
  }

  claim if succeeds { context.equates(tree(term), tree(result)) }
  claim if succeeds { is_normal(tree(result)) }
  claim if succeeds and has_fixed_head(tree(term), context) {
    identical(head_of(tree(result)), head_of(tree(term)))
  }

  var holes = List<Hole<C>>(), part = term
  proof equality.reflexivity(solutions, tree(term))
  loop {
    invariant context.equates(tree(term), around(holes, tree(part)))

    // All that comes before the part is in normal form already.
    invariant are_finished(holes, context)
    invariant if are_closed(solutions) {
      part.scope <= term.scope + functions_in(holes) and fits(holes, term.scope)
    }

    invariant if has_fixed_head(tree(term), context) {
      starts_with(holes, part, head_of(tree(term)))
    }

    check_depth(holes.size)
    spine = reduce_head(part, solutions, edit budget, definitions)
    proof replace_part(context, tree(term), holes, tree(part), spine.tree())
    if spine.head.shape is :function(body) {
      holes.push(:body)
      part = body
      continue
    }

    var (next, _) = close_holes(edit holes, spine, :shortened, edit budget)
    if next.arguments.is_empty() { return take next.head }
    part = next.next_argument()
    holes.push(:argument(next))
  }
}
