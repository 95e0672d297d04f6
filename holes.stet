// The stack of a walk that rebuilds a term one spine at a time, in place of recursion.

part proofs/holes

import ./budget { Budget }
import ./definitions { has_no_names }
import ./equality { Context, Tree, applied, equal, head_of, is_normal, tree, trees }
import ./reduce { Solutions, Spine, is_resolved }
import ./rewrite { unshift }
import ./terms { Index, Term }

// Where a part goes once it's finished. In a stack of these, each is inside the one before it.
pub type Hole<C: Owned> =
  | body
  // The spine's head already has the earlier arguments, and its own arguments are the later ones.
  | argument(Spine<C>)

// Returns the whole term, with this part in the last hole.
pub spec fn around<C: Owned>(holes: [Hole<C>], part: Tree<C>) -> Tree<C> {
  hole = holes.last() else return part
  filled = match hole {
    :body => Tree.function(part)
    :argument(spine) => applied(:application(tree(spine.head), part), trees(spine.arguments))
  }

  around(holes[..holes.size - 1], filled)
}

// How a function is rebuilt around its finished body. Eta can shorten `\x. f x` to `f`.
pub type Functions = kept | shortened

// The spine's head is finished. So is each term that it completes, until one has an argument left.
// Returns that spine, or else the whole term as a head, and how many functions were closed.
pub inline fn close_holes<C: Owned>(
  edit holes: List<Hole<C>>,
  take start: Spine<C>,
  functions_are: Functions,
  edit budget: Budget,
) -> (Spine<C>, Size) {
  claim if succeeds { closes(old holes, old start, holes, result.0, functions_are) }

  claim if succeeds and result.0.arguments.is_empty() { holes.is_empty() }

  var spine = start, closed: Size = 0
  while spine.arguments.is_empty() {
    invariant closes(old holes, old start, holes, spine, functions_are)

    match take (holes.pop() else break) {
      :body => {
        spec longer = Tree.function(tree(spine.head))
        spine.head = match functions_are {
          :kept => Term.function(spine.head)
          :shortened => shortest_function(spine.head, edit budget)
        }

        closed += 1
        proof replace_function(holes, longer, tree(spine.head))
      }
      :argument(outer) => spine = outer.given(take spine.head)
    }
  }

  (spine, closed)
}

// Returns the function that has this body. By eta, `\x. f x` is just `f`, unless `f` mentions x.
fn shortest_function<C: Owned>(body: Term<C>, edit budget: Budget) -> Term<C> {
  claim if succeeds {
    every solutions: Solutions<C> { equal(solutions, :function(tree(body)), tree(result)) }
  } by {
    equality.reflexivity(solutions, tree(result))
    equality.eta(solutions, tree(result))
  }

  claim if succeeds and is_normal(tree(body)) { is_normal(tree(result)) } by {
    equality.normal_when_shifted(tree(result), 1, 0)
  }

  if body.shape is :application(function, argument) and argument.shape is :variable(0) {
    if unshift(function, edit budget) is some(shorter) { return shorter }
  }

  Term.function(body)
}
