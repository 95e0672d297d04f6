// Looks for an unknown that a name hides, as `id ?X` hides ?X.

import ./budget { Budget }
import ./definitions { Definitions }
import ./equality { Context, Tree, functions, tree }
import ./reduce { Solutions, Spine, normalize, reduce_head }
import ./simplify { Equation }
import ./substitution { Substitution }
import ./terms { Term, Unknown }
import ./unfolding { have_same_name, unfold_sides }

// How far `hidden_head` looks. An equation can do without its answer, so a costly name mustn't hold
// it up.
const glance_steps = 10_000

// Returns the unknown that a term has at its head, inside any functions, once it's unfolded.
// Returns none if there isn't one, or if a glance doesn't show it.
pub fn hidden_head<C: Owned>(
  term: Term<C>,
  definitions: Definitions<C>,
  solutions: Solutions<C> = Map(),
) -> Unknown? {
  var body = term, budget = Budget.new(glance_steps)
  loop {
    spine = reduce_head(body, solutions, edit budget, definitions) catch _ { return none }
    match spine.head.shape {
      :function(inner) => body = inner
      :unknown(unknown) => return unknown
      else => return none
    }
  }
}

// Does what `unfold_sides` does, except that if only one side hides an unknown, the other is left
// as it is, since it will be that unknown's solution.
pub fn unfold_keeping_name<C: Equal + Owned>(
  left: Spine<C>,
  right: Spine<C>,
  substitution: Substitution<C>,
  edit budget: Budget,
) -> Equation<C> {
  spec context = substitution.context()

  claim if succeeds {
    context.equates(left.tree(), tree(result.left))
      and context.equates(right.tree(), tree(result.right))
  }

  if have_same_name(left, right, substitution) {
    return unfold_sides(left, right, substitution, edit budget)
  }

  // A glance can cost far more than it takes for the sides to meet, so that's tried first. It only
  // loses a name if it stops at a function, before it has seen the other side's head.
  var trial = budget.at_most(glance_steps)
  met = some(unfold_sides(left, right, substitution, edit trial)) catch _ { none }
  is_settled =
    met is some(sides) and [sides.left, sides.right].all(side => side.shape is not :function(_))
  if not is_settled {
    var hiding = (hides_unknown(left, substitution), hides_unknown(right, substitution))
    if hiding == (true, true) {
      hiding = (is_only_unknown(left, substitution), is_only_unknown(right, substitution))
    }

    match hiding {
      (true, false) => return Equation {
        left: uncovered(left, substitution, edit budget),
        right: right.term(),
      }
      (false, true) => return Equation {
        left: left.term(),
        right: uncovered(right, substitution, edit budget),
      }
      (true, true) | (false, false) => {}
    }
  }

  sides = met else return unfold_sides(left, right, substitution, edit budget)
  budget.pay_for(trial)
  sides
}

fn hides_unknown<C: Owned>(spine: Spine<C>, substitution: Substitution<C>) -> Bool {
  // No definition has an unknown, so a name can only hide one that it's given.
  spine.arguments.any(argument => argument.shape is not :constant(_) | :variable(_))
    and hidden_head(spine.term(), substitution.definitions, substitution.solutions) is not none
}

// Says whether a spine that hides an unknown has no function left around it, as `first ?Y` has.
fn is_only_unknown<C: Owned>(spine: Spine<C>, substitution: Substitution<C>) -> Bool {
  var budget = Budget.new(glance_steps)
  opened = uncovered(spine, substitution, edit budget) catch _ { return false }
  if opened.shape is not :function(_) { return true }

  // Eta may remove the function.
  normal = normalize(
    opened,
    substitution.solutions,
    edit budget,
    substitution.definitions,
  ) catch _ {
    return false
  }

  normal.shape is not :function(_)
}

// Unfolds the spine until it has no name at its head, inside any functions.
fn uncovered<C: Owned>(
  whole: Spine<C>,
  substitution: Substitution<C>,
  edit budget: Budget,
) -> Term<C> {
  spec context = substitution.context()

  claim if succeeds { context.equates(whole.tree(), tree(result)) }

  var body = whole.term(), depth: Size = 0
  proof equality.reflexivity(context.solutions, whole.tree())
  loop {
    // The functions that have been passed go back around the body.
    invariant context.equates(whole.tree(), functions(depth, tree(body)))

    spine = reduce_head(body, substitution.solutions, edit budget, substitution.definitions)
    proof replace_body(context, whole.tree(), depth, tree(body), spine.tree())
    :function(inner) = spine.head.shape else return Term.functions(depth, spine.term())
    proof equality.one_more_function(depth, tree(inner))
    (body, depth) = (inner, depth + 1)
  }
}

// A body can be replaced by an equal one.
proof fn replace_body<C: Owned>(
  context: Context<C>,
  whole: Tree<C>,
  depth: Int,
  body: Tree<C>,
  other: Tree<C>,
) {
  require depth >= 0, context.equates(whole, functions(depth, body)), context.equates(body, other)
  decreases depth
  claim context.equates(whole, functions(depth, other))

  if depth == 0 {
    equality.equates_through(context, whole, body, other)
  } else {
    equality.equates_functions(context, body, other)
    equality.one_more_function(depth - 1, body)
    replace_body(context, whole, depth - 1, :function(body), :function(other))
  }
}
