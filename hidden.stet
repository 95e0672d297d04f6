// Looks for an unknown that a name hides, as `id ?X` hides ?X.

import ./budget { Budget }
import ./definitions { Definitions }
import ./equality { Context, Tree, functions, tree }
import ./reduce { Solutions, Spine, normalize, reduce_head }
import ./simplify { Equation }
import ./substitution { Substitution }
import ./terms { Term, Unknown }
import ./unfolding { have_same_name, unfold_sides }

// How far a glance looks. An equation can do without its answer, so a costly name mustn't hold it
// up. A call's `max_steps` only pays for a glance whose unfolded term is then used.
const glance_steps = 10_000

// A term whose head is neither a name nor a function: `spine`, inside `depth` functions.
data Uncovered<C: Owned> { depth: Size, spine: Spine<C> }

fn Uncovered.term(self) -> Term<C> { Term.functions(@depth, @spine.term()) }

// Unfolds a term until it has no name at its head, inside any functions.
fn uncover<C: Owned>(
  term: Term<C>,
  definitions: Definitions<C>,
  solutions: Solutions<C>,
  edit budget: Budget,
) -> Uncovered<C> {
  spec context = Context { solutions, definitions }

  claim if succeeds {
    context.equates(tree(term), functions(result.depth, result.spine.tree()))
  }

  var body = term, depth: Size = 0
  proof equality.reflexivity(solutions, tree(term))
  loop {
    // The functions that have been passed go back around the body.
    invariant context.equates(tree(term), functions(depth, tree(body)))

    spine = reduce_head(body, solutions, edit budget, definitions)
    proof replace_body(context, tree(term), depth, tree(body), spine.tree())
    :function(inner) = spine.head.shape else return Uncovered { depth, spine }
    proof equality.one_more_function(depth, tree(inner))
    (body, depth) = (inner, depth + 1)
  }
}

// An unknown that a glance found at the head of a term.
pub type Sighting<C: Owned> {
  pub readonly unknown: Unknown,
  uncovered: Uncovered<C>,
  // What's left of the glance's steps.
  budget: Budget,
}

// Finds the unknown that a term has at its head, inside any functions, once it's unfolded. Returns
// none if there isn't one, or if it takes too long to show.
pub fn glance<C: Owned>(
  term: Term<C>,
  definitions: Definitions<C>,
  solutions: Solutions<C> = Map(),
) -> Sighting<C>? {
  var budget = Budget.new(glance_steps)
  uncovered = uncover(term, definitions, solutions, edit budget) catch _ { return none }
  :unknown(unknown) = uncovered.spine.head.shape else return none
  Sighting { unknown, uncovered, budget }
}

// Returns the term as the glance left it, and pays for the glance.
fn Sighting.unfolded(self, edit budget: Budget) -> Term<C> {
  budget.pay_for(@budget)
  @uncovered.term()
}

// Says whether the unknown has no function around it. It has none in `id ?X`, but one in
// `first ?Y`.
fn Sighting.is_bare(self, substitution: Substitution<C>) -> Bool {
  if @uncovered.depth == 0 { return true }

  // Eta may remove the functions.
  var budget = @budget
  (solutions, definitions) = (substitution.solutions, substitution.definitions)
  normal = normalize(@uncovered.term(), solutions, edit budget, definitions) catch _ {
    return false
  }

  normal.shape is not :function(_)
}

type Hiding<C: Owned> = left(Sighting<C>) | right(Sighting<C>) | neither

// Finds the side whose hidden unknown is to be solved by the other side as it stands. If both hide
// one, a bare unknown wins, and in a tie neither does.
fn side_to_solve<C: Owned>(
  left: Spine<C>,
  right: Spine<C>,
  substitution: Substitution<C>,
) -> Hiding<C> {
  match take (glance_at_side(left, substitution), glance_at_side(right, substitution)) {
    (none, none) => :neither
    (some(one), none) => :left(one)
    (none, some(other)) => :right(other)
    (some(one), some(other)) => {
      is_left_bare = one.is_bare(substitution)
      if is_left_bare == other.is_bare(substitution) { return :neither }
      if is_left_bare { :left(one) } else { :right(other) }
    }
  }
}

fn glance_at_side<C: Owned>(side: Spine<C>, substitution: Substitution<C>) -> Sighting<C>? {
  // No definition has an unknown, so a name can only hide one that it's given.
  if side.arguments.all(argument => argument.shape is :constant(_) | :variable(_)) { return none }
  glance(side.term(), substitution.definitions, substitution.solutions)
}

// Does what `unfold_sides` does, except that if only one side hides an unknown, the other is left
// as it is, since it will be that unknown's solution.
pub fn unfold_keeping_name<C: Equal + Owned>(
  left: Spine<C>,
  right: Spine<C>,
  substitution: Substitution<C>,
  edit budget: Budget,
) -> Equation<C> {
  spec context = substitution.context()

  claim if succeeds {
    context.equates(left.tree(), tree(result.left))
      and context.equates(right.tree(), tree(result.right))
  }

  if have_same_name(left, right, substitution) {
    return unfold_sides(left, right, substitution, edit budget)
  }

  // A glance can cost far more than it takes for the sides to meet, so that's tried first. It only
  // loses a name if it stops at a function, before it has seen the other side's head.
  var trial = budget.at_most(glance_steps)
  met = some(unfold_sides(left, right, substitution, edit trial)) catch _ { none }
  is_settled =
    met is some(sides) and [sides.left, sides.right].all(side => side.shape is not :function(_))
  if not is_settled {
    proof equality.reflexivity(context.solutions, left.tree())
    proof equality.reflexivity(context.solutions, right.tree())
    match side_to_solve(left, right, substitution) {
      :left(sighting) => return Equation {
        left: sighting.unfolded(edit budget),
        right: right.term(),
      }
      :right(sighting) => return Equation {
        left: left.term(),
        right: sighting.unfolded(edit budget),
      }
      :neither => {}
    }
  }

  sides = met else return unfold_sides(left, right, substitution, edit budget)
  budget.pay_for(trial)
  sides
}

// A body can be replaced by an equal one.
proof fn replace_body<C: Owned>(
  context: Context<C>,
  whole: Tree<C>,
  depth: Int,
  body: Tree<C>,
  other: Tree<C>,
) {
  require depth >= 0, context.equates(whole, functions(depth, body)), context.equates(body, other)
  decreases depth
  claim context.equates(whole, functions(depth, other))

  if depth == 0 {
    equality.equates_through(context, whole, body, other)
  } else {
    equality.equates_functions(context, body, other)
    equality.one_more_function(depth - 1, body)
    replace_body(context, whole, depth - 1, :function(body), :function(other))
  }
}
