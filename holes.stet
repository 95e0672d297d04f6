// The stack of a walk that rebuilds a term one spine at a time, in place of recursion.

import ./equality { Context, Tree, applied, tree, trees }
import ./reduce { Spine }

// Where a part goes once it's finished. In a stack of these, each is inside the one before it.
pub type Hole<C: Owned> =
  | body
  // The spine's head already has the earlier arguments, and its own arguments are the later ones.
  | argument(Spine<C>)

// Returns the whole term, with this part in the last hole.
pub spec fn around<C: Owned>(holes: [Hole<C>], part: Tree<C>) -> Tree<C> {
  hole = holes.last() else return part
  filled = match hole {
    :body => Tree.function(part)
    :argument(spine) => applied(:application(tree(spine.head), part), trees(spine.arguments))
  }

  around(holes[..holes.size - 1], filled)
}

// A part can be replaced by an equal one.
pub proof fn replace_part<C: Owned>(
  context: Context<C>,
  whole: Tree<C>,
  holes: [Hole<C>],
  part: Tree<C>,
  other: Tree<C>,
) {
  require context.equates(whole, around(holes, part)), context.equates(part, other)
  claim context.equates(whole, around(holes, other))

  hole = holes.last() else {
    equality.equates_through(context, whole, part, other)
    return
  }

  match hole {
    :body => {
      equality.equates_functions(context, part, other)
      replace_part(context, whole, holes[..holes.size - 1], :function(part), :function(other))
    }
    :argument(spine) => {
      (head, later) = (tree(spine.head), trees(spine.arguments))
      (call, other_call) = (Tree.application(head, part), Tree.application(head, other))
      equality.reflexivity(context.solutions, head)
      equality.equates_applications(context, head, part, head, other)
      equality.equates_spines(context, call, later, other_call, later)
      replace_part(
        context,
        whole,
        holes[..holes.size - 1],
        applied(call, later),
        applied(other_call, later),
      )
    }
  }
}
