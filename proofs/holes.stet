// What's known of the parts that a walk has finished.

part of holes

spec fn is_finished<C: Owned>(term: Term<C>, context: Context<C>) -> Bool {
  is_normal(tree(term))
    and is_resolved(term, context.solutions)
    and has_no_names(term, context.definitions)
}

pub spec fn are_finished<C: Owned>(holes: [Hole<C>], context: Context<C>) -> Bool {
  every hole in holes {
    if hole is :argument(spine) {
      is_finished(spine.head, context) and spine.head.shape is not :function(_)
    }
  }
}

// Counts the functions that are around the last hole.
pub spec fn functions_in<C: Owned>(holes: [Hole<C>]) -> Int {
  claim result >= 0

  hole = holes.last() else return 0
  functions_in(holes[..holes.size - 1]) + if hole is :body { 1 } else { 0 }
}

// Says that the terms around the holes need no more than `scope` variables from outside the whole.
pub spec fn fits<C: Owned>(holes: [Hole<C>], scope: Int) -> Bool {
  hole = holes.last() else return true
  outer = holes[..holes.size - 1]
  fits(outer, scope)
    and if hole is :argument(spine) { spine.is_within(scope + functions_in(outer)) }
}

// Says that the whole term has this head.
pub spec fn starts_with<C: Owned>(holes: [Hole<C>], part: Term<C>, head: Tree<C>) -> Bool {
  hole = holes.first() else return identical(head_of(tree(part)), head)
  hole is :argument(spine) and identical(head_of(tree(spine.head)), head)
}

pub spec fn is_all_resolved<C: Owned>(spine: Spine<C>, solutions: Solutions<C>) -> Bool {
  is_resolved(spine.head, solutions)
    and every argument in spine.arguments { is_resolved(argument, solutions) }
}

pub spec fn are_resolved<C: Owned>(holes: [Hole<C>], solutions: Solutions<C>) -> Bool {
  every hole in holes {
    if hole is :argument(spine) { is_all_resolved(spine, solutions) }
  }
}

// Says what's still true of a spine in its holes, once some of those have been closed.
pub spec fn closes<C: Owned>(
  holes: [Hole<C>],
  spine: Spine<C>,
  new_holes: [Hole<C>],
  new_spine: Spine<C>,
  functions_are: Functions,
) -> Bool {
  is_equal = every context: Context<C> {
    every whole: Tree<C> {
      if context.equates(whole, around(holes, spine.tree())) {
        context.equates(whole, around(new_holes, new_spine.tree()))
      }
    }
  }

  stays_resolved = every solutions: Solutions<C> {
    if are_resolved(holes, solutions) and is_all_resolved(spine, solutions) {
      are_resolved(new_holes, solutions) and is_all_resolved(new_spine, solutions)
    }
  }

  stays_finished = every context: Context<C> {
    if are_finished(holes, context)
        and is_finished(spine.head, context)
        and spine.head.shape is not :function(_) {
      are_finished(new_holes, context)
        and is_finished(new_spine.head, context)
        and (new_spine.arguments.is_empty() or new_spine.head.shape is not :function(_))
    }
  }

  stays_in_scope = every scope: Index {
    if fits(holes, scope) and spine.is_within(scope + functions_in(holes)) {
      fits(new_holes, scope) and new_spine.is_within(scope + functions_in(new_holes))
    }
  }

  keeps_head = every head: Tree<C> {
    if starts_with(holes, spine.head, head) { starts_with(new_holes, new_spine.head, head) }
  }

  is_equal
    and stays_resolved
    and stays_in_scope
    and keeps_head
    and (functions_are == :kept or stays_finished)
}

// A part can be replaced by an equal one.
pub proof fn replace_part<C: Owned>(
  context: Context<C>,
  whole: Tree<C>,
  holes: [Hole<C>],
  part: Tree<C>,
  other: Tree<C>,
) {
  require context.equates(whole, around(holes, part)), context.equates(part, other)
  claim context.equates(whole, around(holes, other))

  hole = holes.last() else {
    equality.equates_through(context, whole, part, other)
    return
  }

  match hole {
    :body => {
      equality.equates_functions(context, part, other)
      replace_part(context, whole, holes[..holes.size - 1], :function(part), :function(other))
    }
    :argument(spine) => {
      (head, later) = (tree(spine.head), trees(spine.arguments))
      (call, other_call) = (Tree.application(head, part), Tree.application(head, other))
      equality.reflexivity(context.solutions, head)
      equality.equates_applications(context, head, part, head, other)
      equality.equates_spines(context, call, later, other_call, later)
      replace_part(
        context,
        whole,
        holes[..holes.size - 1],
        applied(call, later),
        applied(other_call, later),
      )
    }
  }
}

// A function can be replaced by one that's equal to it, whatever is solved or defined.
proof fn replace_function<C: Owned>(holes: [Hole<C>], function: Tree<C>, other: Tree<C>) {
  require identical(function, other)
    or every solutions: Solutions<C> { equal(solutions, function, other) }
  claim every context: Context<C> {
    every whole: Tree<C> {
      if context.equates(whole, around(holes, function)) {
        context.equates(whole, around(holes, other))
      }
    }
  } by {
    replace_part(context, whole, holes, function, other)
  }
}
