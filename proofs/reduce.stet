// What's known of the parts that `normalize` has finished.

part of reduce

spec fn is_finished<C: Owned>(term: Term<C>, context: Context<C>) -> Bool {
  is_normal(tree(term))
    and is_resolved(term, context.solutions)
    and has_no_names(term, context.definitions)
}

spec fn are_finished<C: Owned>(holes: [Hole<C>], context: Context<C>) -> Bool {
  every hole in holes {
    if hole is :argument(spine) {
      is_finished(spine.head, context) and spine.head.shape is not :function(_)
    }
  }
}

// Says that with a part that needs `inner` variables in the last hole, the whole needs `scope`.
spec fn fits<C: Owned>(holes: [Hole<C>], inner: Int, scope: Int) -> Bool {
  hole = holes.last() else return inner == scope
  match hole {
    :body => inner > 0 and fits(holes[..holes.size - 1], inner - 1, scope)
    :argument(spine) => spine.is_within(inner) and fits(holes[..holes.size - 1], inner, scope)
  }
}

// Says that the whole term has this head.
spec fn starts_with<C: Owned>(holes: [Hole<C>], part: Term<C>, head: Tree<C>) -> Bool {
  hole = holes.first() else return identical(head_of(tree(part)), head)
  hole is :argument(spine) and identical(head_of(tree(spine.head)), head)
}
