// What follows from confluence: reduction keeps a rigid head, and never adds a free variable.

part of equality

// Each term is equal to the next, one way round or the other.
pub proof fn linked<C: Owned>(terms: [Tree<C>]) {
  spec empty = Solutions<C>()

  require terms.size > 0
  require every i in 1..terms.size {
    convertible(terms[i - 1], terms[i]) or convertible(terms[i], terms[i - 1])
  }

  claim convertible(terms[0], terms[terms.size - 1])

  reflexivity(empty, terms[0])
  if terms.size > 1 {
    linked(terms[1..])
    symmetry(empty, terms[1], terms[0])
    transitivity(empty, terms[0], terms[1], terms[terms.size - 1])
  }
}

pub spec fn is_atom<C: Owned>(term: Tree<C>) -> Bool {
  term is :constant(_) | :variable(_) | :unknown(_)
}

// Says that the term is an atom, applied to any number of arguments.
pub spec fn is_rigid<C: Owned>(term: Tree<C>) -> Bool {
  if term is :application(f, _) { is_rigid(f) } else { is_atom(term) }
}

// Says that the terms are the same atom, or else applications of equal terms to equal terms.
pub spec fn match_in_parts<C: Owned>(left: Tree<C>, right: Tree<C>) -> Bool {
  if left is :application(f, a) {
    right is :application(g, b) and convertible(f, g) and convertible(a, b)
  } else {
    identical(left, right)
  }
}

proof fn step_converts<C: Owned>(step: Step<C>) {
  spec empty = Solutions<C>()

  claim convertible(source(step), target(step))
  claim if is_rigid(source(step)) {
    is_rigid(target(step)) and match_in_parts(source(step), target(step))
  }

  reflexivity(empty, source(step))
  if step is :function(body) {
    step_converts(body)
    equal_functions(empty, source(body), target(body))
  }

  if step is :application(f, a) {
    step_converts(f)
    step_converts(a)
    equal_applications(empty, source(f), source(a), target(f), target(a))
  }

  if step is :beta(body, a) {
    step_converts(body)
    step_converts(a)
    equal_functions(empty, source(body), target(body))
    equal_applications(
      empty,
      :function(source(body)),
      source(a),
      :function(target(body)),
      target(a),
    )
    redex = Tree<C>.application(:function(target(body)), target(a))
    by_derivation(:beta, empty, redex, target(step))
    transitivity(empty, source(step), redex, target(step))
  }

  if step is :eta(f) {
    step_converts(f)
    eta(empty, source(f))
    transitivity(empty, source(step), source(f), target(f))
  }
}

proof fn rigid_stays<C: Owned>(path: Path<C>, from: Tree<C>, to: Tree<C>) {
  require path.goes(from, to), is_rigid(from)
  claim is_rigid(to), match_in_parts(from, to)

  if path is :then(step, rest) {
    step_converts(step)
    rigid_stays(rest, target(step), to)
  } else {
    step_converts(unchanged(from))
  }
}

pub proof fn rigid_terms_match<C: Owned>(left: Tree<C>, right: Tree<C>) {
  require convertible(left, right), is_rigid(left), is_rigid(right) or is_normal(right)
  claim is_rigid(right) and match_in_parts(left, right)
  prove every why: Derivation<C> {
    if shows(why, Solutions<C>(), left, right) { is_rigid(right) and match_in_parts(left, right) }
  } by {
    common = meeting(why, left, right)
    rigid_stays(common.left, left, common.term)
    if is_normal(right) { normal_stays(common.right, right, common.term) }
    rigid_stays(common.right, right, common.term)
    if left is :application(f, a)
        and common.term is :application(g, b)
        and right is :application(h, c) {
      linked([f, g, h])
      linked([a, b, c])
    }
  }
}

pub proof fn rigid_when_applied<C: Owned>(head: Tree<C>, arguments: [Tree<C>]) {
  claim is_rigid(applied(head, arguments)) == is_rigid(head)
}

pub proof fn spines_match<C: Owned>(f: Tree<C>, xs: [Tree<C>], g: Tree<C>, ys: [Tree<C>]) {
  require is_atom(f), is_atom(g), convertible(applied(f, xs), applied(g, ys))
  claim identical(f, g), xs.size == ys.size
  claim every i in 0..min(xs.size, ys.size) { convertible(xs[i], ys[i]) }

  rigid_when_applied(f, xs)
  rigid_terms_match(applied(f, xs), applied(g, ys))
  if xs.size > 0 and ys.size > 0 { spines_match(f, xs[1..], g, ys[1..]) }
}

proof fn path_frees_nothing<C: Owned>(path: Path<C>, from: Tree<C>, to: Tree<C>, index: Int) {
  require path.goes(from, to), index >= 0, has_free(to, index)
  claim has_free(from, index)

  if path is :then(step, rest) {
    path_frees_nothing(rest, target(step), to, index)
    step_frees_nothing(step, index)
  }
}

pub proof fn free_in_normal_form<C: Owned>(term: Tree<C>, normal: Tree<C>, index: Int) {
  require convertible(term, normal), is_normal(normal), index >= 0, has_free(normal, index)
  claim has_free(term, index)
  prove every why: Derivation<C> {
    if shows(why, Solutions<C>(), term, normal) { has_free(term, index) }
  } by {
    common = meeting(why, term, normal)
    normal_stays(common.right, normal, common.term)
    path_frees_nothing(common.left, term, normal, index)
  }
}

pub proof fn normal_spine<C: Owned>(head: Tree<C>, arguments: [Tree<C>]) {
  require is_normal(applied(head, arguments))
  claim is_normal(head), every argument in arguments { is_normal(argument) }
  claim arguments.size == 0 or head is not :function(_)

  if arguments.size > 0 { normal_spine(head, arguments[1..]) }
}
