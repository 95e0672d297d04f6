// The normal form of a value that's applied to variables, and two measures of it that show when an
// unknown would have to contain itself.

part of equality

// Counts the arguments at the head, less the parameters. Eta doesn't change it.
spec fn surplus<C: Owned>(term: Tree<C>) -> Int {
  match term {
    :constant(_) | :variable(_) | :unknown(_) => 0
    :function(body) => surplus(body) - 1
    :application(f, _) => surplus(f) + 1
  }
}

// Counts the arguments, at any depth, that aren't just variables.
spec fn bulk<C: Owned>(term: Tree<C>) -> Int {
  claim result >= 0

  match term {
    :constant(_) | :variable(_) | :unknown(_) => 0
    :function(body) => bulk(body)
    :application(f, a) => bulk(f) + if is_variable(a) { 0 } else { 1 + bulk(a) }
  }
}

proof fn bound_after_renaming<C: Owned>(term: Tree<C>, values: [Tree<C>], depth: Int, index: Int) {
  require are_variables(values), 0 <= index < depth
  claim has_free(substituted(term, values, depth), index) == has_free(term, index)

  if term is :function(body) { bound_after_renaming(body, values, depth + 1, index + 1) }
  if term is :application(f, a) {
    bound_after_renaming(f, values, depth, index)
    bound_after_renaming(a, values, depth, index)
  }
}

proof fn renaming_keeps_form<C: Owned>(term: Tree<C>, values: [Tree<C>], depth: Int) {
  spec renamed = substituted(term, values, depth)

  require are_variables(values), depth >= 0

  claim is_variable(renamed) == is_variable(term),
    (renamed is :function(_)) == (term is :function(_))
  claim (renamed is :application(_, _)) == (term is :application(_, _))
  claim if depth > 0 { (renamed is :variable(0)) == (term is :variable(0)) }
  claim surplus(renamed) == surplus(term), bulk(renamed) == bulk(term)
  claim is_normal(renamed) == is_normal(term)

  if term is :function(body) {
    renaming_keeps_form(body, values, depth + 1)
    if body is :application(f, a) {
      bound_after_renaming(f, values, depth + 1, 0)
      renaming_keeps_form(a, values, depth + 1)
    }
  }

  if term is :application(f, a) {
    renaming_keeps_form(f, values, depth)
    renaming_keeps_form(a, values, depth)
  }
}

// Returns the normal form of a normal term that's applied to variables, the last of them first.
pub spec fn called<C: Owned>(head: Tree<C>, indexes: [Int]) -> Tree<C> {
  opaque

  require is_normal(head), every index in indexes { index >= 0 }
  claim is_normal(result), convertible(applied(head, variables<C>(indexes)), result)
  claim surplus(result) == surplus(head) + indexes.size, bulk(result) == bulk(head)

  empty = Solutions<C>()
  reflexivity(empty, head)
  if indexes.size == 0 { return head }
  (before, last) = (called(head, indexes[1..]), Tree<C>.variable(indexes[0]))
  prove identical(variables<C>(indexes)[1..], variables<C>(indexes[1..]))
  reflexivity(empty, last)
  equal_applications(empty, applied(head, variables<C>(indexes[1..])), last, before, last)
  :function(body) = before else return :application(before, last)
  renaming_keeps_form(body, [last], 0)
  by_derivation(:beta, empty, :application(before, last), substituted(body, [last], 0))
  linked([
    applied(head, variables<C>(indexes)),
    :application(before, last),
    substituted(body, [last], 0),
  ])
  substituted(body, [last], 0)
}

pub proof fn is_called<C: Owned>(head: Tree<C>, indexes: [Int], normal: Tree<C>) {
  require is_normal(head), every index in indexes { index >= 0 }
  require is_normal(normal), convertible(applied(head, variables<C>(indexes)), normal)
  claim identical(called(head, indexes), normal)

  linked([called(head, indexes), applied(head, variables<C>(indexes)), normal])
  normal_forms_are_unique(called(head, indexes), normal)
}

proof fn unchanged_by_renaming<C: Owned>(term: Tree<C>, values: [Tree<C>], depth: Int, index: Int) {
  require are_variables(values), depth >= 0, 0 <= index < values.size
  require identical(substituted(term, values, depth), term), has_free(term, index + depth)
  claim identical(values[index], :variable(index))

  if term is :function(body) { unchanged_by_renaming(body, values, depth + 1, index) }
  if term is :application(f, a) {
    unchanged_by_renaming(if has_free(f, index + depth) { f } else { a }, values, depth, index)
  }
}

// If a value gives the same for two lists of variables, they're of one length, and it only uses
// the positions where they agree.
pub proof fn uses_only_agreements<C: Owned>(head: Tree<C>, xs: [Int], ys: [Int]) {
  require is_within(head, 0), is_normal(head), are_distinct(xs), are_distinct(ys)
  require convertible(applied(head, variables<C>(xs)), applied(head, variables<C>(ys)))
  claim xs.size == ys.size
  claim every i in 0..min(xs.size, ys.size) {
    xs[i] == ys[i] or not has_free(called(head, xs), xs[i])
  }

  (normal, to) = (called(head, xs), variables<C>(ys))
  linked([applied(head, to), applied(head, variables<C>(xs)), normal])
  is_called(head, ys, normal)

  values = renaming(xs, to)
  equal_when_substituted(applied(head, variables<C>(xs)), normal, values)
  rename_arguments(head, xs, to)
  renaming_keeps_form(normal, values, 0)
  is_called(head, ys, substituted(normal, values, 0))
  prove every i in 0..xs.size {
    if has_free(normal, xs[i]) { xs[i] == ys[i] }
  } by {
    unchanged_by_renaming(normal, values, 0, xs[i])
  }
}
