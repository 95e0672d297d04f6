// A term that equals a pattern has a normal form that only uses the pattern's variables, and so do
// its rigid parts.

part of equality

// Says that the term has a normal form, and that under `depth` functions it has no stray variable.
pub spec fn stays_among<C: Owned>(term: Tree<C>, allowed: [Int], depth: Int) -> Bool {
  opaque
  any normal: Tree<C> { is_form_among(normal, term, allowed, depth) }
}

spec fn is_form_among<C: Owned>(
  normal: Tree<C>,
  term: Tree<C>,
  allowed: [Int],
  depth: Int,
) -> Bool {
  is_normal(normal) and convertible(term, normal) and stray(normal, allowed, depth) is :nothing
}

proof fn no_stray<C: Owned>(term: Tree<C>, allowed: [Int], depth: Int, index: Int) {
  require stray(term, allowed, depth) is :nothing, index >= depth, has_free(term, index)
  claim allowed.has(index - depth)

  if term is :function(body) { no_stray(body, allowed, depth + 1, index + 1) }
  if term is :application(f, a) {
    no_stray(if has_free(f, index) { f } else { a }, allowed, depth, index)
  }
}

pub proof fn stays_among_arguments<C: Owned>(head: Tree<C>, indexes: [Int], term: Tree<C>) {
  require is_within(head, 0), is_normal(head), are_distinct(indexes)
  require convertible(applied(head, variables<C>(indexes)), term)
  claim stays_among(term, indexes, 0)

  normal = called(head, indexes)
  linked([term, applied(head, variables<C>(indexes)), normal])
  if stray(normal, indexes, 0) is :variable(index) { uses_only_arguments(head, indexes, index) }
}

proof fn shift_keeps_bulk<C: Owned>(term: Tree<C>, cutoff: Int) {
  require cutoff >= 0
  claim bulk(shifted(term, 1, cutoff)) == bulk(term),
    is_variable(shifted(term, 1, cutoff)) == is_variable(term)

  if term is :function(body) { shift_keeps_bulk(body, cutoff + 1) }
  if term is :application(f, a) {
    shift_keeps_bulk(f, cutoff)
    shift_keeps_bulk(a, cutoff)
  }
}

// Returns the normal form of a function's body, given that of the function.
spec fn body_form<C: Owned>(normal: Tree<C>) -> Tree<C> {
  if normal is :function(body) { body } else { opened(normal) }
}

proof fn form_of_body<C: Owned>(body: Tree<C>, normal: Tree<C>) {
  require is_normal(normal), convertible(:function(body), normal)
  claim is_normal(body_form(normal)), convertible(body, body_form(normal))
  claim bulk(body_form(normal)) == bulk(normal)

  if normal is :function(inner) {
    equal_bodies(Solutions<C>(), 1, body, inner)
  } else {
    opens_to_body(Solutions<C>(), body, normal)
    normal_when_shifted(normal, 1, 0)
    shift_keeps_bulk(normal, 0)
  }
}

pub proof fn body_stays_among<C: Owned>(body: Tree<C>, allowed: [Int], depth: Int) {
  require stays_among(:function(body), allowed, depth), depth >= 0
  claim stays_among(body, allowed, depth + 1)
  prove every normal: Tree<C> {
    if is_form_among(normal, :function(body), allowed, depth) {
      stays_among(body, allowed, depth + 1)
    }
  } by {
    form_of_body(body, normal)
    if stray(body_form(normal), allowed, depth + 1) is :variable(index) {
      free_after_shift(normal, 1, 0, index + depth + 1)
      no_stray(normal, allowed, depth, index + depth)
    }
  }
}

proof fn spine_has_form<C: Owned>(
  normal: Tree<C>,
  head: Tree<C>,
  arguments: [Tree<C>],
  allowed: [Int],
  depth: Int,
) {
  require is_atom(head), is_form_among(normal, applied(head, arguments), allowed, depth)
  decreases arguments.size
  claim stray(head, allowed, depth) is :nothing
  claim every argument in arguments { stays_among(argument, allowed, depth) }

  rigid_when_applied(head, arguments)
  rigid_terms_match(applied(head, arguments), normal)
  if arguments.size > 0 and normal is :application(f, a) {
    spine_has_form(f, head, arguments[1..], allowed, depth)
  }
}

pub proof fn spine_stays_among<C: Owned>(
  head: Tree<C>,
  arguments: [Tree<C>],
  allowed: [Int],
  depth: Int,
) {
  spec goal = stray(head, allowed, depth) is :nothing
    and every argument in arguments { stays_among(argument, allowed, depth) }

  require is_atom(head), stays_among(applied(head, arguments), allowed, depth)

  claim goal
  prove every normal: Tree<C> {
    if is_form_among(normal, applied(head, arguments), allowed, depth) { goal }
  } by {
    spine_has_form(normal, head, arguments, allowed, depth)
  }
}

pub proof fn call_stays_among<C: Owned>(
  head: Tree<C>,
  indexes: [Int],
  allowed: [Int],
  depth: Int,
  index: Int,
) {
  spec term = applied(head, variables<C>(indexes))

  require is_normal(head), are_distinct(indexes), stays_among(term, allowed, depth)
  require index >= depth, has_free(called(head, indexes), index)

  claim allowed.has(index - depth)
  prove every normal: Tree<C> {
    if is_form_among(normal, term, allowed, depth) { allowed.has(index - depth) }
  } by {
    is_called(head, indexes, normal)
    no_stray(normal, allowed, depth, index)
  }
}
