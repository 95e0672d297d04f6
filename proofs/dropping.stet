// A value that doesn't use some of its arguments can be written as a function that drops them.

part of equality

// Applies the head to the arguments that are kept. Both lists start with the last argument.
pub spec fn passed<C: Owned>(head: Tree<C>, indexes: [Int], is_kept: [Bool]) -> Tree<C> {
  if indexes.size == 0 or is_kept.size == 0 { return head }
  before = passed(head, indexes[1..], is_kept[1..])
  if is_kept[0] { :application(before, :variable(indexes[0])) } else { before }
}

// Returns the function that passes the arguments that are kept on to `head`.
pub spec fn dropper<C: Owned>(head: Tree<C>, is_kept: [Bool]) -> Tree<C> {
  functions(is_kept.size, passed(head, range_list(0, is_kept.size), is_kept))
}

// Returns a free variable that isn't allowed, if the term has one, under `depth` functions.
pub spec fn stray<C: Owned>(term: Tree<C>, allowed: [Int], depth: Int) -> Found {
  claim if result is :variable(index) {
    index >= 0 and not allowed.has(index) and has_free(term, index + depth)
  }

  match term {
    :constant(_) | :unknown(_) => :nothing
    :variable(index) => if index < depth or allowed.has(index - depth) {
      :nothing
    } else {
      :variable(index - depth)
    }
    :function(body) => stray(body, allowed, depth + 1)
    :application(f, a) => if stray(f, allowed, depth) is :nothing {
      stray(a, allowed, depth)
    } else {
      stray(f, allowed, depth)
    }
  }
}

pub spec type Found = nothing | variable(Int)

proof fn within_unless_stray<C: Owned>(term: Tree<C>, depth: Int) {
  require stray(term, [], depth) is :nothing
  claim is_within(term, depth)
}

// Returns the body of a function whose parameter takes the place of variable `index`.
spec fn captured<C: Owned>(term: Tree<C>, index: Int, depth: Int) -> Tree<C> {
  require index >= 0, depth >= 0
  claim identical(substituted(result, [Tree<C>.variable(index)], depth), term)

  match term {
    :constant(_) | :unknown(_) => term
    :variable(other) if other < depth => term
    :variable(other) => :variable(if other == index + depth { depth } else { other + 1 })
    :function(body) => :function(captured(body, index, depth + 1))
    :application(f, a) => :application(captured(f, index, depth), captured(a, index, depth))
  }
}

proof fn free_after_capture<C: Owned>(term: Tree<C>, index: Int, depth: Int, other: Int) {
  require index >= 0, 0 <= depth <= other, has_free(captured(term, index, depth), other + 1)
  claim other != index + depth, has_free(term, other)

  if term is :function(body) { free_after_capture(body, index, depth + 1, other + 1) }
  if term is :application(f, a) {
    part = if has_free(captured(f, index, depth), other + 1) { f } else { a }
    free_after_capture(part, index, depth, other)
  }
}

// Returns the normal form of the function that gives a normal term for variable `index`.
spec fn abstracted<C: Owned>(term: Tree<C>, index: Int) -> Tree<C> {
  opaque

  require is_normal(term), index >= 0
  claim is_normal(result), convertible(:function(captured(term, index, 0)), result)

  (empty, body) = (Solutions<C>(), captured(term, index, 0))
  renaming_keeps_form(body, [Tree<C>.variable(index)], 0)
  if body is :application(f, _) and is_eta_body(body) {
    renaming_keeps_form(f, [Tree<C>.variable(0)], 0)
    lower_then_shift(f, 0)
    eta(empty, lowered(f, 0))
    return lowered(f, 0)
  }

  reflexivity(empty, :function(body))
  :function(body)
}

// Abstracts each variable that's kept, so that passing them to the result gives the term.
spec fn abstracted_all<C: Owned>(term: Tree<C>, indexes: [Int], is_kept: [Bool]) -> Tree<C> {
  require is_normal(term), indexes.size == is_kept.size, every index in indexes { index >= 0 }
  decreases indexes.size
  claim is_normal(result), convertible(passed(result, indexes, is_kept), term)

  empty = Solutions<C>()
  reflexivity(empty, term)
  if indexes.size == 0 { return term }
  if not is_kept[0] { return abstracted_all(term, indexes[1..], is_kept[1..]) }

  (function, last) = (abstracted(term, indexes[0]), Tree<C>.variable(indexes[0]))
  head = abstracted_all(function, indexes[1..], is_kept[1..])
  (before, whole) =
    (passed(head, indexes[1..], is_kept[1..]), Tree<C>.function(captured(term, indexes[0], 0)))
  linked([before, function, whole])
  reflexivity(empty, last)
  equal_applications(empty, before, last, whole, last)
  by_derivation(:beta, empty, :application(whole, last), term)
  linked([:application(before, last), :application(whole, last), term])
  head
}

proof fn free_after_abstracting<C: Owned>(
  term: Tree<C>,
  indexes: [Int],
  is_kept: [Bool],
  other: Int,
) {
  require is_normal(term), indexes.size == is_kept.size, every index in indexes { index >= 0 }
  require other >= 0, has_free(abstracted_all(term, indexes, is_kept), other)
  decreases indexes.size
  claim has_free(term, other), every i in 0..indexes.size { not is_kept[i] or indexes[i] != other }

  if indexes.size == 0 { return }
  if is_kept[0] {
    function = abstracted(term, indexes[0])
    free_after_abstracting(function, indexes[1..], is_kept[1..], other)
    free_in_normal_form(:function(captured(term, indexes[0], 0)), function, other)
    free_after_capture(term, indexes[0], 0, other)
  } else {
    free_after_abstracting(term, indexes[1..], is_kept[1..], other)
  }
}

proof fn free_in_spine<C: Owned>(head: Tree<C>, indexes: [Int], index: Int) {
  require has_free(applied(head, variables<C>(indexes)), index)
  claim has_free(head, index) or indexes.has(index)

  if indexes.size > 0 and indexes[0] != index { free_in_spine(head, indexes[1..], index) }
}

// A closed value only gives back variables that it was given.
proof fn uses_only_arguments<C: Owned>(head: Tree<C>, indexes: [Int], index: Int) {
  require is_within(head, 0), is_normal(head), are_distinct(indexes)
  require index >= 0, has_free(called(head, indexes), index)
  claim indexes.has(index)

  free_in_normal_form(applied(head, variables<C>(indexes)), called(head, indexes), index)
  free_in_spine(head, indexes, index)
  beyond_scope(head, 0, index, 0, [])
}

proof fn substitute_in_passed<C: Owned>(
  head: Tree<C>,
  from: [Int],
  is_kept: [Bool],
  all: [Int],
  to: [Int],
) {
  require is_within(head, 0), from.size == to.size
  require every i in 0..from.size {
    0 <= from[i] < all.size and all[from[i]] == to[i] and to[i] >= 0
  }

  claim identical(
    substituted(passed(head, from, is_kept), variables<C>(all), 0),
    passed(head, to, is_kept),
  )
  claim is_within(passed(head, from, is_kept), all.size)

  beyond_scope(head, 0, 0, 0, variables<C>(all))
  beyond_scope(head, 0, all.size, 0, [])
  if from.size > 0 and is_kept.size > 0 {
    substitute_in_passed(head, from[1..], is_kept[1..], all, to[1..])
  }
}

proof fn within_functions<C: Owned>(count: Int, body: Tree<C>, scope: Int) {
  require count >= 0, is_within(body, scope + count)
  claim is_within(functions(count, body), scope)

  if count > 0 { within_functions(count - 1, body, scope + 1) }
}

// Returns what's left of a value, once the arguments that it doesn't use are removed.
pub spec fn remnant<C: Owned>(head: Tree<C>, indexes: [Int], is_kept: [Bool]) -> Tree<C> {
  opaque

  require is_within(head, 0), is_normal(head), are_distinct(indexes), indexes.size == is_kept.size
  require every i in 0..indexes.size {
    is_kept[i] or not has_free(called(head, indexes), indexes[i])
  }

  claim is_within(result, 0), is_normal(result), convertible(head, dropper(result, is_kept))

  normal = called(head, indexes)
  rest = abstracted_all(normal, indexes, is_kept)
  if stray(rest, [], 0) is :variable(index) {
    free_after_abstracting(normal, indexes, is_kept, index)
    uses_only_arguments(head, indexes, index)
  }

  within_unless_stray(rest, 0)

  (parameters, arguments) = (range_list(0, is_kept.size), variables<C>(indexes))
  beta(Solutions<C>(), passed(rest, parameters, is_kept), arguments)
  substitute_in_passed(rest, parameters, is_kept, indexes, indexes)
  within_functions(is_kept.size, passed(rest, parameters, is_kept), 0)
  linked([
    applied(head, arguments),
    normal,
    passed(rest, indexes, is_kept),
    applied(dropper(rest, is_kept), arguments),
  ])
  extensionality(head, dropper(rest, is_kept), indexes)
  rest
}
