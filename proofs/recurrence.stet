// If an unknown equals a term that has it as a rigid argument, that argument has to reduce to a
// lone variable, or the term would have more bulk than itself. The comment on `only_candidate` has
// the rest of the argument.

part of equality

pub spec fn head_of<C: Owned>(term: Tree<C>) -> Tree<C> {
  claim is_rigid(term) == is_atom(result)

  if term is :application(f, _) { head_of(f) } else { term }
}

pub proof fn head_of_spine<C: Owned>(head: Tree<C>, arguments: [Tree<C>]) {
  claim identical(head_of(applied(head, arguments)), head_of(head))
}

// Says that the term has this as an argument, under `depth` functions, and that every head on the
// way to it is a constant or a variable.
pub spec fn has_argument<C: Owned>(term: Tree<C>, argument: Tree<C>, depth: Int) -> Bool {
  claim if result { depth >= 0 }

  match term {
    :constant(_) | :variable(_) | :unknown(_) => false
    :function(body) => has_argument(body, argument, depth - 1)
    :application(f, a) => head_of(f) is :constant(_) | :variable(_)
      and (has_argument(f, argument, depth)
        or has_argument(a, argument, depth)
        or (depth == 0 and identical(a, argument)))
  }
}

pub proof fn spine_has_argument<C: Owned>(
  head: Tree<C>,
  arguments: [Tree<C>],
  argument: Tree<C>,
  depth: Int,
) {
  require head is :constant(_) | :variable(_)
  claim has_argument(applied(head, arguments), argument, depth) == any other in arguments {
    (depth == 0 and identical(other, argument)) or has_argument(other, argument, depth)
  }

  if arguments.size > 0 {
    head_of_spine(head, arguments[1..])
    spine_has_argument(head, arguments[1..], argument, depth)
  }
}

// Returns the normal form of an argument, given that of a term that has it.
spec fn argument_form<C: Owned>(
  term: Tree<C>,
  normal: Tree<C>,
  argument: Tree<C>,
  depth: Int,
) -> Tree<C> {
  require has_argument(term, argument, depth), is_normal(normal), convertible(term, normal)
  decreases term.size()
  claim is_normal(result), convertible(argument, result)
  claim is_variable(result) or bulk(result) < bulk(normal)

  if term is :function(body) {
    form_of_body(body, normal)
    return argument_form(body, body_form(normal), argument, depth - 1)
  }

  rigid_terms_match(term, normal)
  :application(f, a) = term else never
  :application(g, b) = normal else never
  if has_argument(f, argument, depth) { return argument_form(f, g, argument, depth) }
  if has_argument(a, argument, depth) { argument_form(a, b, argument, depth) } else { b }
}

proof fn free_in_argument<C: Owned>(
  term: Tree<C>,
  normal: Tree<C>,
  argument: Tree<C>,
  depth: Int,
  index: Int,
) {
  require has_argument(term, argument, depth), is_normal(normal), convertible(term, normal)
  require index >= 0, has_free(argument_form(term, normal, argument, depth), index + depth)
  decreases term.size()
  claim has_free(normal, index)

  if term is :function(body) {
    form_of_body(body, normal)
    free_in_argument(body, body_form(normal), argument, depth - 1, index + 1)
    free_after_shift(normal, 1, 0, index + 1)
    return
  }

  rigid_terms_match(term, normal)
  if term is :application(f, a) and normal is :application(g, b) {
    if has_argument(f, argument, depth) {
      free_in_argument(f, g, argument, depth, index)
    } else {
      if has_argument(a, argument, depth) { free_in_argument(a, b, argument, depth, index) }
    }
  }
}

// Returns a variable that's applied to the nearest `count` variables, the nearest last.
pub spec fn expanded_variable<C: Owned>(index: Int, count: Int) -> Tree<C> {
  applied(:variable(index), variables<C>(range_list(0, count)))
}

// Returns the normal form of the body under `count` functions, given that of the whole.
spec fn inner_form<C: Owned>(count: Int, body: Tree<C>, normal: Tree<C>) -> Tree<C> {
  require count >= 0, is_normal(normal), convertible(functions(count, body), normal)
  decreases count
  claim is_normal(result), convertible(body, result), bulk(result) == bulk(normal)
  claim if normal is :variable(index) and index >= 0 {
    identical(result, expanded_variable<C>(index + count, count))
  }

  if count == 0 { return normal }
  one_more_function(count - 1, body)
  outer = inner_form(count - 1, :function(body), normal)
  form_of_body(body, outer)
  if normal is :variable(index) and index >= 0 {
    head = Tree<C>.variable(index + count - 1)
    shift_spine(head, range_list(0, count - 1), variables<C>(range_list(0, count))[1..])
    rigid_when_applied(head, variables<C>(range_list(0, count - 1)))
  }

  body_form(outer)
}

proof fn variable_is_free<C: Owned>(head: Tree<C>, indexes: [Int], index: Int) {
  require has_free(head, index) or indexes.has(index)
  claim has_free(applied(head, variables<C>(indexes)), index)

  if indexes.size > 0 and indexes[0] != index { variable_is_free(head, indexes[1..], index) }
}

// A value that has this form for `ys` is a function that applies one of its arguments to others.
pub spec fn selects<C: Owned>(value: Tree<C>, ys: [Int], index: Int, count: Int) -> Bool {
  0 <= count <= index
    and convertible(applied(value, variables<C>(ys)), expanded_variable<C>(index, count))
    and ys.has(index)
    and every parameter in range_list(0, count) { ys.has(parameter) }
}

// What such a value gives for `xs` has that argument at its head, and other variables after it.
proof fn selection_is_flat<C: Owned>(
  value: Tree<C>,
  xs: [Int],
  ys: [Int],
  at: Int,
  count: Int,
  head: Tree<C>,
  arguments: [Tree<C>],
) {
  spec position = at + xs.size - ys.size

  require is_within(value, 0), are_distinct(xs), are_distinct(ys)
  require 0 <= at < ys.size, selects(value, ys, ys[at], count)
  require head is :constant(_) or is_variable(head)
  require convertible(applied(value, variables<C>(xs)), applied(head, arguments))

  claim arguments.size == count + xs.size - ys.size
  claim position >= 0 and identical(head, :variable(xs[position]))
  claim every argument in arguments {
    any other: Tree<C> {
      is_atom(other) and not identical(other, head) and convertible(argument, other)
    }
  }

  // Both sides are given more arguments, which are like no others, so that there are enough.
  padding = ys.map(_ => Tree<C>.variable(-1))
  all = padding + variables<C>(xs)
  (later, first) = (all[..xs.size], all[xs.size..])
  equal_heads(Solutions<C>(), applied(value, variables<C>(xs)), applied(head, arguments), padding)
  applied_in_turn(value, padding, variables<C>(xs))
  applied_in_turn(head, padding, arguments)
  prove convertible(applied(value, all), applied(head, padding + arguments))

  (values, parameters) = (renaming(ys, first), range_list(0, count))
  prove every parameter in parameters {
    ys.find(parameter) is some(i)
      and i != at
      and parameter < values.size
      and identical(values[parameter], first[i])
  }

  picked = parameters.map(parameter => values[parameter])
  equal_when_substituted(
    applied(value, variables<C>(ys)),
    expanded_variable<C>(ys[at], count),
    values,
  )
  rename_arguments(value, ys, first)
  substitute_in_spine(:variable(ys[at]), parameters, picked, values)
  shift_by_nothing(first[at], 0)
  prove convertible(applied(value, first), applied(first[at], picked))

  equal_heads(Solutions<C>(), applied(value, first), applied(first[at], picked), later)
  applied_in_turn(value, later, first)
  applied_in_turn(first[at], later, picked)
  prove identical(later + first, all)
  linked([
    applied(head, padding + arguments),
    applied(value, all),
    applied(first[at], later + picked),
  ])
  spines_match(head, padding + arguments, first[at], later + picked)
  prove every other in later { is_atom(other) and not identical(other, head) }
  prove every other in picked { is_atom(other) and not identical(other, head) }
  prove every i, argument in arguments { convertible(argument, (later + picked)[ys.size + i]) } by {
    prove identical((padding + arguments)[ys.size + i], argument)
  }
}

// Returns the position in `ys` of the variable that the recurrence reduces to.
pub spec fn flattened_at<C: Owned>(
  value: Tree<C>,
  xs: [Int],
  ys: [Int],
  count: Int,
  depth: Int,
  head: Tree<C>,
  arguments: [Tree<C>],
) -> Int {
  opaque

  require is_within(value, 0), is_normal(value), are_distinct(xs), are_distinct(ys), count >= 0
  require head is :constant(_) or is_variable(head)
  require convertible(applied(value, variables<C>(xs)), applied(head, arguments))
  require has_argument(
    applied(head, arguments),
    functions(count, applied(value, variables<C>(ys))),
    depth,
  )
  claim 0 <= result < ys.size and selects(value, ys, ys[result], count)
  claim arguments.size == count + xs.size - ys.size
  claim head is :variable(index)
    and result + xs.size >= ys.size
    and xs[result + xs.size - ys.size] == index
    and ys[result] != index + depth + count

  (term, inner) = (applied(head, arguments), applied(value, variables<C>(ys)))
  recurrence = functions(count, inner)
  linked([term, applied(value, variables<C>(xs)), called(value, xs)])
  form = argument_form(term, called(value, xs), recurrence, depth)
  is_called(value, ys, inner_form(count, inner, form))
  :variable(selected) = form else never

  parameters = range_list(0, count)
  prove every index in [selected + count] + parameters { ys.has(index) } by {
    variable_is_free(Tree<C>.variable(selected + count), parameters, index)
    uses_only_arguments(value, ys, index)
  }

  prove ys.has(([selected + count] + parameters)[0])
  at = ys.find(selected + count) else never
  selection_is_flat(value, xs, ys, at, count, head, arguments)
  spine_has_argument(head, arguments, recurrence, depth)
  :variable(index) = head else never
  prove every argument in arguments {
    every other: Tree<C> {
      if is_atom(other)
          and not identical(other, head)
          and convertible(argument, other)
          and ((depth == 0 and identical(argument, recurrence))
            or has_argument(argument, recurrence, depth)) {
        selected != index + depth
      }
    }
  } by {
    not_the_head(argument, other, recurrence, depth, index)
  }

  at
}

proof fn not_the_head<C: Owned>(
  argument: Tree<C>,
  atom: Tree<C>,
  recurrence: Tree<C>,
  depth: Int,
  index: Int,
) {
  spec variable = Tree<C>.variable(index + depth)

  require is_atom(atom), convertible(argument, atom), index >= 0, not has_free(atom, index)
  require (depth == 0 and identical(argument, recurrence))
    or has_argument(argument, recurrence, depth)

  claim not convertible(recurrence, variable)

  if not convertible(recurrence, variable) { return }
  form = if has_argument(argument, recurrence, depth) {
    argument_form(argument, atom, recurrence, depth)
  } else {
    atom
  }

  linked([form, recurrence, variable])
  normal_forms_are_unique(form, variable)
  if has_argument(argument, recurrence, depth) {
    free_in_argument(argument, atom, recurrence, depth, index)
  }
}
