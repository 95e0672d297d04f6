// Lemmas on the answers to an equation that has a pattern on one side.

part of patterns

pub proof fn fill_pattern<C: Owned>(values: Assignment<C>, pattern: Pattern, head: Tree<C>) {
  claim identical(
    values.fill(applied(head, pattern.arguments<C>())),
    applied(values.fill(head), pattern.arguments<C>()),
  )

  answers.fill_applied(values, head, pattern.arguments<C>())
  prove identical(values.fill_all(pattern.arguments<C>()), pattern.arguments<C>())
}

// A solution that makes a pattern equal to a term is the only one that does.
proof fn solution_is_forced<C: Owned>(
  values: Assignment<C>,
  pattern: Pattern,
  term: Term<C>,
  solution: Term<C>,
) {
  spec solved = applied(tree(solution), pattern.arguments<C>())

  require solution.scope == 0, equal(Solutions<C>(), solved, tree(term))
  require values.equates(pattern.tree<C>(), tree(term))

  claim values.equates(:unknown(pattern.unknown), tree(solution))

  answers.instance_equates(values, Solutions<C>(), solved, tree(term))
  equality.linked([values.fill(pattern.tree<C>()), values.fill(tree(term)), values.fill(solved)])
  fill_pattern(values, pattern, :unknown(pattern.unknown))
  fill_pattern(values, pattern, tree(solution))
  answers.fill_keeps_scope(values, solution, 0)
  equality.extensionality(
    values.value(pattern.unknown),
    values.fill(tree(solution)),
    pattern.variables,
  )
}

proof fn pattern_in_spine<C: Owned>(head: Tree<C>, arguments: [Tree<C>]) {
  claim identical(head_of(applied(head, arguments)), head_of(head))
  claim if head is not :application(_, _) {
    is_pattern(applied(head, arguments))
      == (head is :unknown(_) and every i, argument in arguments {
        argument is :variable(_) and every j in 0..i { not identical(arguments[j], argument) }
      })
  }

  if arguments.size > 0 {
    pattern_in_spine(head, arguments[1..])
    if arguments[0] is :variable(index) { free_in_arguments(head, arguments[1..], index) }
  }
}

proof fn free_in_arguments<C: Owned>(head: Tree<C>, arguments: [Tree<C>], index: Int) {
  claim has_free(applied(head, arguments), index)
    == (has_free(head, index) or any argument in arguments { has_free(argument, index) })

  if arguments.size > 0 { free_in_arguments(head, arguments[1..], index) }
}

// What a term has, its head or one of its arguments has.
pub proof fn excluded_in_spine<C: Owned>(
  pattern: Pattern,
  term: Term<C>,
  head: Term<C>,
  arguments: [Term<C>],
  depth: Int,
) {
  require identical(applied(tree(head), trees(arguments)), tree(term))
  decreases arguments.size
  claim if pattern.excludes(term, depth) {
    pattern.excludes(head, depth) or any argument in arguments { pattern.excludes(argument, depth) }
  }

  claim every unknown: Unknown {
    if head.mentions(unknown) or any argument in arguments { argument.mentions(unknown) } {
      term.mentions(unknown)
    }
  }

  claim identical(head_of(tree(term)), head_of(tree(head)))
  claim if has_only_patterns(tree(term)) and head_of(tree(head)) is not :unknown(_) {
    has_only_patterns(tree(head))
      and every argument in arguments { has_only_patterns(tree(argument)) }
  }

  if arguments.size == 0 { equality.same_tree(head, term) }
  if arguments.size > 0 and term.shape is :application(f, a) {
    equality.same_tree(a, arguments[0])
    excluded_in_spine(pattern, f, head, arguments[1..], depth)
  }
}

pub proof fn has_only_its_variables<C: Owned>(pattern: Pattern, spine: Spine<C>) {
  require identical(pattern.tree<C>(), spine.tree()), spine.head.shape is :unknown(_)
  claim spine.arguments.size == pattern.variables.size and every i, argument in spine.arguments {
    argument.shape is :variable(index) and index == pattern.variables[i]
  }

  same_arguments(
    :unknown(pattern.unknown),
    pattern.arguments<C>(),
    tree(spine.head),
    trees(spine.arguments),
  )
}

proof fn same_arguments<C: Owned>(f: Tree<C>, xs: [Tree<C>], g: Tree<C>, ys: [Tree<C>]) {
  require f is :unknown(_), g is :unknown(_), identical(applied(f, xs), applied(g, ys))
  claim identical(xs, ys)

  if xs.size > 0 and ys.size > 0 { same_arguments(f, xs[1..], g, ys[1..]) }
}
