// Finds that a name is equal to itself, without unfolding it.
//
// Solutions are stored as they were found, so `\x. s x` or `?K s` may stand for the `s` that a
// caller is shown. They're only reduced as far as it takes to find a difference. What the caller
// wrote isn't reduced, since the name may ignore an argument that reduces forever.

part of comparing

// Says whether both sides are one name with identical arguments, once the solutions are put in.
pub fn are_identical_calls<C: Equal + Owned>(
  left: Spine<C>,
  right: Spine<C>,
  substitution: Substitution<C>,
  edit budget: Budget,
) -> Bool {
  spec context = substitution.context()

  claim if succeeds and result { context.equates(left.tree(), right.tree()) }

  if not have_same_name(left, right, substitution) { return false }
  var unvisited: List<Equation<C>> = [Equation { left: left.term(), right: right.term() }]
  while unvisited.pop() is some(pair) {
    invariant if all_hold(unvisited, context) { context.equates(left.tree(), right.tree()) }

    (one, other) = (spine_of(pair.left, edit budget), spine_of(pair.right, edit budget))
    proof equality.reflexivity(context.solutions, one.tree())
    proof equality.reflexivity(context.solutions, other.tree())
    proof parts_suffice(context, pair, one, other)
    is_match = if has_solved_head(one, substitution) or has_solved_head(other, substitution) {
      are_identical_once_filled(pair, substitution, edit budget)
    } else {
      match_heads(one, other, edit unvisited)
    }

    if not is_match { return false }
  }

  true
}

fn has_solved_head<C: Owned>(spine: Spine<C>, substitution: Substitution<C>) -> Bool {
  spine.head.shape is :unknown(unknown) and substitution.solutions.has(unknown)
}

// Says whether the spines match as far as their heads, and if so, lists what's left to compare.
inline fn match_heads<C: Equal + Owned>(
  one: Spine<C>,
  other: Spine<C>,
  edit unvisited: List<Equation<C>>,
) -> Bool {
  if one.arguments.size != other.arguments.size { return false }
  if one.head.shape is :function(body) and other.head.shape is :function(other_body) {
    unvisited.push(Equation { left: body, right: other_body })
  } else if one.head != other.head {
    return false
  }

  unvisited.append(argument_pairs(one, other))
  true
}

// The ways of comparing two terms when one has a solved unknown at its head, in the order that
// they're tried. Each has an input that no other pass finds the same. In those, Ω reduces forever,
// and since ?F was solved, ?K has been solved as `\x. x`, and ?G as `\x. x x`.
type Pass =
  // Puts the solutions in, and reduces nothing. If ?F is `?G ?G`, which now reduces forever, that
  // matches `?F` with `?G ?G`.
  | nothing_reduced
  // Calls each solution on its unknown's arguments, and reduces no other part. If ?F is
  // `\x. pair x x`, that matches `?F Ω` with `pair Ω Ω`.
  | solutions_called
  // Reduces each solution by itself, and doesn't call it. If ?F is `\x. f (?K x) x`, that matches
  // `?F Ω` with `(\x. f x x) Ω`.
  | solutions_reduced
  // Reduces all of a side that has a solved unknown at its head. If ?F is `\x. f (x a)`, that
  // matches `?F (\y. y)` with `f a`.
  | calls_reduced

// What a pass found. It's unclear if the sides differ, but might not for a later pass.
type Likeness = same | different | unclear

// Tries each pass in turn. Any of them may never end, and then a later one or unfolding the name
// still might, so each gets half of the steps that are left.
fn are_identical_once_filled<C: Equal + Owned>(
  pair: Equation<C>,
  substitution: Substitution<C>,
  edit budget: Budget,
) -> Bool {
  claim if succeeds and result { pair.holds_in(substitution.context()) }

  for pass in Pass.all {
    var half = budget.half()
    likeness = pass.compare(pair, substitution, edit half) catch _ { Likeness.unclear }
    budget.pay_for(half)
    if likeness != :unclear { return likeness == :same }
  }

  false
}

fn Pass.compare<C: Equal + Owned>(
  self,
  pair: Equation<C>,
  substitution: Substitution<C>,
  edit budget: Budget,
) -> Likeness {
  claim if succeeds and result == :same { pair.holds_in(substitution.context()) }

  if self == :solutions_called { return compare_by_spines(pair, substitution, edit budget) }
  (left, right) = (@side(pair.left, substitution), @side(pair.right, substitution))
  solution_form: Form = if self == :nothing_reduced { :written } else { :unreduced }
  compare_by_nodes(left, right, solution_form, substitution, edit budget)
}

fn Pass.side<C: Owned>(self, term: Term<C>, substitution: Substitution<C>) -> Side<C> {
  is_reduced = self == :calls_reduced and has_solved_head(Spine.of(term), substitution)
  Side { term, form: if is_reduced { :unreduced } else { :written } }
}

// Compares the sides, with each solution called on the arguments that its unknown has. A difference
// is final unless it comes after a function, which eta or reducing its body might change.
fn compare_by_spines<C: Equal + Owned>(
  equation: Equation<C>,
  substitution: Substitution<C>,
  edit budget: Budget,
) -> Likeness {
  spec context = substitution.context()

  claim if succeeds and result == :same { equation.holds_in(context) }

  var unvisited: List<Equation<C>> = [equation], has_met_function = false
  while unvisited.pop() is some(pair) {
    invariant if all_hold(unvisited, context) { equation.holds_in(context) }

    one = with_head_filled(pair.left, substitution, edit budget)
    other = with_head_filled(pair.right, substitution, edit budget)
    proof parts_suffice(context, pair, one, other)
    if one.head.shape is :function(_) or other.head.shape is :function(_) {
      has_met_function = true
    }

    if not match_heads(one, other, edit unvisited) {
      return if has_met_function { :unclear } else { :different }
    }
  }

  :same
}

fn with_head_filled<C: Owned>(
  term: Term<C>,
  substitution: Substitution<C>,
  edit budget: Budget,
) -> Spine<C> {
  claim if succeeds { equal(substitution.solutions, tree(term), result.tree()) } by {
    equality.reflexivity(substitution.solutions, tree(term))
  }

  spine = spine_of(term, edit budget)
  if spine.is_flexible() { reduce_head(term, substitution.solutions, edit budget) } else { spine }
}

// How much of a term is to be reduced before it's compared.
type Form =
  // None of it, apart from the solutions in it.
  | written
  | unreduced
  // All but its head, which has been.
  | head_reduced

// A term, or a part of one, that's being compared.
data Side<C: Owned> { term: Term<C>, form: Form }

// Returns an argument or a body of this side, which is to be reduced if this side was.
fn Side.inner(self, term: Term<C>) -> Side<C> {
  Side { term, form: if @form == :written { :written } else { :unreduced } }
}

// Compares the sides apart from eta, with each solution put in as a term of the given form. No
// difference is final.
fn compare_by_nodes<C: Equal + Owned>(
  take left: Side<C>,
  take right: Side<C>,
  solution_form: Form,
  substitution: Substitution<C>,
  edit budget: Budget,
) -> Likeness {
  spec context = substitution.context()

  claim if succeeds and result == :same {
    context.equates(tree(old left.term), tree(old right.term))
  }

  var unvisited: List<(Side<C>, Side<C>)> = [(left, right)]
  while unvisited.pop() is some((next, other_next)) {
    invariant if every (a, b) in unvisited { context.equates(tree(a.term), tree(b.term)) } {
      context.equates(tree(old left.term), tree(old right.term))
    }

    budget.spend()
    proof equality.reflexivity(context.solutions, tree(next.term))
    if next.term.shape is :unknown(_) and next.term == other_next.term { continue }

    one = next.exposed(solution_form, substitution, edit budget)
    other = other_next.exposed(solution_form, substitution, edit budget)
    proof nodes_suffice(
      context,
      Equation { left: next.term, right: other_next.term },
      one.term,
      other.term,
    )
    if one.term.shape is :application(f, a) and other.term.shape is :application(g, b) {
      unvisited.push((one.inner(a), other.inner(b)))
      unvisited.push((Side { term: f, form: one.form }, Side { term: g, form: other.form }))
    } else if one.term.shape is :function(_) or other.term.shape is :function(_) {
      bodies = bodies_of(Spine.of(one.term), Spine.of(other.term), edit budget)
      unvisited.push((one.inner(bodies.left), other.inner(bodies.right)))
    } else if one.term != other.term {
      return :unclear
    }
  }

  :same
}

// Returns an equal side whose top node is ready to be compared.
fn Side.exposed(
  self,
  solution_form: Form,
  substitution: Substitution<C>,
  edit budget: Budget,
) -> Side<C> {
  spec solutions = substitution.solutions

  claim if succeeds { equal(solutions, tree(@term), tree(result.term)) }

  var term = @term, form = @form
  proof equality.reflexivity(solutions, tree(@term))
  while term.shape is :unknown(unknown) and substitution.solutions.get(unknown) is some(solution) {
    proof equality.equals_solution(solutions, unknown)
    proof equality.transitivity(solutions, tree(@term), tree(term), tree(solution))
    budget.spend()
    (term, form) = (solution, solution_form)
  }

  if form != :unreduced { return Side { term, form } }
  Side { term: reduce_head(term, substitution.solutions, edit budget).term(), form: :head_reduced }
}
