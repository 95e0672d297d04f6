// Finds that a name is equal to itself, without unfolding it.
//
// Solutions are stored as they were found, so `\x. s x` or `?K s` may stand for the `s` that a
// caller is shown. They're only reduced as far as it takes to find a difference. What the caller
// wrote isn't reduced, since the name may ignore an argument that reduces forever.

part of comparing

// Says whether both sides are one name with identical arguments, once the solutions are put in.
pub fn is_same_call<C: Equal + Owned>(
  left: Spine<C>,
  right: Spine<C>,
  substitution: Substitution<C>,
  edit budget: Budget,
) -> Bool {
  spec context = substitution.context()

  claim if succeeds and result { context.equates(left.tree(), right.tree()) }

  if not have_same_name(left, right, substitution) { return false }
  var unvisited: List<Equation<C>> = [Equation { left: left.term(), right: right.term() }]
  while unvisited.pop() is some(pair) {
    invariant if all_hold(unvisited, context) { context.equates(left.tree(), right.tree()) }

    (one, other) = (spine_of(pair.left, edit budget), spine_of(pair.right, edit budget))
    proof equality.reflexivity(context.solutions, one.tree())
    proof equality.reflexivity(context.solutions, other.tree())
    proof parts_suffice(context, pair, one, other)
    calls = (has_solved_head(one, substitution), has_solved_head(other, substitution))
    is_same = if calls.0 or calls.1 {
      is_same_once_filled(pair, calls, substitution, edit budget)
    } else {
      compare_heads(one, other, edit unvisited)
    }

    if not is_same { return false }
  }

  true
}

fn has_solved_head<C: Owned>(spine: Spine<C>, substitution: Substitution<C>) -> Bool {
  spine.head.shape is :unknown(unknown) and substitution.solutions.has(unknown)
}

// Says whether the spines match as far as their heads, and if so, lists what's left to compare.
inline fn compare_heads<C: Equal + Owned>(
  one: Spine<C>,
  other: Spine<C>,
  edit unvisited: List<Equation<C>>,
) -> Bool {
  if one.arguments.size != other.arguments.size { return false }
  if one.head.shape is :function(body) and other.head.shape is :function(other_body) {
    unvisited.push(Equation { left: body, right: other_body })
  } else if one.head != other.head {
    return false
  }

  unvisited.append(argument_pairs(one, other))
  true
}

// `calls` says which of the sides have a solved unknown at their heads. The cheapest way of
// comparing them comes first. Any of them may never end, and then unfolding the name still might,
// so none gets all of the steps.
fn is_same_once_filled<C: Equal + Owned>(
  pair: Equation<C>,
  calls: (Bool, Bool),
  substitution: Substitution<C>,
  edit budget: Budget,
) -> Bool {
  claim if result { pair.holds_in(substitution.context()) }

  written = Comparison { pair, forms: (:written, :written) }
  if written.is_identical(:written, substitution, edit budget) { return true }

  var half = budget.half()
  likeness = compare_calls(pair, substitution, edit half) catch _ { Likeness.unclear }
  budget.pay_for(half)
  if likeness != :unclear { return likeness == :same }

  called = Comparison { pair, forms: (Form.of(calls.0), Form.of(calls.1)) }
  written.is_identical(:unreduced, substitution, edit budget)
    or called.is_identical(:unreduced, substitution, edit budget)
}

// It's unclear if the sides differ, but might not once their functions were reduced.
type Likeness = same | different | unclear

// Compares the sides, with each solution called on the arguments that its unknown has.
fn compare_calls<C: Equal + Owned>(
  equation: Equation<C>,
  substitution: Substitution<C>,
  edit budget: Budget,
) -> Likeness {
  spec context = substitution.context()

  claim if succeeds and result == :same { equation.holds_in(context) }

  var unvisited: List<Equation<C>> = [equation], has_met_function = false
  while unvisited.pop() is some(pair) {
    invariant if all_hold(unvisited, context) { equation.holds_in(context) }

    one = with_head_filled(pair.left, substitution, edit budget)
    other = with_head_filled(pair.right, substitution, edit budget)
    proof parts_suffice(context, pair, one, other)
    if one.head.shape is :function(_) or other.head.shape is :function(_) {
      has_met_function = true
    }

    if not compare_heads(one, other, edit unvisited) {
      return if has_met_function { :unclear } else { :different }
    }
  }

  :same
}

fn with_head_filled<C: Owned>(
  term: Term<C>,
  substitution: Substitution<C>,
  edit budget: Budget,
) -> Spine<C> {
  claim if succeeds { equal(substitution.solutions, tree(term), result.tree()) } by {
    equality.reflexivity(substitution.solutions, tree(term))
  }

  spine = spine_of(term, edit budget)
  if spine.is_flexible() { reduce_head(term, substitution.solutions, edit budget) } else { spine }
}

// How much of a term is to be reduced before it's compared.
type Form =
  // None of it, apart from the solutions in it.
  | written
  | unreduced
  // All but its head, which has been.
  | head_reduced

fn Form.of(is_to_be_reduced: Bool) -> Form {
  if is_to_be_reduced { :unreduced } else { :written }
}

// Returns the form of an argument or a body.
fn Form.inner(self) -> Form { Form.of(self != :written) }

data Comparison<C: Owned> { pair: Equation<C>, forms: (Form, Form) }

// Says whether the sides are identical apart from eta, once each solution is put in as a term of
// the given form. It gives up and says no after half of the steps.
fn Comparison.is_identical<C: Equal + Owned>(
  self,
  solution_form: Form,
  substitution: Substitution<C>,
  edit budget: Budget,
) -> Bool {
  claim if result { @pair.holds_in(substitution.context()) }

  var half = budget.half()
  is_identical = @walk(solution_form, substitution, edit half) catch _ { false }
  budget.pay_for(half)
  is_identical
}

fn Comparison.walk<C: Equal + Owned>(
  self,
  solution_form: Form,
  substitution: Substitution<C>,
  edit budget: Budget,
) -> Bool {
  spec context = substitution.context()

  claim if succeeds and result { @pair.holds_in(context) }

  var unvisited: List<Comparison<C>> = [self]
  while unvisited.pop() is some(next) {
    invariant if every other in unvisited { other.pair.holds_in(context) } {
      @pair.holds_in(context)
    }

    budget.spend()
    pair = next.pair
    proof equality.reflexivity(context.solutions, tree(pair.left))
    if pair.left.shape is :unknown(_) and pair.left == pair.right { continue }

    (one, form) = exposed(pair.left, next.forms.0, solution_form, substitution, edit budget)
    (other, other_form) =
      exposed(pair.right, next.forms.1, solution_form, substitution, edit budget)
    proof nodes_suffice(context, pair, one, other)
    inner = (form.inner(), other_form.inner())
    if one.shape is :application(f, a) and other.shape is :application(g, b) {
      unvisited.push(Comparison { pair: Equation { left: a, right: b }, forms: inner })
      unvisited.push(Comparison { pair: Equation { left: f, right: g }, forms: (form, other_form) })
    } else if one.shape is :function(_) or other.shape is :function(_) {
      bodies = bodies_of(Spine.of(one), Spine.of(other), edit budget)
      unvisited.push(Comparison { pair: bodies, forms: inner })
    } else if one != other {
      return false
    }
  }

  true
}

// Returns an equal term whose top node is ready to be compared, and its form.
fn exposed<C: Owned>(
  term: Term<C>,
  form: Form,
  solution_form: Form,
  substitution: Substitution<C>,
  edit budget: Budget,
) -> (Term<C>, Form) {
  spec solutions = substitution.solutions

  claim if succeeds { equal(solutions, tree(term), tree(result.0)) }

  var filled = term, filled_form = form
  proof equality.reflexivity(solutions, tree(term))
  while filled.shape is :unknown(unknown)
      and substitution.solutions.get(unknown) is some(solution) {
    proof equality.equals_solution(solutions, unknown)
    proof equality.transitivity(solutions, tree(term), tree(filled), tree(solution))
    budget.spend()
    (filled, filled_form) = (solution, solution_form)
  }

  if filled_form != :unreduced { return (filled, filled_form) }
  reduced = reduce_head(filled, substitution.solutions, edit budget).term()
  (reduced, :head_reduced)
}
