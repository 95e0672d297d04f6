// Rewrites the variables in a term. It keeps its own stack, since a web page's is too small to
// recurse as deep as a term may be.

part proofs/rewrite

import ./budget { Budget }
import ./equality { has_free, shifted, substituted, tree, trees }
import ./patterns { Pattern }
import ./reduce { are_within }
import ./terms { Index, Term, Unknown, check_depth, max_index }

// What's done to the variables from outside the term. `depth` counts the functions that are around
// a part, whose variables are left alone.
pub type Rewrite<C: Owned> =
  // Adds this much to each, so that the term can go under more functions.
  | shift(Index)
  // Replaces variable i by the term at i, and lowers those beyond to close the gap.
  | substitute([Term<C>])
  // Takes variable 0 out of scope, by lowering the others. The term mustn't mention it.
  | unshift
  // Replaces each by its position in the pattern. The term mustn't mention any other variable, or
  // the pattern's unknown.
  | rename(read Pattern)

// Says that `image` is what the term becomes.
pub spec fn Rewrite.turns(self, term: Term<C>, depth: Int, image: Term<C>) -> Bool {
  opaque
  match self {
    :shift(amount) => image.scope <= term.scope + amount
      and identical(tree(image), shifted(tree(term), amount, depth))
    :substitute(values) => identical(tree(image), substituted(tree(term), trees(values), depth))
      and every scope: Index {
        if are_within(values, scope) and term.scope <= depth + values.size + scope {
          image.scope <= depth + scope
        }
      }
    :unshift => image.scope <= max(term.scope - 1, depth)
      and identical(shifted(tree(image), 1, depth), tree(term))
      and (every unknown: Unknown { image.mentions(unknown) == term.mentions(unknown) })
      and every constant: C {
        image.mentions_constant(constant) == term.mentions_constant(constant)
      }
    :rename(pattern) => image.scope <= depth + pattern.variables.size
      and identical(substituted(tree(image), pattern.arguments<C>(), depth), tree(term))
      and every unknown: Unknown {
        if image.mentions(unknown) { term.mentions(unknown) and unknown != pattern.unknown }
      }
  }
}

// Says that the term mentions something that it mustn't.
pub spec fn Rewrite.refuses(self, term: Term<C>, depth: Int) -> Bool {
  opaque
  match self {
    :shift(_) | :substitute(_) => false
    :unshift => has_free(tree(term), depth)
    :rename(pattern) => pattern.excludes(term, depth)
  }
}

// These three rewrite a whole term, as the cases of the same names say.
pub fn shift<C: Owned>(term: Term<C>, amount: Index, edit budget: Budget) -> Term<C> {
  Rewrite<C>.shift(amount).apply(term, 0, edit budget) else panic("a shift refuses nothing")
}

pub fn substitute<C: Owned>(term: Term<C>, values: [Term<C>], edit budget: Budget) -> Term<C> {
  Rewrite<C>.substitute(values).apply(term, 0, edit budget)
    else panic("a substitution refuses nothing")
}

pub fn unshift<C: Owned>(term: Term<C>, edit budget: Budget) -> Term<C>? {
  Rewrite<C>.unshift.apply(term, 0, edit budget)
}

// A function or an application that's waiting for the image of one of its parts.
type Frame<C: Owned> {
  term: read Term<C>,
  depth: Index,
  // It's none until an application's function is done, and its argument is next.
  function_image: Term<C>?,
}

// Returns what a term under `depth` functions becomes, or none if it's refused.
pub fn Rewrite.apply(self, term: Term<C>, depth: Index, edit budget: Budget) -> Term<C>? {
  claim if succeeds and result is some(image) { @turns(term, depth, image) }
  claim if succeeds and result is none { @refuses(term, depth) }

  var frames = List<Frame<C>>(), part: read Term<C> = term, part_depth: Index = depth
  loop {
    invariant @leads(term, depth, frames, part, part_depth)

    check_depth(frames.size)
    is_kept = @keeps(part, part_depth)
    if not is_kept {
      budget.spend()
      if part.shape is :function(inner) | :application(inner, _) {
        frames.push(Frame { term: part, depth: part_depth, function_image: none })
        if part.shape is :function(_) { part_depth += 1 }
        part = inner
        continue
      }
    }

    var image = if is_kept { copy part } else { try @leaf_image(part, part_depth, edit budget) }
    loop {
      invariant @leads(term, depth, frames, part, part_depth) and @turns(part, part_depth, image)

      frame = frames.pop() else return image
      proof turns_by_parts(self, frame, image)
      part_depth = frame.depth
      part = frame.term
      if take frame.function_image is some(function) {
        image = Term.application(function, image)
      } else if part.shape is :application(_, argument) {
        frames.push(Frame { term: part, depth: part_depth, function_image: image })
        part = argument
        break
      } else {
        image = Term.function(image)
      }
    }
  }
}

// Says whether a term is its own image, with no need to look inside it.
inline fn Rewrite.keeps(self, term: Term<C>, depth: Index) -> Bool {
  claim if result { @turns(term, depth, term) } by {
    equality.shift_leaves_alone(term, if self is :shift(amount) { amount } else { 1 }, depth)
    if self is :substitute(values) {
      equality.substitution_leaves_alone(term, trees(values), depth)
    }
  }

  match self {
    :shift(0) => true
    :shift(_) | :substitute(_) | :unshift => term.scope <= depth
    :rename(_) => false
  }
}

inline fn Rewrite.leaf_image(self, leaf: Term<C>, depth: Index, edit budget: Budget) -> Term<C>? {
  proved require leaf.shape is not :function(_) | :application(_, _)
  claim if succeeds and result is some(image) { @turns(leaf, depth, image) }
  claim if succeeds and result is none { @refuses(leaf, depth) }

  if self is :rename(pattern) and leaf.shape is :unknown(unknown) and unknown == pattern.unknown {
    return none
  }

  :variable(index) = leaf.shape else return leaf
  if index < depth { return leaf }
  match self {
    :shift(amount) if index > max_index - amount => fail TooDeep {}
    :shift(amount) => Term.variable(index + amount)
    :substitute(values) if index - depth < values.size => {
      (value, lift) = (values[index - depth], Rewrite<C>.shift(depth))

      // allow(may-not-terminate): a shift never comes back here, so this is one level deep.
      if lift.keeps(value, 0) { value } else { lift.apply(value, 0, edit budget) }
    }
    :substitute(values) => Term.variable(index - values.size)
    :unshift => if index == depth { none } else { Term.variable(index - 1) }
    :rename(pattern) => Term.variable(depth + try pattern.position_of(index - depth))
  }
}
