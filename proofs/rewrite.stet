// What a rewrite's stack stands for.

part of rewrite

// Says that the frames lead from the whole term down to this part of it, and that each image in
// them is right.
spec fn Rewrite.leads(
  self,
  whole: Term<C>,
  whole_depth: Int,
  frames: [Frame<C>],
  part: Term<C>,
  depth: Int,
) -> Bool {
  claim if result and @refuses(part, depth) { @refuses(whole, whole_depth) }

  frame = frames.last() else return identical(part, whole) and depth == whole_depth
  @waits_for(frame, part, depth)
    and @leads(whole, whole_depth, frames[..frames.size - 1], frame.term, frame.depth)
}

spec fn Rewrite.waits_for(self, frame: Frame<C>, part: Term<C>, depth: Int) -> Bool {
  claim if result and @refuses(part, depth) { @refuses(frame.term, frame.depth) }

  match frame.term.shape {
    :function(body) =>
      frame.function_image is none and identical(part, body) and depth == frame.depth + 1
    :application(function, argument) => depth == frame.depth and match frame.function_image {
      none => identical(part, function)
      some(image) => identical(part, argument) and @turns(function, depth, image)
    }
    :constant(_) | :variable(_) | :unknown(_) => false
  }
}

proof fn turns_by_parts<C: Owned>(rewrite: Rewrite<C>, frame: Frame<C>, image: Term<C>) {
  claim if frame.term.shape is :function(body) and rewrite.turns(body, frame.depth + 1, image) {
    rewrite.turns(frame.term, frame.depth, Term.function(image))
  }

  claim if frame.term.shape is :application(function, argument)
      and frame.function_image is some(function_image)
      and rewrite.turns(function, frame.depth, function_image)
      and rewrite.turns(argument, frame.depth, image) {
    rewrite.turns(frame.term, frame.depth, Term.application(function_image, image))
  }
}
